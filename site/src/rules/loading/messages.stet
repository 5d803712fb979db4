// What the page says of a text that it has refused or loaded.
import ../clock { length_text, moment_text }
import ../separation { least_calm_readings }
import ./levels { farthest_level }
import ./problem { Problem }
import ./readings_text { Parsed, longest_heading }
import ./screening { Dropped }
import ./whole_record { least_range }

pub fn refusal(problem: Problem) -> Text {
  match problem {
    :long_heading(line) => "Line {line} begins a heading of over {longest_heading} lines, which may be readings. Each reading should begin with a date and a time, such as 2024-01-31 18:00."
    :unreadable_time(line) =>
      "Line {line} should begin with a date and a time, such as 2024-01-31 18:00."
    :unreadable_level(line) => "Line {line} should have just one level after its time."
    :other_column(line) => "The number on line {line} isn’t in the same column as the earlier ones. Keep just the column of levels."
    :thousands(line) => "The level on line {line} seems to have a thousands separator. Write 2950, and not 2.950 or 2,950. If those are decimals, give every level three."
    :too_far(line) => "The level on line {line} is more than {farthest_level / 100} metres from zero. Is the unit right?"
    :conflict(minute) => "There are two different levels for {moment_text(minute)}. Use a clock that has no summer time."
    :too_few(0, dropped) if dropped == Dropped {} =>
      "No readings were found. Each line should be like 2024-01-31 18:00, 112."
    :too_few(count, dropped) => {
      // A small tide in metres looks stuck if it's read as centimetres.
      hint = if dropped.stuck > count { " Is the unit right?" } else { "" }
      dropped.after(
        "The fit needs at least {least_calm_readings} readings, and this has {count}.{hint}"
      )
    }
    :too_sparse(step, dropped) => dropped.after(
      "Most readings are {length_text(step)} apart, so a high water could pass unseen. They have to be hourly or closer."
    )
    :too_flat(dropped) =>
      dropped.after("These levels vary by less than {least_range} cm. Is the unit right?")
  }
}

// The message after loading.
pub fn summary(parsed: Parsed) -> Text {
  missing = if parsed.missing_count > 0 {
    ", and skipped {parsed.missing_count.with_commas()} missing"
  } else {
    ""
  }

  heading = if parsed.heading_count > 0 {
    " Skipped {parsed.heading_count.with_noun("line")} of heading."
  } else {
    ""
  }

  parsed.dropped.after(
    "Loaded {parsed.record.readings.size.with_commas()} readings{missing}.{heading}"
  )
}
