// Finds the one field after a line's time, and the column that it's in. All levels have to share a
// column, since the number beside a blank level may be a flag or another gauge's level.

pub data Field { text: Text, column: Column }

// Commas, semicolons and tabs number the columns, from 1 after the time. Spaces don't, so a field
// that follows only spaces is known by its edges.
pub type Column = numbered(Int) | spaced(Edges)

// Where fields begin and end, with none for each edge that they don't all share. Not all times are
// as wide, so each is counted both from the end of the time and from the start of the line.
pub type Edges {
  start_after_time: Int?,
  end_after_time: Int?,
  start_in_line: Int?,
  end_in_line: Int?,
}

fn Edges.of(word: Str, indent: Int, time_width: Int) -> Edges {
  end = indent + word.char_count()
  Edges {
    start_after_time: indent,
    end_after_time: end,
    start_in_line: time_width + indent,
    end_in_line: time_width + end,
  }
}

// `rest` is what follows the line's time. Returns none if it has more than one field. Where commas
// separate the fields, "1,5" is two of them, and is refused rather than guessed at.
pub fn only_field(rest: Str, time_width: Int) -> Field? {
  separator: u8 = if rest.trim().starts_with(",") {
    ','
  } else if rest.has(';') {
    ';'
  } else {
    '\t'
  }

  var found: Field? = none, separator_count = 0
  for cell in rest.split(separator) {
    for word in cell.words() {
      if found is not none { return none }
      column: Column = if separator_count > 0 {
        :numbered(separator_count)
      } else {
        indent = cell.bytes.find_bytes(word) else panic("a word is in its own cell")
        :spaced(Edges.of(word, indent, time_width))
      }

      found = Field { text: word, column }
    }

    separator_count += 1
  }

  found else Field { text: "", column: :numbered(1) }
}

// The column that both are in, if there is one.
pub fn Column.shared_with(self, other: Column) -> Column? {
  match (self, other) {
    (:numbered(one), :numbered(another)) => if one == another { self } else { none }
    (:spaced(one), :spaced(another)) => Column.spaced(try one.shared_with(another))

    // A field that follows only spaces is the first after the time.
    (:spaced(_), :numbered(number)) => if number == 1 { self } else { none }
    (:numbered(number), :spaced(_)) => if number == 1 { other } else { none }
  }
}

// Fields are in one column if they all begin together, or all end together.
fn Edges.shared_with(self, other: Edges) -> Edges? {
  shared = Edges {
    start_after_time: if_same(@start_after_time, other.start_after_time),
    end_after_time: if_same(@end_after_time, other.end_after_time),
    start_in_line: if_same(@start_in_line, other.start_in_line),
    end_in_line: if_same(@end_in_line, other.end_in_line),
  }

  edges = [shared.start_after_time, shared.end_after_time, shared.start_in_line, shared.end_in_line]
  if edges.any(it => it is not none) { shared } else { none }
}

fn if_same(one: Int?, other: Int?) -> Int? {
  if one == other { one } else { none }
}
