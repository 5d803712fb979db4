// How figures are written on the page.

// As in "+12", "0" and "-12".
pub fn signed(number: Int) -> Text {
  if number > 0 { "+{number}" } else { "{number}" }
}

pub fn or_dash(number: Int?) -> Text { "{number else return "–"}" }

pub fn signed_or_dash(number: Int?) -> Text { signed(number else return "–") }

pub fn ordinal(place: Int) -> Text {
  ending = match (place % 100 / 10, place % 10) {
    (1, _) => "th"
    (_, 1) => "st"
    (_, 2) => "nd"
    (_, 3) => "rd"
    else => "th"
  }

  "{place}{ending}"
}

expect [1, 2, 3, 4, 11, 12, 21, 113].map(ordinal).join(" ")
  == "1st 2nd 3rd 4th 11th 12th 21st 113th"
