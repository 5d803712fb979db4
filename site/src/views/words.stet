// How figures are written on the page.
import time { Year }
import ../rules/years { year_text }

// As in "+12", "0" and "-12".
pub fn signed(number: Int) -> Text {
  if number > 0 { "+{number}" } else { "{number}" }
}

// A figure that rounds to zero has no sign.
pub fn to_one_decimal(number: F64) -> Text {
  written = number.to_fixed(1)
  if written == "-0.0" { "0.0" } else { written }
}

expect [-0.04, -0.06, 39.96].map(to_one_decimal) == ["0.0", "-0.1", "40.0"]

pub fn or_dash(number: Int?) -> Text { "{number else return "–"}" }

pub fn signed_or_dash(number: Int?) -> Text { signed(number else return "–") }

pub fn ordinal(place: Int) -> Text {
  ending = match (place % 100 / 10, place % 10) {
    (1, _) => "th"
    (_, 1) => "st"
    (_, 2) => "nd"
    (_, 3) => "rd"
    else => "th"
  }

  "{place}{ending}"
}

expect [1, 2, 3, 4, 11, 12, 21, 113].map(ordinal).join(" ")
  == "1st 2nd 3rd 4th 11th 12th 21st 113th"

// Lists years that are in order. Three or more in a row are given by their first and their last.
pub fn years_text(listed: [Year]) -> Text {
  var parts = List<Text>(), first = 0
  while first < listed.size {
    var last = first
    while last + 1 < listed.size and listed[last + 1] == listed[last] + 1 { last += 1 }
    if last - first >= 2 {
      parts.push("{year_text(listed[first])} to {year_text(listed[last])}")
      first = last + 1
    } else {
      parts.push(year_text(listed[first]))
      first += 1
    }
  }

  final = parts.pop() else return ""
  if parts.is_empty() { final } else { "{parts.join(", ")} and {final}" }
}

test years_text {
  [1952]                         => "1952/53"
  [1952, 1953]                   => "1952/53 and 1953/54"
  [1950, 1952, 1953, 1954, 1960] => "1950/51, 1952/53 to 1954/55 and 1960/61"
}
