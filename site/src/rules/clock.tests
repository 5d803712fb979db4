import time

test "a time before 1970 is written like any other" {
  flood = midnight(time.Date { year: 1953, month: 2, day: 1 }) + 3 * hour + 24
  expect moment_text(flood) == "1 Feb 1953, 03:24" and iso_text(flood) == "1953-02-01 03:24"
  expect moment_text(-1) == "31 Dec 1969, 23:59"
}

expect length_text(0) == "0 min"
expect length_text(190) == "3 h 10 min"
expect length_text(2 * day + 5) == "2 d 5 min"
