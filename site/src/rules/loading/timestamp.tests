import ../clock { moment_text }

fn shown(line: Str) -> Text {
  (minute, rest) = read(line) else return "refused"
  "{moment_text(minute)}|{rest}"
}

expect shown("1953-02-01 03:24,385") == "1 Feb 1953, 03:24|,385"
expect shown("1-2-1953;03:24:00;385") == "1 Feb 1953, 03:24|;385"
expect shown("1953/02/01\t3:24 -5") == "1 Feb 1953, 03:24| -5"
expect shown("31.01.1953 24:00") == "1 Feb 1953, 00:00|"
expect shown("2024-01-01T00:29:59.999Z 7") == "1 Jan 2024, 00:30| 7"
expect shown("2024-01-01T00:30+01:00 7") == "31 Dec 2023, 23:30| 7"
expect shown("2024-01-01T00:30:00-0330 7") == "1 Jan 2024, 04:00| 7"

test "a time that doesn't exist, or could be two, is refused" {
  line = each(
    "01/02/2024 00:00",
    "2023-02-29 00:00",
    "2024-01-01 24:01",
    "2024-01-01 10:60",
    "1-2-53 03:24",
    "2024-01-01 12",
    "9999-01-01 00:00",
    "2024-01-01 00:00+99",
    "é",
    "",
  )
  expect shown(line) == "refused"
}
