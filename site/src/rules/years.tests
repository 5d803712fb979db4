import ./clock { Minute, hour, midnight }

fn minute_of(year: Int, month: Int, day_of_month: Int) -> Int {
  midnight(time.Date { year, month, day: day_of_month })
}

test "a year begins at midnight on 1 July, before 1970 and in leap years too" {
  year = each(1500, 1900, 1952, 1969, 1970, 2000, 2015, 2998)
  july = minute_of(year, 7, 1)
  expect [july - 1, july, minute_of(year + 1, 2, 1)].map(year_of) == [year - 1, year, year]
  expect span_of(year) == Span { from: july, to: minute_of(year + 1, 7, 1) }
}

test "any minute's year is that of the last 1 July" (minute: Minute) {
  year = year_of(minute)
  expect minute_of(year, 7, 1) <= minute < minute_of(year + 1, 7, 1)
}

expect [1952, 1999, 2008].map(year_text) == ["1952/53", "1999/00", "2008/09"]

// So many readings on each of a run of days, three hours apart and ending at 23:59.
fn days_from(first: Int, count: Int, in_a_day: Int = 8) -> List<Reading> {
  List.filled_by(count * in_a_day, i => Reading {
    minute: first + (i / in_a_day + 1) * day - 1 - (in_a_day - 1 - i % in_a_day) * 3 * hour,
    level: 0,
  })
}

test "a year is full with 300 days of 8 readings, and not with a day or a reading less" {
  year = each(1952, 2011)
  july = minute_of(year, 7, 1)
  expect full_years(days_from(july, 300)) == [year]
  expect full_years(days_from(july, 299)).is_empty()
  expect full_years(days_from(july, 299) + days_from(july + 299 * day, 60, in_a_day: 7)).is_empty()
}

test "days only count for their own year, and needn't be in a row" {
  july = minute_of(1953, 7, 1)
  expect full_years(days_from(july - 299 * day, 598)).is_empty()
  expect full_years(days_from(july - 300 * day, 599)) == [1952]
  expect full_years(days_from(july - 299 * day, 599)) == [1953]

  broken = days_from(july, 100) + days_from(july + 165 * day, 200)
  expect full_years(broken + days_from(minute_of(1960, 7, 1), 300)) == [1953, 1960]
}
