fn labels(from: Int, to: Int) -> Text {
  time_ticks(Span { from, to }).map(it => it.label).join(", ")
}

expect Scale.covering([-110, 200]) == Scale { low: -125, high: 250 }
expect Scale { low: -125, high: 250 }.ticks(5) == [-100, 0, 100, 200]
expect labels(-hour, 25 * hour) == "1 Jan, 06:00, 12:00, 18:00, 2 Jan"
expect labels(40 * day, 400 * day) == "Mar, May, Jul, Sep, Nov, 1971"
expect labels(0, 9000 * day) == "1970, 1975, 1980, 1985, 1990"

test year_ticks {
  1952, 1952 => [1952]
  2010, 2015 => [2010, 2011, 2012, 2013, 2014, 2015]
  1950, 2019 => [1960, 1980, 2000]
}
