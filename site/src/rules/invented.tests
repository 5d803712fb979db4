import ./marks { Marks }
import ./ranking
import ./separation { Separation }
import ./storm_search { mark_storms, usual_threshold }

test "the tide and the storms that were invented are the ones that are found" {
  set_time_limit(120s)
  sea = mark_storms(Separation(record(1), periods.standard, :one_tide, Marks()), usual_threshold)
  expect sea.record.gaps().size == 4
  expect sea.tides.at(0).waves.size == amplitudes.size

  // The weather blurs the yearly wave, which is the last.
  for i, wave in sea.tides.at(0).waves {
    expect wave.amplitude.is_near(amplitudes[i], if wave.period.name == "SA" { 3.0 } else { 0.5 })
  }

  // This repeats the draws that `record` makes before its gales.
  var rng = random.new(1)
  for _ in amplitudes { _ = rng.float() }
  gales = invent_gales(edit rng)
  expect gales.all(gale => sea.marks.covers(gale.peak))
  expect ranking.rank(sea).size == gales.size
}
