import ./baseline { for_days }
import ./comparing { Percent, on_day }

test "the band is drawn only where three readings are in reach" {
  history = [
    on_day(1, 199.80, 4.00), on_day(2, 200.00, 5.00), on_day(3, 200.40, 4.50),
    on_day(4, 200.60, 8.00),
  ]
  expect steps(history, on_day(9, 0, 0).taken_at, none, Tolerance {}) == [
    Step { from: 199.90, until: 200.10, band: Band { low: 3.60, high: 5.50 } },
    Step { from: 200.10, until: 200.31, band: Band { low: 3.60, high: 8.80 } },
    Step { from: 200.31, until: 200.51, band: Band { low: 4.05, high: 8.80 } },
  ]
  expect steps(history, history[2].taken_at, none, Tolerance {}).is_empty()
}

test "a baseline's own readings make the band where there are three, and all since do elsewhere" {
  history = [
    on_day(1, 200.00, 20.00), on_day(2, 200.00, 4.00), on_day(3, 200.00, 4.00),
    on_day(4, 200.40, 4.00), on_day(5, 200.00, 6.00),
  ]
  expect steps(history, on_day(9, 0, 0).taken_at, for_days(2, last: 4), Tolerance {}) == [
    Step { from: 199.50, until: 199.90, band: Band { low: 3.60, high: 6.60 } },
    Step { from: 199.90, until: 200.51, band: Band { low: 3.60, high: 4.40 } },
  ]
}

// Small numbers, so that times and levels often tie.
type Small = Int where 0 <= it <= 12

test "at every level, the band that's drawn is the one that a reading is compared with" (
  drawn: List<(Small, Small, u8, Bool)>,
  day: Small,
  reach: Small,
  margin: Percent,
  held: (Small, Small?)?,
) {
  history = drawn.map(((taken, level, flow, is_accepted)) => {
    on_day(taken, Metres.units(level), units.LitresAMinute.units(flow), is_accepted)
  })

  tolerance = Tolerance { reach: Metres.units(reach + 1), margin }
  under = held.map(((first, more)) => for_days(first / 3, last: more.map(it => first / 3 + it)))
  outline = steps(history, on_day(day, 0, 0).taken_at, under, tolerance)
  for centimetres in -15..=30 {
    reading = on_day(day, Metres.units(centimetres), 0)
    days = days_for(under, comparing.coverage_of(reading, under, history, tolerance.reach))
    expect outline.count(step => step.from <= reading.level < step.until) <= 1
    expect band_at(outline, reading.level)
      == comparing.compare(reading, days, history, tolerance).band
  }
}
