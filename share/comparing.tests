import ./baseline { for_days }

const all_time = Stretch {}

pub fn on_day(day: Int, level: Level, flow: Flow, is_accepted: Bool = true) -> Sample {
  Sample { taken_at: Moment.epoch() + 24h * day, level, flow, is_accepted }
}

// Three readings with the lake low, and three with it high.
const history: List<Sample> = [
  on_day(1, 199.50, 4.00),
  on_day(2, 200.00, 5.00),
  on_day(3, 200.50, 4.50),
  on_day(4, 210.00, 12.00),
  on_day(5, 210.20, 13.00),
  on_day(6, 209.90, 11.00),
]

fn standing_of(reading: Sample) -> Standing {
  compare(reading, all_time, history, Tolerance {}).standing
}

test "the band runs from the lowest peer to the highest, with the margin at each end" {
  expect compare(on_day(9, 200.00, 4.20), all_time, history, Tolerance {})
    == Comparison { standing: :within, band: Band { low: 3.60, high: 5.50 }, peer_count: 3 }
  expect compare(on_day(9, 200.00, 4.20), all_time, history, Tolerance { margin: 0 }).band
    == Band { low: 4.00, high: 5.00 }
}

test "a flow on the band's edge is in it, and one just past it isn't" {
  expect standing_of(on_day(9, 200.00, each(3.60, 5.50))) is :within
  expect standing_of(on_day(9, 200.00, 5.51)) is :above
  expect standing_of(on_day(9, 200.00, 3.59)) is :below
}

test "a level just out of reach leaves two peers, which is no comparison" {
  expect compare(on_day(9, each(200.01, 199.99), 99.00), all_time, history, Tolerance {})
    == Comparison { standing: :no_comparison, band: none, peer_count: 2 }
}

test "a reading isn't compared with itself, one from the same moment or a later one" {
  expect standing_of(on_day(each(0, 2, 3), 200.00, 4.50)) is :no_comparison
}

test "a reading that hasn't been accepted neither counts nor widens the band" {
  (reading, waiting) = (on_day(9, 200.00, 9.00), on_day(8, 200.00, 9.00, is_accepted: false))
  expect compare(reading, all_time, history + [waiting], Tolerance {}).standing is :above
  expect compare(reading, all_time, history[1..] + [waiting], Tolerance {}).standing
    is :no_comparison
}

test "a drain's first reading has no comparison" {
  expect compare(on_day(1, 200.00, 4.00), all_time, [], Tolerance {}).standing is :no_comparison
}

test "any flow at all is above the band of a drain that has always been dry" {
  dry = List.filled_by(3, day => on_day(day, 200.00, 0.00))
  expect compare(on_day(9, 200.00, 0.00), all_time, dry, Tolerance {}).standing is :within
  expect compare(on_day(9, 200.00, 0.01), all_time, dry, Tolerance { margin: 100 }).standing
    is :above
}

fn where_ordinary(reading: Sample) -> Level? {
  level_where_ordinary(reading, standing_of(reading), all_time, history)
}

test "a flow that's ordinary for a high lake is above the band when the lake is low" {
  expect standing_of(on_day(9, 210.00, 11.50)) is :within
  expect standing_of(on_day(9, 200.00, 11.50)) is :above
  expect where_ordinary(on_day(9, 200.00, 11.50)) == 210.00
}

test "a flow that's ordinary for a low lake is below the band when the lake is high" {
  expect where_ordinary(on_day(9, 210.00, 4.60)) == 200.50
}

test "a flow doesn't look ordinary if it's in its band, or was never seen before it" {
  expect where_ordinary(on_day(9, 200.00, each(4.50, 13.01, 1.00))) is none
  expect where_ordinary(on_day(4, 200.00, 11.50)) is none
}

// The flows are accepted a day apart with the lake at 200 m, and the reading comes after them.
fn flow_hung_on(flow: Flow, accepted: [Flow], margin: Percent = 10) -> Flow? {
  past = List.filled_by(accepted.size, day => on_day(day, 200.00, accepted[day]))
  (reading, tolerance) = (on_day(99, 200.00, flow), Tolerance { margin })
  standing = compare(reading, all_time, past, tolerance).standing
  past[try sole_support(reading, standing, all_time, past, tolerance)].flow
}

test "a flow hangs on the highest or the lowest peer once it's past the margin of the rest" {
  expect flow_hung_on(each(4.41, 40.00, 44.00), [4.00, 40.00, 4.00]) == 40.00
  expect flow_hung_on(each(3.59, 0.36), [4.00, 0.40, 4.00]) == 0.40
  expect flow_hung_on(each(3.60, 4.40), [4.00, 0.40, 40.00]) is none
  expect flow_hung_on(4.41, [4.00, 40.00, 4.00], margin: 20) is none
}

test "a flow hangs on nothing if two peers share the end, or if it isn't in a band" {
  expect flow_hung_on(12.50, [4.00, 12.00, 12.00]) is none
  expect flow_hung_on(0.40, [0.40, 0.40, 4.00]) is none
  expect flow_hung_on(each(44.01, 3.59), [4.00, 40.00, 4.00]) is none
  expect flow_hung_on(12.00, [4.00, 40.00]) is none
}

test "a dry drain hangs on its one dry reading, unless the margin is 100%" {
  expect flow_hung_on(0.00, [4.00, 0.00, 4.00]) == 0.00
  expect flow_hung_on(0.00, [4.00, 0.00, 4.00], margin: 100) is none
  expect flow_hung_on(0.01, [0.00, 0.00, 0.01], margin: 100) == 0.01
}

test "a reading that isn't a peer doesn't share the load" {
  reading = on_day(9, 200.00, 5.40)
  other = each(
    on_day(8, 200.51, 5.40),
    on_day(8, 200.00, 5.40, is_accepted: false),
    on_day(9, 200.00, 5.40),
    on_day(10, 200.00, 5.40),
  )

  expect sole_support(reading, :within, all_time, [other] + history, Tolerance {}) == 2
}

// The baseline runs from the 2nd to the 4th.
const held: List<Sample> = [
  on_day(1, 200.00, 20.00),
  on_day(2, 200.00, 4.00),
  on_day(3, 200.00, 4.00),
  on_day(4, 200.40, 4.00),
  on_day(5, 200.00, 6.00),
  on_day(6, 205.00, 9.00),
]

fn under_baseline(reading: Sample) -> (Coverage, Band?, Level?) {
  under = for_days(2, last: 4)
  coverage = coverage_of(reading, under, held, 0.50)
  days = days_for(under, coverage)
  Comparison { standing, band, .. } = compare(reading, days, held, Tolerance {})
  (coverage, band, level_where_ordinary(reading, standing, days, held))
}

test "a baseline covers a later reading if three of its own are nearby, and only they count" {
  expect under_baseline(on_day(each(5, 9), 199.90, 8.00))
    == (:covered, Band { low: 3.60, high: 4.40 }, none)
}

test "with fewer, all of the readings since its first day count" {
  expect under_baseline(on_day(9, 199.89, 8.00))
    == (:uncovered, Band { low: 3.60, high: 6.60 }, 205.00)
}

test "a reading from a baseline's own days is still learning, from those days alone" {
  expect under_baseline(on_day(4, 200.00, 8.00)) == (:learning, none, none)
  expect coverage_of(on_day(9, 200.00, 8.00), each(none, some(for_days(2))), held, 0.50)
    is :learning
}

test "a reading that a baseline leaves out doesn't share the load" {
  reading = on_day(9, 200.00, 6.00)
  expect sole_support(reading, :within, all_time, held, Tolerance {}) is none
  expect sole_support(reading, :within, days_for(for_days(2), :learning), held, Tolerance {}) == 4
}
