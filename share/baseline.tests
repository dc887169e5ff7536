// Day 0 is the 1st of January 1970, and the engineer's clock is on UTC.
pub fn for_days(first: Int, last: Int? = none) -> Baseline {
  Baseline {
    first_day: time.date(midnight(first)),
    last_day: last.map(day => time.date(midnight(day))),
    starts_at: midnight(first),
    ends_at: last.map(day => midnight(day + 1)),
  }
}

fn midnight(day: Int) -> Moment { Moment.epoch() + 24h * day }

test "a reading comes under the latest baseline that had begun, even if that has ended" {
  in_force = [for_days(10, last: 11), for_days(20), for_days(1, last: 31)]
  expect governing(in_force, midnight(1) - 1ms) is none
  expect governing(in_force, each(midnight(1), midnight(10) - 1ms)) == in_force[2]
  expect governing(in_force, each(midnight(10), midnight(19))) == in_force[0]
  expect governing(in_force, midnight(20)) == in_force[1]
  expect governing([], midnight(20)) is none
}

test "the latest goes by its first day, even if another zone's earlier day began after it" {
  west = Baseline { ..for_days(1), starts_at: midnight(1) + 11h }
  east = Baseline { ..for_days(2), starts_at: midnight(2) - 14h }
  expect governing([east, west], midnight(5)) == east
}

test "a baseline's days include both ends, and one that doesn't cover a reading has no end" {
  days = days_for(for_days(2, last: 3), :covered)
  expect days.has(each(midnight(2), midnight(4) - 1ms))
  expect not days.has(each(midnight(2) - 1ms, midnight(4)))
  expect days_for(for_days(2, last: 3), :uncovered) == Stretch { from: midnight(2) }
}
