// An engineer's word on which stretch of a drain's life counts as normal.
import time { Date }

// The days are as the engineer gave them, and the moments are the midnights around them by that
// engineer's clock. So `ends_at` is the first moment that's past the last day.
pub data Baseline { first_day: Date, last_day: Date?, starts_at: Moment, ends_at: Moment? }

// A reading is `learning` if it has no baseline, or isn't past the last day. After that it's
// `covered` if the baseline's own days have enough readings near its level to make its band.
pub type Coverage = learning | covered | uncovered

// From `from` up to, but not including, `until`. An end that's none is open.
pub data Stretch { from: Moment? = none, until: Moment? = none }

pub fn Stretch.has(self, moment: Moment) -> Bool {
  claim result == @includes(moment)

  not (@from is some(from) and moment < from) and not (@until is some(until) and moment >= until)
}

// The same, written apart from the code so that one slip can't change both.
pub spec fn Stretch.includes(self, moment: Moment) -> Bool {
  (if @from is some(from) { from <= moment }) and (if @until is some(until) { moment < until })
}

// The baseline that a reading comes under, of those that are in force.
pub fn governing(in_force: [Baseline], taken_at: Moment) -> Baseline? {
  claim if result is some(found) {
    in_force.has(found) and found.starts_at <= taken_at and every other in in_force {
      other.starts_at > taken_at or other.first_day <= found.first_day
    }
  } else {
    every other in in_force { other.starts_at > taken_at }
  }

  in_force.filter(it => it.starts_at <= taken_at).max_by(it => it.first_day)
}

// The days that a reading's band draws on.
pub fn days_for(baseline: Baseline?, coverage: Coverage) -> Stretch {
  Baseline { starts_at, ends_at, .. } = baseline else return Stretch {}
  Stretch { from: starts_at, until: if coverage is :uncovered { none } else { ends_at } }
}

// A baseline that's given a last day still starts when it did, even if this engineer's clock is in
// another zone. Otherwise a reading could join it or leave it, which might clear an alarm.
pub fn replacing(in_force: [Baseline], chosen: Baseline) -> Baseline {
  replaced = in_force.first_where(it => it.first_day == chosen.first_day) else return chosen
  is_given_last_day = replaced.last_day is none and chosen.last_day is not none
  if is_given_last_day { Baseline { ..chosen, starts_at: replaced.starts_at } } else { chosen }
}
