// How a reading is compared with the same drain's earlier ones. Every standing that the app shows,
// and every band that it draws, comes from here.
import ./baseline
import ./baseline { Baseline, Coverage, Stretch, days_for }
import ./units { Flow, Level, LitresAMinute, Metres }

part proofs/comparing

// With fewer peers than this, a reading has no comparison.
pub const fewest_peers = 3

pub type Reach = Metres where 0.01 <= it <= 50, "Enter a distance from 0.01 to 50 m."
pub type Percent = Int where 0 <= it <= 100, "Enter a margin from 0 to 100%."

// A level is nearby if it's within `reach`, up or down. `margin` widens each end of a band.
pub data Tolerance { reach: Reach = 0.50, margin: Percent = 10 }

// What a comparison needs to know about one reading.
pub data Sample { taken_at: Moment, level: Level, flow: Flow, is_accepted: Bool }

// The flows that count as normal, with both ends included.
pub data Band { low: LitresAMinute, high: LitresAMinute }

// These are in the order that they need attention.
pub type Standing = above | below | no_comparison | within

pub fn Standing.is_outside(self) -> Bool { self is :above | :below }

pub data Comparison { standing: Standing, band: Band?, peer_count: Int }

// A reading's peers are the ones that it's compared with. `days` is from `baseline.days_for`.
pub fn Sample.is_peer_of(self, reading: Sample, days: Stretch, reach: Reach) -> Bool {
  @is_accepted
    and @taken_at < reading.taken_at
    and (@level - reading.level).abs() <= reach
    and days.has(@taken_at)
}

// `under` is the baseline that the reading comes under.
pub fn coverage_of(reading: Sample, under: Baseline?, history: [Sample], reach: Reach) -> Coverage {
  claim result == right_coverage(reading, under, history, reach)
  claim days_for(under, result) == right_days(reading, under, history, reach)

  ends_at = under?.ends_at else return :learning
  if reading.taken_at < ends_at { return :learning }
  days = days_for(under, :covered)
  count = history.count(other => other.is_peer_of(reading, days, reach))
  if count >= fewest_peers { :covered } else { :uncovered }
}

// The rule for baselines, as NOTES.md has it.
pub spec fn right_coverage(
  reading: Sample,
  under: Baseline?,
  history: [Sample],
  reach: Reach,
) -> Coverage {
  own_days = Stretch { from: under?.starts_at, until: under?.ends_at }
  own_peers = history.filter(other => is_comparable(other, reading, own_days, reach))
  is_past = under?.ends_at is some(end) and reading.taken_at >= end
  if not is_past { :learning } else if own_peers.size >= 3 { :covered } else { :uncovered }
}

pub spec fn right_days(
  reading: Sample,
  under: Baseline?,
  history: [Sample],
  reach: Reach,
) -> Stretch {
  is_uncovered = right_coverage(reading, under, history, reach) is :uncovered
  Stretch { from: under?.starts_at, until: if is_uncovered { none } else { under?.ends_at } }
}

// The ends are rounded inward, which leaves a flow in the band just when it's within the margin.
pub fn band_of(flows: [Flow], margin: Percent) -> Band? {
  if flows.size < fewest_peers { return none }
  (lowest, highest) = (try flows.min(), try flows.max())
  Band {
    low: LitresAMinute.units((lowest.units * (100 - margin)).ceil_div(100)),
    high: LitresAMinute.units(highest.units * (100 + margin) / 100),
  }
}

pub fn standing_in(band: Band?, flow: Flow) -> Standing {
  // A round's form calls this by itself, with a band from outline.stet.
  claim (result is :no_comparison) == (band is none)
  claim if band is some(ends) {
    (result is :above) == (flow > ends.high)
      and (result is :within) == (ends.low <= flow <= ends.high)
  }

  Band { low, high } = band else return :no_comparison
  if flow > high { :above } else if flow < low { :below } else { :within }
}

// `history` is the drain's readings, in any order. It may include this one, and later ones.
pub fn compare(
  reading: Sample,
  days: Stretch,
  history: [Sample],
  tolerance: Tolerance,
) -> Comparison {
  spec peers = history.filter(other => is_comparable(other, reading, days, tolerance.reach))

  claim result.follows_from(reading.flow, peers, tolerance.margin)

  // The band that's shown never contradicts the standing beside it.
  claim if result.band is some(band) {
    (result.standing is :within) == (band.low <= reading.flow <= band.high)
  }

  // However the margin is set, a flow isn't passed as normal if it's over twice every flow that was
  // ever accepted. And one that was normal at this level before doesn't raise an alarm.
  claim if result.standing is :within {
    any other in history {
      other.is_accepted and reading.flow.units <= 2 * other.flow.units
    }
  }

  claim if peers.any(peer => peer.flow == reading.flow) { result.standing is not (:above | :below) }

  flows =
    history.filter(other => other.is_peer_of(reading, days, tolerance.reach)).map(peer => peer.flow)
  band = band_of(flows, tolerance.margin)
  Comparison { standing: standing_in(band, reading.flow), band, peer_count: flows.size }
}

// What a drain's baselines and history make of a reading. `under` is the baseline that it comes
// under, and `days` is those that its band draws on.
pub data Finding { under: Baseline?, coverage: Coverage, days: Stretch, comparison: Comparison }

// The whole comparison, with these baselines in force.
pub fn compare_under(
  reading: Sample,
  in_force: [Baseline],
  history: [Sample],
  tolerance: Tolerance,
) -> Finding {
  claim result.follows_from(reading, in_force, history, tolerance)

  under = baseline.governing(in_force, reading.taken_at)
  coverage = coverage_of(reading, under, history, tolerance.reach)
  days = days_for(under, coverage)
  Finding { under, coverage, days, comparison: compare(reading, days, history, tolerance) }
}

pub spec fn Finding.follows_from(
  self,
  reading: Sample,
  in_force: [Baseline],
  history: [Sample],
  tolerance: Tolerance,
) -> Bool {
  peers = peers_under(reading, @under, history, tolerance.reach)
  @under == baseline.governing(in_force, reading.taken_at)
    and @coverage == right_coverage(reading, @under, history, tolerance.reach)
    and @days == right_days(reading, @under, history, tolerance.reach)
    and @comparison.follows_from(reading.flow, peers, tolerance.margin)
}

// The brief's rule, written apart from the code so that one slip can't change both.
pub spec fn is_comparable(other: Sample, reading: Sample, days: Stretch, reach: Reach) -> Bool {
  other.is_accepted
    and other.taken_at < reading.taken_at
    and days.includes(other.taken_at)
    and reading.level.units - reach.units <= other.level.units <= reading.level.units + reach.units
}

pub spec fn peers_under(
  reading: Sample,
  under: Baseline?,
  history: [Sample],
  reach: Reach,
) -> List<Sample> {
  days = right_days(reading, under, history, reach)
  history.filter(other => is_comparable(other, reading, days, reach))
}

// The rest of that rule: what a flow's peers make of it.
pub spec fn Comparison.follows_from(self, flow: Flow, peers: [Sample], margin: Percent) -> Bool {
  @peer_count == peers.size
    and @standing.follows_from(flow, peers, margin)
    and is_band_of(@band, peers, margin)
}

pub spec fn Standing.follows_from(self, flow: Flow, peers: [Sample], margin: Percent) -> Bool {
  (self is :no_comparison) == (peers.size < 3)
    and (self is :above) == (peers.size >= 3 and is_over_all(flow, peers, margin))
    and (self is :below) == (peers.size >= 3 and is_under_all(flow, peers, margin))
}

// There's a band just when there are three peers, and it has just the flows that are near theirs.
pub spec fn is_band_of(found: Band?, peers: [Sample], margin: Percent) -> Bool {
  band = found else return peers.size < 3
  peers.size >= 3 and every flow: Flow {
    (flow > band.high) == is_over_all(flow, peers, margin)
      and (flow < band.low) == is_under_all(flow, peers, margin)
  }
}

pub spec fn is_outside_under(
  reading: Sample,
  under: Baseline?,
  history: [Sample],
  tolerance: Tolerance,
) -> Bool {
  (flow, margin) = (reading.flow, tolerance.margin)
  peers = peers_under(reading, under, history, tolerance.reach)
  peers.size >= 3 and (is_over_all(flow, peers, margin) or is_under_all(flow, peers, margin))
}

spec fn is_over_all(flow: Flow, peers: [Sample], margin: Percent) -> Bool {
  every peer in peers { is_over(flow, peer, margin) }
}

spec fn is_under_all(flow: Flow, peers: [Sample], margin: Percent) -> Bool {
  every peer in peers { is_under(flow, peer, margin) }
}

pub spec fn is_over(flow: Flow, peer: Sample, margin: Percent) -> Bool {
  flow.units * 100 > peer.flow.units * (100 + margin)
}

pub spec fn is_under(flow: Flow, peer: Sample, margin: Percent) -> Bool {
  flow.units * 100 < peer.flow.units * (100 - margin)
}

// Whatever is added to a drain's history outside a baseline's days, or taken from it, a reading
// that the baseline covers is still covered, and compares just as it did.
pub proof fn only_own_days_count(
  reading: Sample,
  under: Baseline,
  history: [Sample],
  other_history: [Sample],
  tolerance: Tolerance,
) {
  spec own_days = Stretch { from: under.starts_at, until: under.ends_at }

  require history.filter(it => own_days.includes(it.taken_at))
    == other_history.filter(it => own_days.includes(it.taken_at))
  require right_coverage(reading, under, history, tolerance.reach) is :covered

  claim right_coverage(reading, under, other_history, tolerance.reach) is :covered
  claim peers_under(reading, under, history, tolerance.reach)
    == peers_under(reading, under, other_history, tolerance.reach)

  filter_twice(
    history,
    it => own_days.includes(it.taken_at),
    other => is_comparable(other, reading, own_days, tolerance.reach),
  )
  filter_twice(
    other_history,
    it => own_days.includes(it.taken_at),
    other => is_comparable(other, reading, own_days, tolerance.reach),
  )
}

// Giving a baseline a last day never clears an alarm, whichever time zone that's chosen in.
pub proof fn last_day_keeps_alarms(
  reading: Sample,
  open: Baseline,
  chosen: Baseline,
  history: [Sample],
  tolerance: Tolerance,
) {
  require open.last_day is none and open.ends_at is none
  require chosen.first_day == open.first_day and chosen.last_day is not none
  require is_outside_under(reading, open, history, tolerance)

  claim is_outside_under(reading, baseline.replacing([open], chosen), history, tolerance)
}

// A reading that's in its band hangs on a peer if that's the only one that keeps it there. Returns
// that peer's position in `history`. This only marks a standing, and never changes it.
pub fn sole_support(
  reading: Sample,
  standing: Standing,
  days: Stretch,
  history: [Sample],
  tolerance: Tolerance,
) -> Int? {
  spec peers = history.filter(other => is_comparable(other, reading, days, tolerance.reach))

  claim if standing.follows_from(reading.flow, peers, tolerance.margin) {
    every position: Int {
      (result == position)
        == (standing is :within and is_beyond_without(position, reading, days, history, tolerance))
    }
  }

  if standing is not :within { return none }
  Tolerance { reach, margin } = tolerance
  highest = only_position(history, other => {
    other.is_peer_of(reading, days, reach)
      and reading.flow.units * 100 <= other.flow.units * (100 + margin)
  })

  if highest is not none { return highest }
  only_position(history, other => {
    other.is_peer_of(reading, days, reach)
      and reading.flow.units * 100 >= other.flow.units * (100 - margin)
  })
}

// This stops at a second match, which for most readings comes early in a long history.
fn only_position(history: [Sample], matches: fn(Sample) -> Bool) -> Int? {
  first = try history.find_where(matches)
  if history[first + 1..].any(matches) { none } else { first }
}

// The rule for that mark: this is one of the reading's peers, and the reading's flow is beyond the
// margin of all the rest.
pub spec fn is_beyond_without(
  left_out: Int,
  reading: Sample,
  days: Stretch,
  history: [Sample],
  tolerance: Tolerance,
) -> Bool {
  Tolerance { reach, margin } = tolerance
  is_over_rest = every i, other in history {
    if i != left_out and is_comparable(other, reading, days, reach) {
      is_over(reading.flow, other, margin)
    }
  }

  is_under_rest = every i, other in history {
    if i != left_out and is_comparable(other, reading, days, reach) {
      is_under(reading.flow, other, margin)
    }
  }

  history.get(left_out) is some(peer)
    and is_comparable(peer, reading, days, reach)
    and (is_over_rest or is_under_rest)
}

// Accepting other readings never marks one that's in its band and isn't marked, so long as it draws
// on the same days. That's why the page needn't check a routine reading unless it's uncovered.
pub proof fn stays_unmarked(
  reading: Sample,
  days: Stretch,
  before: [Sample],
  after: [Sample],
  tolerance: Tolerance,
) {
  require after.size == before.size
  require every i, other in before {
    if other.is_accepted { after[i] == other }
  }

  require every position: Int {
    not is_beyond_without(position, reading, days, before, tolerance)
  }

  require any other in before { is_comparable(other, reading, days, tolerance.reach) }

  claim every position: Int {
    not is_beyond_without(position, reading, days, after, tolerance)
  }

  peer =
    before.find_where(other => is_comparable(other, reading, days, tolerance.reach)) else return
  prove every position: Int {
    not is_beyond_without(position, reading, days, after, tolerance)
  } by {
    prove not is_beyond_without(position, reading, days, before, tolerance)
    prove not is_beyond_without(peer, reading, days, before, tolerance)
  }
}

// Accepting other readings changes the days that a band draws on only if the reading is uncovered.
pub proof fn keeps_its_days(
  reading: Sample,
  under: Baseline?,
  before: [Sample],
  after: [Sample],
  reach: Reach,
) {
  require after.size == before.size
  require every i, other in before {
    if other.is_accepted { after[i] == other }
  }

  require right_coverage(reading, under, before, reach) is not :uncovered

  claim right_days(reading, under, after, reach) == right_days(reading, under, before, reach)

  keeps_its_peers(
    reading,
    Stretch { from: under?.starts_at, until: under?.ends_at },
    before,
    after,
    reach,
  )
}

// A flow that's outside its band may still look ordinary, because it was normal at another level.
// Returns the nearest such level: a higher lake for too much flow, and a lower one for too little.
// This only explains a standing, and never changes it.
pub fn level_where_ordinary(
  reading: Sample,
  standing: Standing,
  days: Stretch,
  history: [Sample],
) -> Level? {
  claim is_where_ordinary(result, reading, standing, days, history)

  if not standing.is_outside() { return none }
  earlier = history.filter(
    other => other.is_accepted and other.taken_at < reading.taken_at and days.has(other.taken_at)
  )
  is_in_range = earlier.any(other => other.flow <= reading.flow)
    and earlier.any(other => other.flow >= reading.flow)
  if not is_in_range { return none }

  alike = earlier.filter(other => if standing is :above {
    other.level > reading.level and other.flow >= reading.flow
  } else {
    other.level < reading.level and other.flow <= reading.flow
  })

  alike.min_by(other => (other.level - reading.level).abs())?.level
}

// The rule for that remark, as README.md has it.
pub spec fn is_where_ordinary(
  found: Level?,
  reading: Sample,
  standing: Standing,
  days: Stretch,
  history: [Sample],
) -> Bool {
  known = history.filter(
    other => other.is_accepted
      and other.taken_at < reading.taken_at
      and days.includes(other.taken_at)
  )
  looks_ordinary = (any other in known { other.flow <= reading.flow })
    and (any other in known { other.flow >= reading.flow })
    and (any other in known { explains(other, reading, standing) })

  level = found else return not looks_ordinary
  looks_ordinary
    and (any other in known { other.level == level and explains(other, reading, standing) })
    and every other in known {
      if explains(other, reading, standing) {
        distance(level, reading.level) <= distance(other.level, reading.level)
      }
    }
}

// Whether `other` had as much flow with a higher lake, or as little with a lower one.
spec fn explains(other: Sample, reading: Sample, standing: Standing) -> Bool {
  match standing {
    :above => other.flow >= reading.flow and other.level > reading.level
    :below => other.flow <= reading.flow and other.level < reading.level
    :within | :no_comparison => false
  }
}

spec fn distance(a: Level, b: Level) -> Int { max(a.units - b.units, b.units - a.units) }

// The remark never contradicts the band by saying that the flow was normal at a nearby level. And a
// flow that's over every accepted one, or under every one, is never said to look ordinary.
pub proof fn remark_never_misleads(
  reading: Sample,
  days: Stretch,
  history: [Sample],
  tolerance: Tolerance,
) {
  claim if compare(reading, days, history, tolerance) returns comparison
      and level_where_ordinary(reading, comparison.standing, days, history) returns some(level) {
    distance(level, reading.level) > tolerance.reach.units
      and (any other in history { other.is_accepted and other.flow >= reading.flow })
      and (any other in history { other.is_accepted and other.flow <= reading.flow })
  }
}
