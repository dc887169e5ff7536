// Why the steps are right: no reading comes into reach or goes out of it between two edges, and
// those in reach of a level are a slice of the sorted readings.
part of outline

spec fn is_by_level(samples: [Sample]) -> Bool {
  every j in 0..samples.size {
    every i in 0..j { samples[i].level <= samples[j].level }
  }
}

spec fn is_near(sample: Sample, level: Metres, reach: Reach) -> Bool {
  level.units - reach.units <= sample.level.units <= level.units + reach.units
}

spec fn near(samples: [Sample], level: Metres, reach: Reach) -> List<Sample> {
  samples.filter(it => is_near(it, level, reach))
}

spec fn preferring(own: [Sample], earlier: [Sample], level: Metres, reach: Reach) -> List<Sample> {
  if near(own, level, reach).size >= 3 {
    near(own, level, reach)
  } else {
    near(earlier, level, reach)
  }
}

spec fn are_edges_of(edges: [Metres], samples: [Sample], reach: Reach) -> Bool {
  (every j in 0..edges.size {
    every i in 0..j { edges[i] <= edges[j] }
  })
    and every it in samples {
      (any edge in edges { edge.units == it.level.units - reach.units })
        and any edge in edges { edge.units == it.level.units + reach.units + 1 }
    }
}

proof fn near_is_slice(samples: [Sample], level: Metres, reach: Reach, first: Int, end: Int) {
  require 0 <= first <= end <= samples.size
  require every i, it in samples { is_near(it, level, reach) == (first <= i < end) }
  claim near(samples, level, reach) == samples[first..end]

  filter_none(samples[..first], it => is_near(it, level, reach))
  filter_all(samples[first..end], it => is_near(it, level, reach))
}

proof fn same_between_edges(samples: [Sample], reach: Reach, edges: [Metres], i: Int) {
  require are_edges_of(edges, samples, reach) and 1 <= i < edges.size
  claim every level: Level {
    if edges[i - 1] <= level < edges[i] {
      identical(near(samples, level, reach), near(samples, edges[i - 1], reach))
    }
  }
}

spec fn peers_from(
  days: Stretch,
  history: [Sample],
  taken_at: Moment,
  level: Level,
  reach: Reach,
) -> List<Sample> {
  reading = Sample { taken_at, level, flow: 0, is_accepted: false }
  history.filter(other => comparing.is_comparable(other, reading, days, reach))
}

// It makes no difference whether a reading is past the last day, since until then all of the
// readings since the first day are the baseline's own.
proof fn prefers_own(
  history: [Sample],
  taken_at: Moment,
  under: Baseline?,
  level: Level,
  reach: Reach,
) {
  spec own = peers_from(days_for(under, :covered), history, taken_at, level, reach)
  spec since_first = peers_from(days_for(under, :uncovered), history, taken_at, level, reach)

  claim peers_at(history, taken_at, under, level, reach)
    == if own.size >= 3 { own } else { since_first }
}

proof fn near_are_peers(
  samples: [Sample],
  days: Stretch,
  history: [Sample],
  taken_at: Moment,
  level: Level,
  reach: Reach,
) {
  require is_permutation(
    samples,
    history.filter(it => it.is_accepted and it.taken_at < taken_at and days.has(it.taken_at)),
  )
  claim is_permutation(
    near(samples, level, reach),
    peers_from(days, history, taken_at, level, reach),
  )
}

proof fn same_peers_later(
  accepted: [Sample],
  made_for: Moment,
  days: Stretch,
  history: [Sample],
  taken_at: Moment,
  level: Level,
  reach: Reach,
) {
  require is_permutation(accepted, history.filter(it => it.is_accepted))
  require every it in accepted { (it.taken_at < made_for) == (it.taken_at < taken_at) }
  claim is_permutation(
    peers_from(days, accepted, made_for, level, reach),
    peers_from(days, history, taken_at, level, reach),
  )

  prove peers_from(days, accepted, made_for, level, reach)
    == peers_from(days, accepted, taken_at, level, reach)

  comparing.same_peers(
    accepted,
    history,
    Sample { taken_at, level, flow: 0, is_accepted: false },
    days,
    reach,
  )
}

proof fn same_outline(
  outline: [Step],
  own: [Sample],
  earlier: [Sample],
  history: [Sample],
  taken_at: Moment,
  under: Baseline?,
  tolerance: Tolerance,
) {
  spec since_first = days_for(under, :uncovered)
  spec own_days = days_for(under, :covered)

  require is_permutation(
    earlier,
    history.filter(
      it => it.is_accepted and it.taken_at < taken_at and since_first.has(it.taken_at)
    ),
  )
  require own == earlier.filter(it => own_days.has(it.taken_at))
  require every level: Level {
    has_band_of(outline, level, preferring(own, earlier, level, tolerance.reach), tolerance.margin)
  }

  claim is_outline_of(outline, history, taken_at, under, tolerance)

  prove is_permutation(
    own,
    history.filter(it => it.is_accepted and it.taken_at < taken_at and own_days.has(it.taken_at)),
  )
  prove every level: Level {
    has_band_of(
      outline,
      level,
      peers_at(history, taken_at, under, level, tolerance.reach),
      tolerance.margin,
    )
  } by {
    prefers_own(history, taken_at, under, level, tolerance.reach)
    near_are_peers(own, own_days, history, taken_at, level, tolerance.reach)
    near_are_peers(earlier, since_first, history, taken_at, level, tolerance.reach)
    comparing.same_band(
      preferring(own, earlier, level, tolerance.reach),
      peers_at(history, taken_at, under, level, tolerance.reach),
      tolerance.margin,
    )
  }
}

// An outline of the accepted readings is one of the whole history. It's also right for any other
// time that has the same ones before it.
pub proof fn also_outlines(
  outline: [Step],
  accepted: [Sample],
  made_for: Moment,
  history: [Sample],
  taken_at: Moment,
  under: Baseline?,
  tolerance: Tolerance,
) {
  require is_outline_of(outline, accepted, made_for, under, tolerance)
  require is_permutation(accepted, history.filter(it => it.is_accepted))
  require every it in accepted { (it.taken_at < made_for) == (it.taken_at < taken_at) }
  claim is_outline_of(outline, history, taken_at, under, tolerance)

  prove every level: Level {
    has_band_of(
      outline,
      level,
      peers_at(history, taken_at, under, level, tolerance.reach),
      tolerance.margin,
    )
  } by {
    prefers_own(accepted, made_for, under, level, tolerance.reach)
    prefers_own(history, taken_at, under, level, tolerance.reach)
    same_peers_later(
      accepted,
      made_for,
      days_for(under, :covered),
      history,
      taken_at,
      level,
      tolerance.reach,
    )
    same_peers_later(
      accepted,
      made_for,
      days_for(under, :uncovered),
      history,
      taken_at,
      level,
      tolerance.reach,
    )
    spec some_peers = peers_at(accepted, made_for, under, level, tolerance.reach)
    comparing.same_band(
      some_peers,
      peers_at(history, taken_at, under, level, tolerance.reach),
      tolerance.margin,
    )
  }
}
