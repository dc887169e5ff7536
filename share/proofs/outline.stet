// Why the steps are right: no reading comes into reach or goes out of it between two edges, and
// those in reach of a level are a slice of the sorted readings.
part of outline

spec fn is_by_level(samples: [Sample]) -> Bool {
  every j in 0..samples.size {
    every i in 0..j { samples[i].level <= samples[j].level }
  }
}

spec fn is_near(sample: Sample, level: Metres, reach: Reach) -> Bool {
  level.units - reach.units <= sample.level.units <= level.units + reach.units
}

spec fn near(samples: [Sample], level: Metres, reach: Reach) -> List<Sample> {
  samples.filter(it => is_near(it, level, reach))
}

spec fn preferring(own: [Sample], earlier: [Sample], level: Metres, reach: Reach) -> List<Sample> {
  if near(own, level, reach).size >= 3 {
    near(own, level, reach)
  } else {
    near(earlier, level, reach)
  }
}

spec fn are_edges_of(edges: [Metres], samples: [Sample], reach: Reach) -> Bool {
  (every j in 0..edges.size {
    every i in 0..j { edges[i] <= edges[j] }
  })
    and every it in samples {
      (any edge in edges { edge.units == it.level.units - reach.units })
        and any edge in edges { edge.units == it.level.units + reach.units + 1 }
    }
}

proof fn near_is_slice(samples: [Sample], level: Metres, reach: Reach, first: Int, end: Int) {
  require 0 <= first <= end <= samples.size
  require every i, it in samples { is_near(it, level, reach) == (first <= i < end) }
  claim near(samples, level, reach) == samples[first..end]

  filter_none(samples[..first], it => is_near(it, level, reach))
  filter_all(samples[first..end], it => is_near(it, level, reach))
}

proof fn same_between_edges(samples: [Sample], reach: Reach, edges: [Metres], i: Int) {
  require are_edges_of(edges, samples, reach) and 1 <= i < edges.size
  claim every level: Level {
    if edges[i - 1] <= level < edges[i] {
      identical(near(samples, level, reach), near(samples, edges[i - 1], reach))
    }
  }
}

proof fn same_outline(
  outline: [Step],
  own: [Sample],
  earlier: [Sample],
  history: [Sample],
  taken_at: Moment,
  under: Baseline?,
  tolerance: Tolerance,
) {
  spec since_first = days_for(under, :uncovered)
  spec own_days = days_for(under, :covered)

  require is_permutation(
    earlier,
    history.filter(
      it => it.is_accepted and it.taken_at < taken_at and since_first.has(it.taken_at)
    ),
  )
  require own == earlier.filter(it => own_days.has(it.taken_at))
  require every level: Level {
    has_band_of(outline, level, preferring(own, earlier, level, tolerance.reach), tolerance.margin)
  }

  claim is_outline_of(outline, history, taken_at, under, tolerance)

  prove every level: Level {
    has_band_of(
      outline,
      level,
      peers_at(history, taken_at, under, level, tolerance.reach),
      tolerance.margin,
    )
  } by {
    comparing.same_band(
      preferring(own, earlier, level, tolerance.reach),
      peers_at(history, taken_at, under, level, tolerance.reach),
      tolerance.margin,
    )
  }
}

// An outline of the accepted readings is one of the whole history. It's also right for any other
// time that has the same ones before it.
pub proof fn also_outlines(
  outline: [Step],
  accepted: [Sample],
  made_for: Moment,
  history: [Sample],
  taken_at: Moment,
  under: Baseline?,
  tolerance: Tolerance,
) {
  require is_outline_of(outline, accepted, made_for, under, tolerance)
  require is_permutation(accepted, history.filter(it => it.is_accepted))
  require every it in accepted { (it.taken_at < made_for) == (it.taken_at < taken_at) }
  claim is_outline_of(outline, history, taken_at, under, tolerance)

  prove every level: Level {
    has_band_of(
      outline,
      level,
      peers_at(history, taken_at, under, level, tolerance.reach),
      tolerance.margin,
    )
  } by {
    spec some_peers = peers_at(accepted, made_for, under, level, tolerance.reach)
    comparing.same_band(
      some_peers,
      peers_at(history, taken_at, under, level, tolerance.reach),
      tolerance.margin,
    )
  }
}
