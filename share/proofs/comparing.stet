// Lemmas which show that a comparison depends only on which readings have been accepted.
part of comparing

// Leaving out the readings that aren't accepted, and reordering the rest, changes no comparison.
pub proof fn same_comparison(
  accepted: [Sample],
  history: [Sample],
  reading: Sample,
  days: Stretch,
  tolerance: Tolerance,
  comparison: Comparison,
) {
  require is_permutation(accepted, history.filter(it => it.is_accepted))

  spec some_peers = accepted.filter(other => is_comparable(other, reading, days, tolerance.reach))
  spec peers = history.filter(other => is_comparable(other, reading, days, tolerance.reach))

  require comparison.follows_from(reading.flow, some_peers, tolerance.margin)

  claim comparison.follows_from(reading.flow, peers, tolerance.margin)

  same_peers(accepted, history, reading, days, tolerance.reach)
  prove every flow: Flow {
    is_over_all(flow, some_peers, tolerance.margin) == is_over_all(flow, peers, tolerance.margin)
  }

  prove every flow: Flow {
    is_under_all(flow, some_peers, tolerance.margin) == is_under_all(flow, peers, tolerance.margin)
  }
}

// Nor does it change the level where a flow was ordinary.
pub proof fn same_remark(
  accepted: [Sample],
  history: [Sample],
  reading: Sample,
  days: Stretch,
  standing: Standing,
  found: Level?,
) {
  require is_permutation(accepted, history.filter(it => it.is_accepted))
  require is_where_ordinary(found, reading, standing, days, accepted)
  claim is_where_ordinary(found, reading, standing, days, history)
}

proof fn filter_twice(history: [Sample], wide: fn(Sample) -> Bool, narrow: fn(Sample) -> Bool) {
  require every it in history {
    if narrow(it) { wide(it) }
  }

  claim history.filter(wide).filter(narrow) == history.filter(narrow)

  if history.size > 0 { filter_twice(history[..history.size - 1], wide, narrow) }
}

// The order of its peers doesn't change a band.
pub proof fn same_band(peers: [Sample], reordered: [Sample], margin: Percent) {
  require is_permutation(peers, reordered)
  claim peers.size == reordered.size
  claim every band: Band {
    is_band_of(band, peers, margin) == is_band_of(band, reordered, margin)
  }
}

// Nor does either change whether a baseline covers a reading.
pub proof fn same_coverage(
  accepted: [Sample],
  history: [Sample],
  reading: Sample,
  under: Baseline?,
  reach: Reach,
) {
  require is_permutation(accepted, history.filter(it => it.is_accepted))
  claim right_coverage(reading, under, accepted, reach)
    == right_coverage(reading, under, history, reach)

  same_peers(
    accepted,
    history,
    reading,
    Stretch { from: under?.starts_at, until: under?.ends_at },
    reach,
  )
}

pub proof fn same_peers(
  accepted: [Sample],
  history: [Sample],
  reading: Sample,
  days: Stretch,
  reach: Reach,
) {
  spec some_peers = accepted.filter(other => is_comparable(other, reading, days, reach))
  spec peers = history.filter(other => is_comparable(other, reading, days, reach))

  require is_permutation(accepted, history.filter(it => it.is_accepted))

  claim is_permutation(some_peers, peers) and some_peers.size == peers.size

  permutation_filter(
    accepted,
    history.filter(it => it.is_accepted),
    other => is_comparable(other, reading, days, reach),
  )
  filter_twice(history, it => it.is_accepted, other => is_comparable(other, reading, days, reach))
}

proof fn keeps_its_peers(
  reading: Sample,
  days: Stretch,
  before: [Sample],
  after: [Sample],
  reach: Reach,
) {
  require after.size == before.size
  require every i, other in before {
    if other.is_accepted { after[i] == other }
  }

  claim before.filter(other => is_comparable(other, reading, days, reach)).size
    <= after.filter(other => is_comparable(other, reading, days, reach)).size

  if before.size > 0 {
    keeps_its_peers(reading, days, before[..before.size - 1], after[..after.size - 1], reach)
  }
}
