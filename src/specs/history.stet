// How each saved reading should stand, written apart from the code so that one slip can't change
// both.
part of history

pub spec fn Assessed.key(self) -> ReadingKey { (@facts.round_id, @facts.drain_id) }

// Whether this is the stored reading, and has been compared by the brief's rule with all of its own
// drain's readings and no others, under the dam's own tolerance and the drain's own baselines.
pub spec fn Assessed.is_right(self, db: State) -> Bool {
  key = @key()
  (reading, history) = (sample_at(db, key), samples_of(db, key.1))
  comparison = Comparison { standing: @facts.standing, band: @band, peer_count: @peer_count }
  are_current(@facts, db)
    and @verdict == db.readings.row(key)?.verdict()
    and comparison.follows_from(reading.flow, peers_of(db, key), db.tolerance.margin)
    and comparing.is_where_ordinary(
      @ordinary_at,
      reading,
      @facts.standing,
      days_at(db, key),
      history,
    )
    and @facts.is_hanging == (@hangs_on is not none)
    and is_support_of(@hangs_on, db, key, @facts.standing)
    and @under == baseline_at(db, key.1, reading.taken_at)
}

// Whether these facts are all that a verdict would lock, apart from who reported the round, and
// the reading still stands, and is marked and covered, as they say. It builds the whole rows, and
// not a Facts, so that a field which is left out of Facts is noticed.
pub spec fn are_current(facts: Facts, db: State) -> Bool {
  key = (facts.round_id, facts.drain_id)
  db.rounds.row(key.0) is some(round)
    and db.readings.row(key) is some(reading)
    and round == Round {
      author_id: round.author_id,
      taken_at: facts.taken_at,
      level: facts.level,
      weather: facts.weather,
      note: facts.round_note,
      is_locked: round.is_locked,
    }
    and reading.measurement
      == state.Measurement { flow: facts.flow, is_cloudy: facts.is_cloudy, note: facts.note }
    and reading.reviews.size == facts.review_count
    and facts.standing.follows_from(facts.flow, peers_of(db, key), db.tolerance.margin)
    and facts.is_hanging == hangs_on_any(db, key, facts.standing)
    and facts.coverage == comparing.right_coverage(
      sample_at(db, key),
      baseline_at(db, key.1, facts.taken_at),
      samples_of(db, key.1),
      db.tolerance.reach,
    )
}

pub spec fn is_latest(found: Assessed?, db: State, drain_id: Str) -> Bool {
  reading = found else return every key in keys_of(db, drain_id) { is_faulty(db, key) }
  keys_of(db, drain_id).has(reading.key())
    and not is_faulty(db, reading.key())
    and reading.is_right(db)
    and every key in keys_of(db, drain_id) {
      is_faulty(db, key) or sample_at(db, key).taken_at <= reading.facts.taken_at
    }
}

pub spec fn is_outside(db: State, key: ReadingKey) -> Bool {
  stands(db, key, :above) or stands(db, key, :below)
}

pub spec fn is_marked(db: State, key: ReadingKey) -> Bool {
  stands(db, key, :within) and hangs_on_any(db, key, :within)
}

spec fn stands(db: State, key: ReadingKey, standing: Standing) -> Bool {
  standing.follows_from(sample_at(db, key).flow, peers_of(db, key), db.tolerance.margin)
}

// It's the reading that this one hangs on, or none if there isn't one.
spec fn is_support_of(found: Support?, db: State, key: ReadingKey, standing: Standing) -> Bool {
  Support { round_id, taken_at, flow } = found else return not hangs_on_any(db, key, standing)
  other = (round_id, key.1)
  keys_of(db, key.1).has(other)
    and does_hang_on(db, key, standing, other)
    and (taken_at, flow) == (sample_at(db, other).taken_at, sample_at(db, other).flow)
}

spec fn hangs_on_any(db: State, key: ReadingKey, standing: Standing) -> Bool {
  any other in keys_of(db, key.1) { does_hang_on(db, key, standing, other) }
}

// It's in its band, but would be beyond the margin of all its other peers if this one were left
// out.
spec fn does_hang_on(db: State, key: ReadingKey, standing: Standing, left_out: ReadingKey) -> Bool {
  (flow, margin) = (sample_at(db, key).flow, db.tolerance.margin)
  is_over_rest = every other in keys_of(db, key.1) {
    if other != left_out and is_peer(db, other, key) {
      comparing.is_over(flow, sample_at(db, other), margin)
    }
  }

  is_under_rest = every other in keys_of(db, key.1) {
    if other != left_out and is_peer(db, other, key) {
      comparing.is_under(flow, sample_at(db, other), margin)
    }
  }

  standing is :within and is_peer(db, left_out, key) and (is_over_rest or is_under_rest)
}

spec fn is_peer(db: State, other: ReadingKey, key: ReadingKey) -> Bool {
  comparing.is_comparable(
    sample_at(db, other),
    sample_at(db, key),
    days_at(db, key),
    db.tolerance.reach,
  )
}

spec fn peers_of(db: State, key: ReadingKey) -> List<Sample> {
  reading = sample_at(db, key)
  samples_of(db, key.1)
    .filter(other => comparing.is_comparable(other, reading, days_at(db, key), db.tolerance.reach))
}

// The days that a reading's band draws on.
spec fn days_at(db: State, key: ReadingKey) -> Stretch {
  reading = sample_at(db, key)
  under = baseline_at(db, key.1, reading.taken_at)
  comparing.right_days(reading, under, samples_of(db, key.1), db.tolerance.reach)
}

pub spec fn baseline_at(db: State, drain_id: Str, taken_at: Moment) -> Baseline? {
  baseline.governing(db.baselines_in_force(drain_id), taken_at)
}

pub spec fn is_faulty(db: State, key: ReadingKey) -> Bool {
  db.readings.row(key)?.verdict() == :faulty
}

// This goes through the whole table, and not through its index.
pub spec fn keys_of(db: State, drain_id: Str) -> List<ReadingKey> {
  db.readings.entries().map(row => row.0).filter(key => key.1 == drain_id)
}

pub spec fn samples_of(db: State, drain_id: Str) -> List<Sample> {
  keys_of(db, drain_id).map(key => sample_at(db, key))
}

// A reading whose round is missing can't be saved, and would count as not accepted.
pub spec fn sample_at(db: State, key: ReadingKey) -> Sample {
  (some(round), some(reading)) = (db.rounds.row(key.0), db.readings.row(key))
    else return Sample { taken_at: Moment.epoch(), level: 0, flow: 0, is_accepted: false }
  Sample {
    taken_at: round.taken_at,
    level: round.level,
    flow: reading.measurement.flow,
    is_accepted: reading.reviews.last() is some(review) and review.verdict is :normal,
  }
}
