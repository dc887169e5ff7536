part of history

// The index finds each of the drain's readings once, and no others.
proof fn lists_the_drain(db: State, drain_id: Str, keys: [ReadingKey]) {
  require keys.all_distinct(key => key)
  require every key in keys { key.1 == drain_id and db.readings.row(key) is not none }
  require every key: ReadingKey {
    if key.1 == drain_id and db.readings.row(key) is not none { keys.has(key) }
  }

  claim is_permutation(keys, keys_of(db, drain_id))

  prove every key in keys_of(db, drain_id) {
    key.1 == drain_id and db.readings.row(key) is not none
  }

  prove every key: ReadingKey {
    if key.1 == drain_id and db.readings.row(key) is not none { keys_of(db, drain_id).has(key) }
  }

  prove db.readings.entries().map(row => row.0).all_distinct(key => key)
  prove keys_of(db, drain_id).all_distinct(key => key)
}

// A standing doesn't depend on the order of the drain's readings.
proof fn same_standing(db: State, key: ReadingKey, keys: [ReadingKey], standing: Standing) {
  spec reading = sample_at(db, key)
  spec samples = keys.map(it => sample_at(db, it))
  spec peers =
    samples.filter(it => comparing.is_comparable(it, reading, days_at(db, key), db.tolerance.reach))

  require is_permutation(keys, keys_of(db, key.1))
  require standing.follows_from(reading.flow, peers_of(db, key), db.tolerance.margin)

  claim standing.follows_from(reading.flow, peers, db.tolerance.margin)

  permutation_map(keys, keys_of(db, key.1), it => sample_at(db, it))
  permutation_filter(
    samples,
    samples_of(db, key.1),
    it => comparing.is_comparable(it, reading, days_at(db, key), db.tolerance.reach),
  )
  prove is_permutation(peers, peers_of(db, key))
}

// Leaving out a position in a list of the drain's readings is leaving out the reading that's there.
proof fn same_rule(db: State, key: ReadingKey, keys: [ReadingKey]) {
  spec samples = keys.map(it => sample_at(db, it))

  require is_permutation(keys, keys_of(db, key.1))

  claim every i, other in keys {
    comparing.is_beyond_without(i, sample_at(db, key), days_at(db, key), samples, db.tolerance)
      == does_hang_on(db, key, :within, other)
  }

  prove db.readings.entries().map(row => row.0).all_distinct(it => it)
  prove keys_of(db, key.1).all_distinct(it => it)
  prove keys.all_distinct(it => it)
}
