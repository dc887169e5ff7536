part of history

// The index finds each of the drain's readings once, and no others.
proof fn lists_the_drain(db: State, drain_id: Str, keys: [ReadingKey]) {
  require keys.all_distinct(key => key)
  require every key in keys { key.1 == drain_id and db.readings.row(key) is not none }
  require every key: ReadingKey {
    if key.1 == drain_id and db.readings.row(key) is not none { keys.has(key) }
  }

  claim is_permutation(keys, keys_of(db, drain_id))

  prove every key in keys_of(db, drain_id) {
    key.1 == drain_id and db.readings.row(key) is not none
  }

  prove every key: ReadingKey {
    if key.1 == drain_id and db.readings.row(key) is not none { keys_of(db, drain_id).has(key) }
  }

  prove db.readings.entries().map(row => row.0).all_distinct(key => key)
  prove keys_of(db, drain_id).all_distinct(key => key)
}
