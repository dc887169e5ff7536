// Which alarms a change of baselines clears, as NOTES.md has it.
part of alarms

pub spec fn cleared_count(db: State, drain_id: Str, in_force: [Baseline]) -> Int {
  keys_of(db, drain_id).filter(key => is_cleared(db, key, in_force)).size
}

spec fn is_cleared(db: State, key: ReadingKey, in_force: [Baseline]) -> Bool {
  not is_faulty(db, key)
    and is_outside_under(db, key, db.baselines_in_force(key.1))
    and not is_outside_under(db, key, in_force)
}

spec fn is_outside_under(db: State, key: ReadingKey, in_force: [Baseline]) -> Bool {
  (reading, history) = (sample_at(db, key), samples_of(db, key.1))
  comparing.is_outside_under(
    reading,
    baseline.governing(in_force, reading.taken_at),
    history,
    db.tolerance,
  )
}
