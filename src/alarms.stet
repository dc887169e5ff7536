// An alarm is a reading that's outside its band, and isn't faulty. A change of baselines may clear
// some, so the engineer is told how many.
import ../share/baseline
import ../share/baseline { Baseline }
import ../share/comparing
import ./history {
  History, is_faulty, keys_of, reading_at, round_of, sample_at, sample_of, samples_of,
}
import ./state { ReadingKey, State }

part specs/alarms

// How many of the drain's alarms would go if these were the baselines in force.
pub fn cleared_by(past: History, in_force: [Baseline]) -> Int {
  claim result == cleared_count(past.db, past.drain_id, in_force)

  prove every key in past.keys { key.1 == past.drain_id }
  cleared = past.keys.filter(key => {
    reading_at(past.db, key).verdict() != :faulty
      and would_be_outside(past, key, past.baselines)
      and not would_be_outside(past, key, in_force)
  })

  prove cleared == past.keys.filter(key => is_cleared(past.db, key, in_force))
  proof permutation_filter(
    past.keys,
    keys_of(past.db, past.drain_id),
    key => is_cleared(past.db, key, in_force),
  )
  cleared.size
}

fn would_be_outside(past: History, key: ReadingKey, in_force: [Baseline]) -> Bool {
  proved require key.1 == past.drain_id
  claim result == is_outside_under(past.db, key, in_force)

  sample = sample_of(round_of(past.db, key), reading_at(past.db, key))
  prove sample == sample_at(past.db, key)
  past.compare_under(sample, in_force).comparison.standing.is_outside()
}
