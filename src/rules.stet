// The longer tests that `State.rules` and `State.invariants` make. Each compares the State before a
// change with the State after it. In their closures, a row is none if it didn't or doesn't exist.
import ./state { State }

// How far ahead of the server's clock a phone's may be.
pub const fast_clock = 10m

pub fn are_changed_by_author(before: State, after: State, user_id: Str) -> Bool {
  own_rounds = after.rounds.all_changes(before.rounds, (_, old_round, new_round) => {
    (old_round is none or old_round?.author_id == user_id)
      and (new_round is none or new_round?.author_id == user_id)
  })

  own_readings = after.readings.all_changes(before.readings, (key, old_reading, new_reading) => {
    old_reading?.measurement == new_reading?.measurement
      or before.rounds.get(key.0)?.author_id == user_id
      or after.rounds.get(key.0)?.author_id == user_id
  })

  own_rounds and own_readings
}

pub fn have_no_orphans(before: State, after: State) -> Bool {
  State { drains, rounds, readings, .. } = after
  readings.all_changes(before.readings, (key, _, reading) => {
    reading is none or (rounds.has(key.0) and drains.has(key.1))
  })
    and rounds.all_changes(before.rounds, (id, _, _) => {
      rounds.has(id) or readings.count_under(id) == 0
    })
    and drains.all_changes(before.drains, (id, _, _) => {
      drains.has(id) or readings.count_by(it => it.drain, id) == 0
    })
}
