// The longer tests that `State.rules` and `State.invariants` make. Each compares the State before a
// change with the State after it. In their closures, a row is none if it didn't or doesn't exist.
import ../share/naming
import ./repeats
import ./state { Minute, Reading, ReadingKey, Review, Round, State, minute_of }

pub fn are_changed_by_author(before: State, after: State, user_id: Str) -> Bool {
  own_rounds = after.rounds.all_changes(before.rounds, (_, old_round, new_round) => {
    is_only_locked = old_round is some(round) and new_round == Round { ..round, is_locked: true }
    is_only_locked
      or ((old_round is none or old_round?.author_id == user_id)
        and (new_round is none or new_round?.author_id == user_id))
  })

  own_readings = after.readings.all_changes(before.readings, (key, old_reading, new_reading) => {
    old_reading?.measurement == new_reading?.measurement
      or before.rounds.get(key.0)?.author_id == user_id
      or after.rounds.get(key.0)?.author_id == user_id
  })

  own_rounds and own_readings
}

// A round and a verdict show who gave them only by name.
pub fn add_no_namesakes(before: State, after: State) -> Bool {
  after.names.all_changes(before.names, (user_id, old_name, new_name) => {
    name = new_name else return true
    old_name == name or not is_name_taken(after, user_id, name)
  })
}

pub fn is_name_taken(db: State, user_id: Str, name: Str) -> Bool {
  claim result == any other_id: Text {
    other_id != user_id
      and db.names.row(other_id) is some(theirs)
      and naming.key_of(theirs) == naming.key_of(name)
  }

  db.names.all().keys().any(other_id => {
    other_id != user_id
      and db.names.get(other_id) is some(theirs)
      and naming.key_of(theirs) == naming.key_of(name)
  })
}

pub fn reviews_of(reading: Reading?) -> List<Review> { reading?.reviews else [] }

pub fn are_verdicts_on_record(before: State, after: State, user_id: Str, now: Moment) -> Bool {
  after.readings.all_changes(before.readings, (_, old_reading, new_reading) => {
    (earlier, current) = (reviews_of(old_reading), reviews_of(new_reading))
    earlier.size <= current.size
      and current[..earlier.size] == earlier
      and current[earlier.size..].all(
        review => review.engineer_id == user_id and review.given_at == now
      )
  })
}

pub fn are_baselines_on_record(before: State, after: State, user_id: Str, now: Moment) -> Bool {
  after.baselines.all_changes(before.baselines, (_, old_changes, new_changes) => {
    (earlier, current) = (old_changes else [], new_changes else [])
    earlier.size <= current.size
      and current[..earlier.size] == earlier
      and current[earlier.size..].all(it => it.engineer_id == user_id and it.made_at == now)
  })
}

pub fn do_logbooks_list_own_rounds(before: State, after: State, user_id: Str, now: Moment) -> Bool {
  after.logbooks.all_changes(before.logbooks, (_, _, new_logbook) => {
    logbook = new_logbook else return true
    logbook.engineer_id == user_id
      and logbook.copied_at == now
      and logbook.round_ids.all(id => not before.rounds.has(id) and after.rounds.has(id))
  })
}

// A reading's time and lake level are in its round, so that has to be locked along with it.
pub fn do_reviewed_readings_stay(before: State, after: State) -> Bool {
  same_measurements = after.readings.all_changes(before.readings, (_, old_reading, new_reading) => {
    reviews_of(old_reading).is_empty() or new_reading?.measurement == old_reading?.measurement
  })

  rounds_get_locked = after.readings.all_changes(before.readings, (key, _, reading) => {
    reviews_of(reading).is_empty() or after.rounds.get(key.0)?.is_locked == true
  })

  same_rounds = after.rounds.all_old_rows(before.rounds, round => not round.is_locked)
  same_measurements and rounds_get_locked and same_rounds
}

// A reading comes to stand at a time by being reported, by a new verdict, or by its round's moving.
pub fn add_no_repeats(before: State, after: State) -> Bool {
  claim if repeats.are_none_added(before, after) { result }

  after.readings.all_changes(before.readings, (key, _, _) => not is_new_repeat(before, after, key))
    and after.rounds.all_changes(before.rounds, (id, _, _) => not has_new_repeat(before, after, id))
}

fn has_new_repeat(before: State, after: State, round_id: Str) -> Bool {
  claim result == any drain_id: Text { repeats.is_added(before, after, (round_id, drain_id)) }

  after.readings.all().under(round_id).keys().any(key => is_new_repeat(before, after, key))
}

fn is_new_repeat(before: State, after: State, key: ReadingKey) -> Bool {
  claim result == repeats.is_added(before, after, key)

  minute = standing_time(after, key) else return false
  standing_time(before, key) != minute and repeats.is_time_taken(after, key, minute)
}

fn standing_time(db: State, key: ReadingKey) -> Minute? {
  if (try db.readings.get(key)).verdict() == :faulty { return none }
  minute_of(try db.rounds.get(key.0)?.taken_at)
}

// A reading that was already there can only lose its round or its drain by that one's removal.
pub fn have_no_orphans(before: State, after: State) -> Bool {
  State { drains, rounds, readings, .. } = after
  readings.all_changes(before.readings, (key, old_reading, _) => {
    old_reading is not none or (rounds.has(key.0) and drains.has(key.1))
  })
    and rounds.all_changes(before.rounds, (id, _, _) => {
      rounds.has(id) or readings.count_under(id) == 0
    })
    and drains.all_changes(before.drains, (id, _, _) => {
      drains.has(id) or readings.count_by(it => it.drain, id) == 0
    })
}

// This isn't a rule, but an invariant. A loop that removes no round and no drain keeps it true, so
// that `have_no_orphans` can be proved.
pub spec fn no_orphans_so_far(before: State, after: State) -> Bool {
  identical(after.drains, before.drains)
    and (every id: Text {
      before.rounds.row(id) is none or after.rounds.row(id) is not none
    })
    and every key: ReadingKey {
      if before.readings.row(key) is none and after.readings.row(key) is not none {
        after.rounds.row(key.0) is not none and after.drains.row(key.1) is not none
      }
    }
}
