// Reporting a round, and correcting or deleting one's own.
import calls { Edit, Seen }
import time
import server/backend { Tx, User }
import ../share/terms { Weather }
import ../share/units { Flow, Level }
import ./access
import ./drains
import ./repeats
import ./rules
import ./state { Measurement, Note, Reading, ReadingKey, Round, State, minute_of }

// One drain's line on a sheet. A drain that wasn't measured has no flow.
pub data Entry { key drain_id: Text, flow: Flow? = none, is_cloudy: Bool = false, note: Note = "" }

// A round as its author fills it in.
pub data Sheet {
  taken_at: Moment,
  level: Level,
  weather: Weather? = none,
  note: Note = "",
  entries: List<Entry>,
}

// How far ahead of the server's clock a phone's may be.
const fast_clock = 10m

// An earlier year than this is a slip of the finger.
const earliest_year = 1900

export query sheet(user: User, db: State, id: Text) -> Sheet {
  sheet_of(db, id, access.round_to_change(db, user, id, :correct))
}

export mutation report(edit db: State, edit tx: Tx, filled: Sheet) -> Text {
  claim if succeeds {
    is_saved(db, result, filled) and keeps_other_rounds(old db, db, result)
  }

  add_round(edit db, edit tx, filled)
}

// Saves a round in the caller's name, and returns its id.
pub fn add_round(edit db: State, edit tx: Tx, filled: Sheet) -> Text {
  claim if succeeds {
    is_saved(db, result, filled) and keeps_other_rounds(old db, db, result)
  }

  claim if succeeds {
    repeats.are_none_added(old db, db) and rules.no_orphans_so_far(old db, db)
  }

  id = tx.new_id()
  check(db, filled, tx.now)
  check_repeats(db, id, filled)
  db.rounds.insert(id, round_of(filled, tx.user_id))
  save_entries(edit db, id, filled.entries)
  id
}

export mutation correct(
  user: User,
  edit db: State,
  edit tx: Tx,
  id: Text,
  change: Edit<Sheet>,
) -> Sheet {
  claim if succeeds {
    any Edit<Sheet>.over(_, _, _) returned typed { is_saved(db, id, typed) }
  }

  claim if succeeds { keeps_other_rounds(old db, db, id) }

  saved = access.round_to_change(db, user, id, :correct)
  filled = change.over(sheet_of(db, id, saved))
  check(db, filled, tx.now)
  check_repeats(db, id, filled)
  corrected = Round { ..round_of(filled, saved.author_id), is_locked: saved.is_locked }
  if corrected != saved {
    if saved.is_locked {
      fail calls.forbidden(
        "An engineer has reviewed part of this round, so only its other readings can be changed."
      )
    }

    db.rounds.put(id, corrected)
  }

  save_entries(edit db, id, filled.entries)
  sheet_of(db, id, corrected)
}

export mutation delete(user: User, edit db: State, id: Text, seen: Seen<Sheet>) {
  claim if succeeds {
    db.rounds.row(id) is none and keeps_other_rounds(old db, db, id)
  }

  if not db.rounds.has(id) { return }
  seen.check_unchanged(sheet_of(db, id, access.round_to_change(db, user, id, :delete)))
  remove_round(edit db, id)
}

// Deletes a round and its readings. The caller has to check that the user may.
pub fn remove_round(edit db: State, id: Str) {
  claim if succeeds {
    db.rounds.row(id) is none and keeps_other_rounds(old db, db, id)
  }

  claim if succeeds {
    every key: ReadingKey {
      key.0 != id
        or (db.readings.row(key) is none and (old db).readings.row(key)?.verdict() is none)
    }
  }

  keys = db.readings.all().under(id).keys()
  for done, key in keys {
    invariant repeats.are_none_added(old db, db) and keeps_other_rounds(old db, db, id)
    invariant every gone in keys[..done] { db.readings.row(gone) is none }
    invariant every other: ReadingKey {
      (old db).readings.row(other) is not none or db.readings.row(other) is none
    }

    save_reading(edit db, key, none)
  }

  prove every other: ReadingKey { other.0 != id or db.readings.row(other) is none }
  prove db.readings.count_under(id) == 0
  db.rounds.remove(id)
}

// Whether the tables have what was filled in.
spec fn is_saved(db: State, id: Str, filled: Sheet) -> Bool {
  db.rounds.row(id) is some(round)
    and (round.taken_at, round.level, round.weather, round.note)
      == (filled.taken_at, filled.level, filled.weather, filled.note)
    and every entry in filled.entries { is_entry_saved(db, id, entry) }
}

// `State.rules` would let someone's change to one round lose another of their own.
spec fn keeps_other_rounds(before: State, after: State, id: Str) -> Bool {
  (every other: Text {
    other == id or identical(after.rounds.row(other), before.rounds.row(other))
  })
    and every key: ReadingKey {
      key.0 == id or identical(after.readings.row(key), before.readings.row(key))
    }
}

spec fn is_entry_saved(db: State, round_id: Str, entry: Entry) -> Bool {
  saved = db.readings.row((round_id, entry.drain_id))?.measurement else return entry.flow is none
  entry.flow == saved.flow and entry.is_cloudy == saved.is_cloudy and entry.note == saved.note
}

// It has a line for each drain that's in use, and for any retired one that the round measured.
pub fn sheet_of(db: State, id: Str, round: Round) -> Sheet {
  var entries = List<Entry>()
  for drain in drains.all(db) {
    if db.readings.get((id, drain.id)) is some(reading) {
      Measurement { flow, is_cloudy, note } = reading.measurement
      entries.push(Entry { drain_id: drain.id, flow, is_cloudy, note })
    } else if not drain.details.is_retired {
      entries.push(Entry { drain_id: drain.id })
    }
  }

  Round { taken_at, level, weather, note, .. } = round
  Sheet { taken_at, level, weather, note, entries }
}

fn round_of(filled: Sheet, author_id: Str) -> Round {
  Sheet { taken_at, level, weather, note, .. } = filled
  Round { author_id, taken_at, level, weather, note }
}

fn check(db: State, filled: Sheet, now: Moment) {
  claim if succeeds { filled.entries.all_distinct(entry => entry.drain_id) }
  claim if succeeds {
    every entry in filled.entries { db.drains.row(entry.drain_id) is not none }
  }

  if filled.taken_at > now + fast_clock {
    fail calls.invalid("That time hasn't come yet.", field: "taken_at")
  }

  if time.date(filled.taken_at).year < earliest_year {
    fail calls.invalid("Check the year.", field: "taken_at")
  }

  if filled.entries.all(entry => entry.flow is none) {
    fail calls.invalid("Enter the flow of at least one drain.")
  }

  var listed = Set<Text>()
  for position, entry in filled.entries {
    invariant filled.entries[..position].all_distinct(done => done.drain_id)
    invariant every done in filled.entries[..position] { listed.has(done.drain_id) }

    (name, field) = (drains.find(db, entry.drain_id).details.name, "entries[{position}].flow")
    if listed.has(entry.drain_id) { fail calls.invalid("{name} is listed twice.") }
    listed.add(entry.drain_id)

    if entry.flow is none and (entry.is_cloudy or not entry.note.is_blank()) {
      fail calls.invalid("Enter a flow for {name}, or use the round's note instead.", field: field)
    }
  }
}

// Whether the round has this reading once the sheet is saved. One that has no line is kept.
spec fn is_left(db: State, key: ReadingKey, entries: [Entry]) -> Bool {
  (any entry in entries { entry.drain_id == key.1 and entry.flow is not none })
    or (db.readings.row(key) is not none and every entry in entries { entry.drain_id != key.1 })
}

// No reading that the sheet leaves in the round may repeat another round's.
fn check_repeats(db: State, round_id: Str, filled: Sheet) {
  claim if succeeds {
    every key: ReadingKey {
      if key.0 == round_id and is_left(db, key, filled.entries) {
        may_stand(db, key, filled.taken_at)
      }
    }
  }

  for position, entry in filled.entries {
    invariant every done in filled.entries[..position] {
      done.flow is none or may_stand(db, (round_id, done.drain_id), filled.taken_at)
    }

    if entry.flow is none { continue }
    check_repeat(db, (round_id, entry.drain_id), filled.taken_at, "entries[{position}].flow")
  }

  // A reading that has no line is kept, so it moves to the round's new time too.
  unlisted = db.readings.all()
    .under(round_id)
    .keys()
    .filter(key => filled.entries.all(entry => entry.drain_id != key.1))
  for position, key in unlisted {
    invariant every done in unlisted[..position] { may_stand(db, done, filled.taken_at) }

    check_repeat(db, key, filled.taken_at, "taken_at")
  }
}

// A reading that stays where it is may be faulty, and have been reported again since.
spec fn may_stand(db: State, key: ReadingKey, taken_at: Moment) -> Bool {
  opaque

  (db.readings.row(key) is not none
      and db.rounds.row(key.0) is some(round)
      and minute_of(round.taken_at) == minute_of(taken_at))
    or not repeats.has_rival(db, key, minute_of(taken_at))
}

fn check_repeat(db: State, key: ReadingKey, taken_at: Moment, field: Str) {
  claim if succeeds { may_stand(db, key, taken_at) }

  minute = minute_of(taken_at)
  stays = db.readings.has(key)
    and db.rounds.get(key.0) is some(round)
    and minute_of(round.taken_at) == minute
  if not stays and repeats.is_time_taken(db, key, minute) {
    name = drains.find(db, key.1).details.name
    fail calls.invalid("{name} already has a reading from that time.", field: field)
  }
}

fn save_entries(edit db: State, round_id: Str, entries: [Entry]) {
  proved require entries.all_distinct(entry => entry.drain_id)
  claim if succeeds {
    every entry in entries { is_entry_saved(db, round_id, entry) }
  }

  claim if succeeds { keeps_the_rest(old db, db, round_id, entries) }

  for done, entry in entries {
    invariant every saved in entries[..done] { is_entry_saved(db, round_id, saved) }
    invariant keeps_the_rest(old db, db, round_id, entries[..done])

    Entry { drain_id, is_cloudy, note, .. } = entry
    measurement = entry.flow.map(flow => Measurement { flow, is_cloudy, note })
    save_reading(edit db, (round_id, drain_id), measurement)
  }
}

// Only this round's readings have changed, and none of those that have a verdict.
spec fn keeps_the_rest(before: State, after: State, round_id: Str, entries: [Entry]) -> Bool {
  identical(after.rounds, before.rounds)
    and every key: ReadingKey {
      if key.0 != round_id or before.readings.row(key)?.verdict() is not none {
        identical(after.readings.row(key), before.readings.row(key))
      }
    }
    and every key: ReadingKey {
      if key.0 == round_id and after.readings.row(key) is not none { is_left(before, key, entries) }
    }
}

// Adds or changes a reading, or removes it if there's no measurement.
fn save_reading(edit db: State, key: ReadingKey, measurement: Measurement?) {
  saved = db.readings.get(key)
  if saved?.measurement == measurement { return }
  if saved?.verdict() is not none {
    name = drains.find(db, key.1).details.name
    fail calls.forbidden("An engineer has reviewed the reading for {name}, so it can't be changed.")
  }

  match measurement {
    some(measured) => db.readings.put(key, Reading { measurement: measured })
    none => db.readings.remove(key)
  }
}
