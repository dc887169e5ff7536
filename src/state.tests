// These tests break each rule in `State.rules` on purpose. The mutations never do, so nothing else
// would notice if a rule were weakened or removed.

import ../share/baseline

const now = Moment.epoch() + 1000h
const sunday = Moment.epoch() - 24h

// Ann has reported two rounds, and Eve has accepted the reading in Sunday's.
fn sample_state() -> State {
  var sample = State {}
  sample.drains.insert("toe", Drain { name: "Toe", location: "" })
  sample.drains.insert("weir", Drain { name: "Weir", location: "" })
  sample.rounds.insert("monday", round_by("ann"))
  sample.readings.insert(("monday", "toe"), reading_of(4.00))
  sample.rounds.insert("sunday", round_by("ann", sunday))
  sample.readings.insert(("sunday", "toe"), reading_of(5.00))
  accept(edit sample, "sunday", "eve")
  sample
}

fn accept(edit db: State, round_id: Str, engineer_id: Str) {
  judge(edit db, round_id, engineer_id, :normal)
}

// Gives a verdict on a round's reading of the toe drain, with none of the mutation's checks.
fn judge(edit db: State, round_id: Str, engineer_id: Str, verdict: Verdict) {
  review = Review { verdict, note: "", engineer_id, given_at: now }
  _ = db.readings.update((round_id, "toe"), reading => reading.reviews.push(review))
  _ = db.rounds.update(round_id, round => round.is_locked = true)
}

fn round_by(author_id: Str, taken_at: Moment = Moment.epoch(), level: Level = 200.00) -> Round {
  Round { author_id, taken_at, level, weather: none, note: "" }
}

fn reading_of(flow: Flow) -> Reading { Reading { measurement: Measurement { flow } } }

// Returns whether the rules let this user make this edit. Eve is an engineer, and the rest aren't.
fn is_allowed(user_id: Str, make_edit: fn(edit State), before: State = sample_state()) -> Bool {
  role = if user_id == "eve" { Role.engineer } else { Role.attendant }
  var after = copy before, tx = saved_state.fake_tx(user_id, now, role.rank())
  make_edit(edit after)
  saved_state.run_rules(before, after, edit tx)
  tx.broken_rule is none
}

test "only an engineer can set someone else's name" {
  expect is_allowed(each("ann", "eve"), db => db.names.put("ann", "Ann"))
  expect not is_allowed("bo", db => db.names.put("ann", "Ann"))
}

test "nobody takes a name that someone else has, but one that's shared already can be given up" {
  var named = sample_state()
  for user_id in ["ann", "cy"] { named.names.put(user_id, "Ann") }
  expect not is_allowed(each("bo", "eve"), db => db.names.put("bo", " ann"), before: named)
  expect is_allowed("cy", db => db.names.put("cy", "Ann C"), before: named)
}

test "only an engineer sets up the dam" {
  (id, drain) = (each("toe", "new"), Drain { name: "Gallery", location: "" })
  expect is_allowed("eve", db => db.drains.put(id, drain))
  expect not is_allowed("ann", db => db.drains.put(id, drain))
  expect not is_allowed("ann", db => db.tolerance.margin = 100)
  expect not is_allowed("ann", db => db.dam_name = "Ann's dam")
}

test "a drain is never deleted, even if it has no readings" {
  expect not is_allowed("eve", db => db.drains.remove("weir"))
}

test "nobody reports a round in someone else's name, or takes one over" {
  expect is_allowed("bo", db => db.rounds.put("new", round_by("bo")))
  expect not is_allowed(each("bo", "eve"), db => db.rounds.put("new", round_by("ann")))
  expect not is_allowed(each("ann", "bo"), db => db.rounds.put("monday", round_by("bo")))
}

test "only its author corrects or deletes a round" {
  user = each("ann", "bo", "eve")
  expect (user == "ann") == is_allowed(user, db => match each(1, 2, 3, 4) {
    1 => db.rounds.put("monday", round_by("ann", level: 201.00))
    2 => db.readings.put(("monday", "toe"), reading_of(9.00))
    3 => db.readings.put(("monday", "weir"), reading_of(9.00))
    else => {
      db.readings.remove(("monday", "toe"))
      db.rounds.remove("monday")
    }
  })
}

test "no round is dated in the future" {
  expect is_allowed("ann", db => db.rounds.put("new", round_by("ann", now + 10m)))
  expect not is_allowed("ann", db => db.rounds.put("new", round_by("ann", now + 11m)))
}

test "a reading's round and drain exist" {
  expect not is_allowed("ann", db => db.rounds.remove("monday"))
  expect not is_allowed("eve", db => db.drains.remove("toe"))
  expect not is_allowed("ann", db => db.readings.put(("monday", "nowhere"), reading_of(1.00)))
}

test "only an engineer gives a verdict" {
  expect is_allowed("eve", db => accept(edit db, each("monday", "sunday"), "eve"))
  expect not is_allowed("ann", db => accept(edit db, "monday", each("ann", "eve")))
}

test "an attendant can't lock a round, which would stop its author from correcting it" {
  expect not is_allowed(each("ann", "bo"), db => {
    _ = db.rounds.update("monday", round => round.is_locked = true)
  })
}

test "a verdict is signed and dated, and is never erased" {
  expect not is_allowed("eve", db => {
    accept(edit db, "monday", "eve")
    _ = db.readings.update(("monday", "toe"), reading => reading.reviews[0].given_at = sunday)
  })

  expect not is_allowed("eve", db => accept(edit db, "monday", "another engineer"))
  expect not is_allowed("eve", db => db.readings.put(("sunday", "toe"), reading_of(5.00)))
  expect not is_allowed("eve", db => {
    _ = db.readings.update(("sunday", "toe"), reading => reading.reviews[0].verdict = :faulty)
  })
}

test "a reading that has a verdict is never edited, and nor are its time and its lake level" {
  expect not is_allowed(each("ann", "eve"), db => {
    _ = match each(1, 2, 3, 4) {
      1 => db.readings.update(("sunday", "toe"), reading => reading.measurement.flow = 9.00)
      2 => db.rounds.update("sunday", round => round.level = 201.00)
      3 => db.rounds.update("sunday", round => round.taken_at = now)
      else => db.rounds.update("sunday", round => round.is_locked = false)
    }
  })

  expect not is_allowed("ann", db => db.readings.remove(("sunday", "toe")))
  expect is_allowed("ann", db => db.readings.put(("sunday", "weir"), reading_of(1.00)))
}

test "a verdict can't leave its round unlocked" {
  expect not is_allowed("eve", db => {
    accept(edit db, "monday", "eve")
    db.rounds.put("monday", round_by("ann"))
  })
}

test "a drain has one reading for each time, apart from those that are faulty" {
  expect not is_allowed("ann", db => db.rounds.put("monday", round_by("ann", sunday)))
  expect not is_allowed("bo", db => report_for_sunday(edit db, "bo", "toe"))
  expect is_allowed("bo", db => report_for_sunday(edit db, "bo", "weir"))
  expect is_allowed("eve", db => {
    judge(edit db, "sunday", "eve", :faulty)
    report_for_sunday(edit db, "eve", "toe")
  })
}

// Times are shown to the minute. Sunday's is before 1970, where a division rounds the other way.
test "two readings are repeats just if their times read the same" (first: i16, second: i16) {
  (standing, added) = (sunday + 10ms * Int(first), sunday + 10ms * Int(second))
  var before = sample_state()
  _ = before.rounds.update("sunday", round => round.taken_at = standing)
  is_same = "{standing}".first_bytes(16) == "{added}".first_bytes(16)
  expect is_same
    != is_allowed("ann", db => db.rounds.put("monday", round_by("ann", added)), before: before)
}

test "a faulty reading can't come back beside the one that replaced it" {
  var replaced = sample_state()
  judge(edit replaced, "sunday", "eve", :faulty)
  report_for_sunday(edit replaced, "bo", "toe")
  verdict = each(Verdict.normal, :concern, :faulty)
  expect is_allowed("eve", db => judge(edit db, "sunday", "eve", verdict), before: replaced)
    == (verdict is :faulty)
}

test "a repeat that an earlier release saved can be set aside" {
  var repeated = sample_state()
  report_for_sunday(edit repeated, "bo", "toe")
  expect is_allowed(
    "eve",
    db => judge(edit db, each("sunday", "new"), "eve", :faulty),
    before: repeated,
  )
}

fn report_for_sunday(edit db: State, author_id: Str, drain_id: Str) {
  db.rounds.put("new", round_by(author_id, sunday))
  db.readings.put(("new", drain_id), reading_of(5.00))
}

// Adds to the record of the toe drain's baselines, with none of the mutation's checks.
fn set_baseline(edit db: State, engineer_id: Str, made_at: Moment = now) {
  change = BaselineChange { action: :set(baseline.for_days(1), "Sound"), engineer_id, made_at }
  db.baselines.put("toe", db.baseline_changes("toe") + [change])
}

test "only an engineer changes baselines" {
  expect is_allowed("eve", db => set_baseline(edit db, "eve"))
  expect not is_allowed("ann", db => set_baseline(edit db, each("ann", "eve")))
}

test "a change of baselines is signed and dated, and is never erased" {
  var held = sample_state()
  set_baseline(edit held, "eve")
  expect is_allowed("eve", db => set_baseline(edit db, "eve"), before: held)
  expect not is_allowed(
    "eve",
    db => match each(1, 2, 3, 4, 5) {
      1 => set_baseline(edit db, "another engineer")
      2 => set_baseline(edit db, "eve", made_at: sunday)
      3 => db.baselines.remove("toe")
      4 => db.baselines.put("toe", [])
      else => {
        _ = db.baselines.update("toe", it => it[0].action = :set(baseline.for_days(2), "Sound"))
      }
    },
    before: held,
  )
}

// Adds a round in Eve's name and a logbook, with none of the mutation's checks.
fn copy_in(edit db: State, listed_id: Str, engineer_id: Str = "eve", copied_at: Moment = now) {
  db.rounds.put("new", round_by("eve"))
  db.logbooks.put("old", Logbook { engineer_id, copied_at, round_ids: [Text(listed_id)] })
}

test "a logbook is signed and dated, and lists only rounds that it added" {
  expect is_allowed("eve", db => copy_in(edit db, "new"))
  expect not is_allowed("eve", db => copy_in(edit db, each("monday", "next week")))
  expect not is_allowed("eve", db => copy_in(edit db, "new", engineer_id: "another engineer"))
  expect not is_allowed("eve", db => copy_in(edit db, "new", copied_at: sunday))
}

test "a logbook's record never changes, though its rounds can be deleted" {
  var copied = sample_state()
  copy_in(edit copied, "new")
  expect is_allowed("eve", db => db.rounds.remove("new"), before: copied)
  expect not is_allowed("eve", db => db.logbooks.remove("old"), before: copied)
  emptied = Logbook { engineer_id: "eve", copied_at: now, round_ids: [] }
  expect not is_allowed("eve", db => db.logbooks.put("old", emptied), before: copied)
}
