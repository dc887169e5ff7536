// Setting and withdrawing a drain's baselines, and the record of that.
import calls { Seen }
import time { Date }
import tzdata
import server/backend { Now, Staff, Tx, User }
import ../share/baseline { Baseline }
import ../share/naming
import ./account
import ./alarms
import ./drains
import ./history
import ./state { BaselineChange, State }

pub data Signature { engineer: Text, at: Moment }
pub type Fate = in_force | replaced(Signature) | withdrawn(Signature)
pub data Entry { baseline: Baseline, reason: Text, set_by: Signature, fate: Fate }

// The record only grows, so its length tells whether anything has changed.
pub data Revision { drain_id: Text, change_count: Int }

// There's an entry for every baseline that was ever set, and the newest comes first.
pub data Record { revision: Revision, entries: List<Entry> }

export query record(_user: User, db: State, drain_id: Text) -> Record {
  revision = revision_of(db, drain_id)
  changes = db.baseline_changes(drain_id)
  var entries = List<Entry>()
  for i, change in reverse changes {
    :set(baseline, reason) = change.action else continue
    fate = match changes[i + 1..].first_where(it => it.first_day() == baseline.first_day) {
      none => Fate.in_force
      some(next) if next.action is :set(_, _) => :replaced(signature_on(db, next))
      some(next) => :withdrawn(signature_on(db, next))
    }

    entries.push(Entry { baseline, reason, set_by: signature_on(db, change), fate })
  }

  Record { revision, entries }
}

fn signature_on(db: State, change: BaselineChange) -> Signature {
  Signature { engineer: account.name_of(db, change.engineer_id), at: change.made_at }
}

fn revision_of(db: State, drain_id: Str) -> Revision {
  Revision {
    drain_id: drains.find(db, drain_id).id,
    change_count: db.baseline_changes(drain_id).size,
  }
}

pub data Choice { first_day: Date, last_day: Date?, reason: Text }

// A zone is the engineer's, as in "Europe/Oslo". A baseline is withdrawn by its first day.
pub type Request = set(choice: Choice, zone: Text) | withdraw(Date)

// How many readings this would leave no longer outside their band. The page asks if there are any.
export query alarms_cleared(
  staff: Staff,
  db: State,
  now: Now,
  drain_id: Text,
  request: Request,
) -> Int {
  changes = changes_after(db, drain_id, request, staff.id, now)
  alarms.cleared_by(history.of(db, drain_id), state.in_force_after(changes))
}

// `told` is how many alarms the engineer was told that this would clear.
export mutation change(
  _staff: Staff,
  edit db: State,
  edit tx: Tx,
  seen: Seen<Revision>,
  request: Request,
  told: Int,
) {
  spec id = seen.value.drain_id

  claim if succeeds {
    seen.value.change_count == (old db).baseline_changes(id).size
  }

  claim if succeeds {
    told == alarms.cleared_count(old db, id, db.baselines_in_force(id))
  }

  claim if succeeds {
    has_carried_out(request, (old db).baseline_changes(id), db.baseline_changes(id))
  }

  claim every other: Text {
    other == id or db.baselines.row(other) == (old db).baselines.row(other)
  }

  drain_id = copy seen.value.drain_id
  seen.check_unchanged(revision_of(db, drain_id))
  if request is :withdraw(day)
      and not db.baselines_in_force(drain_id).any(it => it.first_day == day) {
    fail calls.not_found("No baseline that's in force has that first day.")
  }

  changes = changes_after(db, drain_id, request, tx.user_id, tx.now)
  cleared = alarms.cleared_by(history.of(db, drain_id), state.in_force_after(changes))
  Seen.of(told).check_unchanged(
    cleared,
    message: "This drain's readings have changed since that was checked. Try again.",
  )
  db.baselines.put(drain_id, changes)
}

// The record has one more change, which has the days and the reason that were asked for.
spec fn has_carried_out(
  request: Request,
  before: [BaselineChange],
  after: [BaselineChange],
) -> Bool {
  action = after.last()?.action else return false
  after.size == before.size + 1 and match request {
    :set(choice, _) => action is :set(saved, reason)
      and choice == Choice { first_day: saved.first_day, last_day: saved.last_day, reason }
    :withdraw(first_day) => action == :withdraw(first_day)
  }
}

// The drain's record as this request would leave it.
fn changes_after(
  db: State,
  drain_id: Str,
  request: Request,
  engineer_id: Str,
  now: Moment,
) -> List<BaselineChange> {
  action = match request {
    :set(choice, zone) => {
      chosen = baseline_for(choice, zone, now)
      state.BaselineAction.set(
        baseline.replacing(db.baselines_in_force(drain_id), chosen),
        choice.reason,
      )
    }
    :withdraw(first_day) => :withdraw(first_day)
  }

  db.baseline_changes(drain_id) + [BaselineChange { action, engineer_id, made_at: now }]
}

// The rule in `last_day_keeps_alarms` is about one baseline. This is why it holds for a drain that
// has several: every reading stays under the one that it was under, or under its replacement.
pub proof fn last_day_moves_no_reading(
  before: [BaselineChange],
  after: [BaselineChange],
  open: Baseline,
  chosen: Baseline,
  taken_at: Moment,
) {
  spec in_force = state.in_force_after(before)
  spec closed = baseline.replacing(in_force, chosen)
  spec was_under = baseline.governing(in_force, taken_at)

  require in_force.has(open) and open.last_day is none
  require chosen.first_day == open.first_day and chosen.last_day is not none
  require after.size == before.size + 1 and after[..before.size] == before
  require after[before.size].action is :set(saved, _) and saved == closed

  claim closed == baseline.replacing([open], chosen)
  claim baseline.governing(state.in_force_after(after), taken_at)
    == if was_under == open { some(closed) } else { was_under }
}

fn baseline_for(choice: Choice, zone_name: Str, now: Moment) -> Baseline {
  Choice { first_day, last_day, reason } = choice
  clock = tzdata.load(zone_name)
    else fail calls.invalid("Your device's time zone isn't one that this server knows.")
  starts_at = clock.start_of_day(first_day)
  if starts_at > now {
    fail calls.invalid("The first day can't be in the future.", field: "first_day")
  }

  if last_day is some(last) and last < first_day {
    fail calls.invalid("The last day can't be before the first.", field: "last_day")
  }

  if naming.key_of(reason).is_empty() { fail calls.invalid("Give a reason.", field: "reason") }

  // The calendar's very last day has no next one, and no reading is ever past it.
  ends_at = last_day?.plus_days(1).map(next => clock.start_of_day(next))
  Baseline { first_day, last_day, starts_at, ends_at }
}
