// Copying in a dam's old logbook, so that it has bands from the start, and taking one back. The
// page reads the file, since it knows which time zone the dates are in.
import calls { Seen }
import server/backend { Staff, Tx, User }
import ../share/logbook_limits { most_readings }
import ./access
import ./repeats
import ./reporting
import ./reporting { Sheet }
import ./rules
import ./state { Logbook, State }

pub data Row { number: Int, sheet: Sheet }

// A logbook, by the rounds that it has left.
pub data Summary {
  key id: Text,
  copied_at: Moment,
  round_count: Int,
  first_at: Moment,
  last_at: Moment,

  // What taking it back would delete.
  rounds_to_go: Int,
  readings_to_go: Int,
}

// Each row becomes a round in the engineer's name, which waits for review as any other does. If one
// is refused, none is saved.
export mutation copy_in(_staff: Staff, edit db: State, edit tx: Tx, rows: List<Row>) {
  if rows.sum(row => row.sheet.entries.size) > most_readings {
    fail calls.invalid("Copy in up to {most_readings} readings at a time.")
  }

  var round_ids = List<Text>()
  for row in rows {
    invariant repeats.are_none_added(old db, db) and rules.add_no_orphans(old db, db)

    id = reporting.add_round(edit db, edit tx, row.sheet) catch refusal {
      fail calls.invalid("Row {row.number}: {refusal.message} Nothing was copied in.")
    }

    round_ids.push(id)
  }

  db.logbooks.insert(tx.new_id(), Logbook { engineer_id: tx.user_id, copied_at: tx.now, round_ids })
}

// The caller's own logbooks that have rounds left. The newest come first.
export query list(staff: Staff, db: State) -> List<Summary> {
  user = User.of_staff(staff)
  db.logbooks.all()
    .reversed()
    .to_list()
    .filter(((_, logbook)) => access.is_own_logbook(user, logbook))
    .filter_map(((id, logbook)) => summary_of(db, user, id, logbook))
}

// Deletes the logbook's rounds, apart from those that a verdict has locked, and returns how many
// went.
export mutation take_back(staff: Staff, edit db: State, seen: Seen<Summary>) -> Int {
  user = User.of_staff(staff)
  logbook = access.logbook_to_take_back(db, user, seen.value.id)
  current = summary_of(db, user, seen.value.id, logbook)
    else fail calls.not_found("That logbook has no rounds left.")
  seen.check_unchanged(current)

  going = deletable_rounds(db, user, logbook)
  for id in going { reporting.remove_round(edit db, id) }
  going.size
}

fn deletable_rounds(db: State, user: User, logbook: Logbook) -> List<Text> {
  logbook.round_ids.filter(id => {
    db.rounds.get(id) is some(round) and access.round_refusal(user, round, :delete) is none
  })
}

// It's none if the logbook has no rounds left.
fn summary_of(db: State, user: User, id: Str, logbook: Logbook) -> Summary? {
  times = logbook.round_ids.filter_map(round_id => db.rounds.get(round_id)?.taken_at)
  going = deletable_rounds(db, user, logbook)
  Summary {
    id,
    copied_at: logbook.copied_at,
    round_count: times.size,
    first_at: try times.min(),
    last_at: try times.max(),
    rounds_to_go: going.size,
    readings_to_go: going.sum(round_id => db.readings.count_under(round_id)),
  }
}
