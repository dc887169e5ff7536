// Copying in a dam's old logbook, so that it has bands from the start, and taking one back. The
// page reads the file, since it knows which time zone the dates are in.
import calls { Seen }
import server/backend { Staff, Tx }
import ../share/logbook_limits { most_readings }
import ./access
import ./repeats
import ./reporting
import ./reporting { Sheet }
import ./rules
import ./state { Logbook, ReadingKey, State }

pub data Row { number: Int, sheet: Sheet }

// A logbook, by the rounds that it has left.
pub data Summary {
  key id: Text,
  copied_at: Moment,
  round_count: Int,
  first_at: Moment,
  last_at: Moment,

  // What taking it back would delete.
  rounds_to_go: Int,
  readings_to_go: Int,
}

// Each row becomes a round in the engineer's name, which waits for review as any other does. If one
// is refused, none is saved.
export mutation copy_in(_staff: Staff, edit db: State, edit tx: Tx, rows: List<Row>) {
  // `State.rules` says that it lists no other round.
  claim if succeeds {
    any id: Text {
      (old db).logbooks.row(id) is none
        and db.logbooks.row(id) is some(logbook)
        and lists_new_rounds(old db, db, logbook.round_ids)
    }
  }

  if rows.sum(row => row.sheet.entries.size) > most_readings {
    fail calls.invalid("Copy in up to {most_readings} readings at a time.")
  }

  var round_ids = List<Text>()
  for row in rows {
    invariant repeats.are_none_added(old db, db) and rules.no_orphans_so_far(old db, db)
    invariant lists_new_rounds(old db, db, round_ids)
    invariant every listed in round_ids {
      (old db).rounds.row(listed) is none and db.rounds.row(listed) is not none
    }

    id = reporting.add_round(edit db, edit tx, row.sheet) catch refusal {
      fail calls.invalid("Row {row.number}: {refusal.message} Nothing was copied in.")
    }

    round_ids.push(id)
  }

  db.logbooks.insert(tx.new_id(), Logbook { engineer_id: tx.user_id, copied_at: tx.now, round_ids })
}

spec fn lists_new_rounds(before: State, after: State, round_ids: [Text]) -> Bool {
  every id: Text {
    if before.rounds.row(id) is none and after.rounds.row(id) is not none { round_ids.has(id) }
  }
}

// The caller's own logbooks that have rounds left. The newest come first.
export query list(staff: Staff, db: State) -> List<Summary> {
  db.logbooks.all()
    .reversed()
    .to_list()
    .filter(((_, logbook)) => access.is_own_logbook(staff.id, logbook))
    .filter_map(((id, logbook)) => summary_of(db, id, logbook))
}

// Deletes the logbook's rounds, apart from those that a verdict has locked, and returns how many
// went.
export mutation take_back(_staff: Staff, edit db: State, edit tx: Tx, seen: Seen<Summary>) -> Int {
  spec saved = (old db).logbooks.row(seen.value.id)
  spec added = saved?.round_ids else []

  claim if succeeds { saved?.engineer_id == tx.user_id }
  claim if succeeds {
    every id: Text { added.has(id) or is_untouched(old db, db, id) }
  }

  // Each of its rounds is gone, unless it's one that they couldn't have deleted by itself.
  claim if succeeds {
    every id in added {
      if (old db).rounds.row(id) is some(round)
          and round.author_id == tx.user_id
          and not round.is_locked {
        is_gone(db, id)
      } else {
        is_untouched(old db, db, id)
      }
    }
  }

  claim if succeeds {
    result == seen.value.rounds_to_go
      and result
        == added.count(id => (old db).rounds.row(id) is not none and db.rounds.row(id) is none)
  }

  logbook = access.logbook_to_take_back(db, tx.user_id, seen.value.id)
  current = summary_of(db, seen.value.id, logbook)
    else fail calls.not_found("That logbook has no rounds left.")
  seen.check_unchanged(current)

  going = deletable_rounds(db, logbook)
  for done, id in going {
    invariant every gone in going[..done] { is_gone(db, gone) }
    invariant every other: Text { going[..done].has(other) or is_untouched(old db, db, other) }

    reporting.remove_round(edit db, id)
  }

  going.size
}

spec fn is_untouched(before: State, after: State, round_id: Str) -> Bool {
  identical(after.rounds.row(round_id), before.rounds.row(round_id)) and every key: ReadingKey {
    key.0 != round_id or identical(after.readings.row(key), before.readings.row(key))
  }
}

spec fn is_gone(db: State, round_id: Str) -> Bool {
  db.rounds.row(round_id) is none
    and every key: ReadingKey { key.0 != round_id or db.readings.row(key) is none }
}

fn deletable_rounds(db: State, logbook: Logbook) -> List<Text> {
  logbook.round_ids.filter(id => {
    db.rounds.get(id) is some(round) and access.goes_with_logbook(round, logbook)
  })
}

// It's none if the logbook has no rounds left.
fn summary_of(db: State, id: Str, logbook: Logbook) -> Summary? {
  times = logbook.round_ids.filter_map(round_id => db.rounds.get(round_id)?.taken_at)
  going = deletable_rounds(db, logbook)
  Summary {
    id,
    copied_at: logbook.copied_at,
    round_count: times.size,
    first_at: try times.min(),
    last_at: try times.max(),
    rounds_to_go: going.size,
    readings_to_go: going.sum(round_id => db.readings.count_under(round_id)),
  }
}
