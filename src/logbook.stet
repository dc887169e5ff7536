// Copying in a dam's old logbook, so that it has bands from the start. The page reads the file,
// since it knows which time zone the dates are in.
import calls
import server/backend { Staff, Tx }
import ../share/logbook_limits { most_readings }
import ./repeats
import ./reporting
import ./reporting { Sheet }
import ./rules
import ./state { State }

pub data Row { number: Int, sheet: Sheet }

// Each row becomes a round in the engineer's name, which waits for review as any other does. If one
// is refused, none is saved.
export mutation copy_in(_staff: Staff, edit db: State, edit tx: Tx, rows: List<Row>) {
  if rows.sum(row => row.sheet.entries.size) > most_readings {
    fail calls.invalid("Copy in up to {most_readings} readings at a time.")
  }

  for row in rows {
    invariant repeats.are_none_added(old db, db) and rules.add_no_orphans(old db, db)

    _ = reporting.add_round(edit db, edit tx, row.sheet) catch refusal {
      fail calls.invalid("Row {row.number}: {refusal.message} Nothing was copied in.")
    }
  }
}
