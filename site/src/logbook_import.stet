// Choosing a logbook's file, seeing what's in it, and copying that in.
import locale
import router
import uploads
import widgets/toasts
import ../../share/naming
import ../../src/drains { Details, Drain }
import ../../src/logbook
import ../../src/reporting { Entry, Sheet }
import ./logbook_file
import ./logbook_file { Cells }
import ./round_notes { logbook_note }
import ./wording { metres }

const largest_file = 2_000_000

pub view LogbookImport(all_drains: [Drain]) {
  var cells: Cells? = none
  var problem = ""

  action open(file: File) {
    restart if running

    (@cells, @problem) = (none, "")
    text = if Files.size(file) <= largest_file { await Files.read_text(file) } else { none }
    if text is some(contents) {
      @cells = logbook_file.split(contents) catch refusal {
        @problem = refusal.reason
        return
      }
    } else {
      @problem = "That isn't a CSV file of up to 2 MB. Save it from your spreadsheet as CSV UTF-8."
    }
  }

  <p class="muted">
    "Past readings give you bands from the first day. Save them as a CSV file, with a row for each round and a column of flows in L/min for each drain."
  </p>
  <pre>
    "Date,Lake level,Left toe,Gallery\n2026-03-09,204.31,15.20,4.75\n2026-03-16 08:30,204.62,15.85,"
  </pre>
  <uploads.DropZone class="empty" on.files={if value.first() is some(file) { open(file) }}>
    <p>"Drop the file here, or"</p>
    <uploads.FileButton
      accept=".csv,text/csv"
      multiple={false}
      on.files={for file in value { open(file) }}
    >
      "Choose a file"
    </uploads.FileButton>
  </uploads.DropZone>
  if not @problem.is_empty() { <p class="alert danger" role="alert">{@problem}</p> }
  if @cells is some(chosen) { <Preview cells={chosen} all_drains={all_drains}/> }
}

view Preview(cells: Cells, all_drains: [Drain]) {
  live drain_ids = cells.drain_names.map(name => id_of(name, all_drains))
  live outcome = if id_of(cells.level_heading, all_drains) is none {
    read(cells, @drain_ids)
  } else {
    :unreadable("The second column needs the lake level, but {cells.level_heading} is a drain.")
  }

  <div class="card stack preview">
    <ul class="list">
      for i, name in cells.drain_names if not name.is_blank() key i {
        <ColumnRow name={name} is_drain={@drain_ids[i] is not none}/>
      }
    </ul>
    match @outcome {
      :unreadable(reason) => <p class="alert danger" role="alert">{reason}</p>
      :rows(rows) => if rows.is_empty() {
        <p>"There are no readings for any of the dam's drains."</p>
      } else {
        <LevelRange heading={cells.level_heading} rows={rows}/>
        <CopyButton rows={rows}/>
      }
    }
  </div>
}

view ColumnRow(name: Text, is_drain: Bool) {
  <li>
    <div>
      {name} if not is_drain {
        <small>"No drain has this name, so it will be left out."</small>
      }
    </div>
    if is_drain {
      <span class="status success">"Matches a drain"</span>
    } else if drains.Name.of(name) is some(valid) {
      <button
        class="small"
        aria-label="Add {name} as a drain"
        on.click={_ = await Server.drains.add(Details { name: valid })}
      >
        "Add as a drain"
      </button>
    }
  </li>
}

// The second column is the lake level whatever its heading, so a wrong one has to show here.
view LevelRange(heading: Str, rows: [logbook.Row]) {
  live levels = rows.map(row => row.sheet.level)

  if (@levels.min(), @levels.max()) is (some(lowest), some(highest)) {
    <p>
      "The lake level comes from “{heading}”, and runs from {metres(lowest)} to {metres(highest)}."
    </p>
  }
}

view CopyButton(rows: [logbook.Row]) {
  live count = rows.sum(row => row.sheet.entries.size).with_noun("reading", "readings")
  live times = rows.map(row => row.sheet.taken_at)

  if (@times.min(), @times.max()) is (some(first), some(last)) {
    <p class="summary">
      "{@count} in {rows.size.with_noun("round", "rounds")}, from {locale.moment_date(first)} to {locale.moment_date(last)}. They'll be in your name, and will wait for your review."
    </p>
  }
  <div>
    <button
      class="primary"
      on.click={
        await Server.logbook.copy_in(rows)
        toasts.show("Copied in {@count}. Now accept those that are normal.", kind: :success)
        router.push("/review")
      }
    >
      "Copy them in"
    </button>
  </div>
}

fn id_of(name: Str, all_drains: [Drain]) -> Text? {
  all_drains.first_where(it => naming.key_of(it.details.name) == naming.key_of(name))?.id
}

type Outcome = rows(List<logbook.Row>) | unreadable(Text)

// `drain_ids` has an item for each of the file's columns of flows, which is none if it isn't a
// drain's.
fn read(cells: Cells, drain_ids: [Text?]) -> Outcome {
  wanted = List.filled_by(drain_ids.size, i => i).filter(i => drain_ids[i] is not none)
  ids = drain_ids.filter_map(id => id)
  found = cells.read(wanted) catch refusal { return :unreadable(refusal.reason) }

  var rows = List<logbook.Row>()
  for row in found {
    taken_at = locale.moment_at(row.day, row.time)
      else return :unreadable("Row {row.number} has a time that didn't happen in your time zone.")

    var sheet = Sheet { taken_at, level: row.level, note: logbook_note, entries: [] }
    for i, flow in row.flows {
      if flow is not none { sheet.entries.push(Entry { drain_id: ids[i], flow }) }
    }

    rows.push(logbook.Row { number: row.number, sheet })
  }

  :rows(rows)
}
