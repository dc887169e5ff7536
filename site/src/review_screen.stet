// The readings that are waiting for an engineer, who can accept many of them at once.
import calls
import calls { Seen }
import icons { Icon }
import extra/data_table
import extra/data_table { Column }
import widgets/toasts
import ../../src/history { Assessed }
import ../../src/readings { Facts }
import ../../src/review_queue
import ../../src/reviewing { Outlook }
import ./layout { Shell }
import ./reading_table {
  ReadingCell, comparison_columns, drain_column, note_column, row_for, row_id, standing_column,
  when_columns,
}
import ./routine { is_routine }
import ./verdicts { confirm_batch }

// Here a reading's note has its round's remarks under it.
const remarks_column = Column { ..note_column, also_shows: ["remarks"] }
const columns = [drain_column] + when_columns + comparison_columns + [remarks_column]

view ReviewScreen() at "/review" in Shell {
  live queue = await Server.review_queue.get()
  live table = data_table.table(
    @queue.readings.map(row_for),
    row_id,
    columns,
    default_sort: standing_column.field,
    is_paged: false,
    selectable: true,
  )

  // A selection holds its readings as they were when they were ticked, so it's dropped even if it's
  // refused because one has changed.
  fn accept_selected() {
    selected = @table.rows_when_selected().map(row => copy row.reading)
    told = await confirm_batch(selected) else return

    // allow(unchecked-edit): a refresh doesn't change what the selection holds.
    await accept(Seen.of(selected.map(it => copy it.facts)), told) catch refusal {
      if refusal.kind is not (:unreachable | :uncertain) { @table.clear_selection() }
      fail refusal
    }

    @table.clear_selection()
  }

  <title>"Review"</title>
  <header>
    <hgroup>
      <h1>"Review"</h1>
      <p>
        "Only the readings that you accept go into a band. A routine one is in its band, doesn't hang on one reading, ran clear and has no note on it or on its round. Open any to see it on its plot."
      </p>
    </hgroup>
    <AcceptRoutine readings={@queue.readings}/>
  </header>
  if @queue.total > @queue.readings.size {
    <p class="alert">
      "These are the oldest {@queue.readings.size.with_commas()} of the {@queue.total.with_commas()} that are waiting."
    </p>
  }
  if @queue.total == 0 {
    <p class="empty">"Nothing is waiting for review."</p>
  } else {
    <data_table.DataTable table={@table} label="Readings that are waiting" style.max-height="70vh">
      view cell(row, field) {
        <ReadingCell reading={row.reading} field={field}/>
        if field == remarks_column.field { <RoundRemarks remarks={row.remarks}/> }
      }
      view buttons() {
        <button disabled={@table.selected.is_empty()} on.click={await accept_selected()}>
          "Accept selected"
        </button>
      }
    </data_table.DataTable>
  }
}

// A verdict locks these too, and they may cast doubt on every reading in the round.
view RoundRemarks(remarks: Str) {
  if not remarks.is_empty() {
    <div><span class="muted">"On the round: "</span>{remarks}</div>
  }
}

view AcceptRoutine(readings: [Assessed]) {
  live routine = readings.filter(is_routine)
  live decision = calls.deciding_on(@routine.map(it => copy it.facts))

  // More may become routine during the wait, and those wouldn't have been checked.
  fn accept_routine() {
    (checked, seen) = (copy @routine, copy @decision.seen)
    told = await confirm_batch(checked) else return
    await accept(seen, told)
  }

  if not @routine.is_empty() {
    <button class="primary" on.click={await accept_routine()}>
      <Icon name={icons.check_check}/>
      "Accept {@routine.size.with_noun("routine reading", "routine readings")}"
    </button>
  }
}

fn accept(seen: Seen<List<Facts>>, told: List<Outlook>) {
  await Server.reviewing.decide(seen, :normal, "", told)
  count = seen.value.size.with_noun("reading", "readings")
  toasts.show("You've accepted {count} as normal.", kind: :success)
}
