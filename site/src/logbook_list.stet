// The logbooks that this engineer has copied in, and taking one back.
import calls { Seen }
import locale
import widgets/dialog
import widgets/toasts
import ../../src/logbook { Summary }

// Setup can't await this list, since it's refused to an attendant.
pub view LogbookList() {
  live logbooks = Server.logbook.list()

  if @logbooks is some(listed) {
    if listed.is_empty() { <p class="empty">"You have no logbook to take back."</p> }
    <ul class="list logbooks" aria-label="Logbooks">
      for summary in listed { <LogbookRow summary={summary}/> }
    </ul>
  }
}

view LogbookRow(summary: Summary) {
  <li>
    <div id="logbook-{summary.id}">
      <strong>{contents(summary)}</strong>
      <small>"Copied in on {locale.date_time(summary.copied_at)}"</small>
      if staying(summary) is some(remark) { <small>{remark}</small> }
    </div>
    <button
      class="ghost small"
      aria-describedby="logbook-{summary.id}"
      disabled={summary.rounds_to_go == 0}
      on.click={await take_back(summary)}
    >
      "Take back"
    </button>
  </li>
}

// The server refuses this if the logbook is no longer as the question said.
fn take_back(take summary: Summary) {
  readings = summary.readings_to_go.with_noun("reading", "readings")
  var detail = "{rounds(summary.rounds_to_go)} and {readings} will be gone for good."
  if staying(summary) is some(remark) {
    detail.add(
      "\n\n{remark} A corrected file can have the same times only once you've set aside the readings that stay as faulty."
    )
  }

  is_sure = await dialog.confirm(
    "Take back this logbook?",
    detail: detail,
    accept: "Take it back",
    is_destructive: true,
  )
  if not is_sure { return }

  // allow(unchecked-edit): the question was worded from this copy, which no refresh changes.
  gone = await Server.logbook.take_back(Seen.of(summary))
  toasts.show("Deleted {rounds(gone)}.", kind: :success)
}

fn staying(summary: Summary) -> Text? {
  count = summary.round_count - summary.rounds_to_go
  if count == 0 { return none }
  "{count.with_noun("round has", "rounds have")} a reviewed reading, and can't be deleted."
}

fn contents(summary: Summary) -> Text {
  (first, last) = (locale.moment_date(summary.first_at), locale.moment_date(summary.last_at))
  "{rounds(summary.round_count)}, from {first} to {last}"
}

fn rounds(count: Int) -> Text { count.with_noun("round", "rounds") }
