// The logbooks that this engineer has copied in.
import locale
import ../../src/logbook { Summary }

// Setup can't await this list, since it's refused to an attendant.
pub view LogbookList() {
  live logbooks = Server.logbook.list()

  if @logbooks is some(listed) {
    if listed.is_empty() { <p class="empty">"You have no logbook to take back."</p> }
    <ul class="list logbooks" aria-label="Logbooks">
      for summary in listed { <LogbookRow summary={summary}/> }
    </ul>
  }
}

view LogbookRow(summary: Summary) {
  <li>
    <div>
      <strong>{contents(summary)}</strong>
      <small>"Copied in on {locale.date_time(summary.copied_at)}"</small>
    </div>
  </li>
}

fn contents(summary: Summary) -> Text {
  (first, last) = (locale.moment_date(summary.first_at), locale.moment_date(summary.last_at))
  "{rounds(summary.round_count)}, from {first} to {last}"
}

fn rounds(count: Int) -> Text { count.with_noun("round", "rounds") }
