// One round, and how each of its readings compares.
import calls
import icons { Icon }
import locale
import router
import extra/data_table
import widgets/dialog
import ../../src/reporting
import ../../src/rounds { Round }
import ./layout { Shell }
import ./reading_table {
  ReadingCell, comparison_columns, drain_column, note_column, row_for, row_id, verdict_column,
}
import ./wording { metres }

const columns = [drain_column] + comparison_columns + [verdict_column, note_column]

view RoundScreen(id: Text) at "/rounds/{id}" in Shell {
  live round = await Server.rounds.one(id)
  live sheet = @round.sheet
  live table = data_table.table(@round.readings.map(row_for), row_id, columns, is_paged: false)

  <title>"Round of {locale.moment_date(@sheet.taken_at)}"</title>
  <header>
    <hgroup>
      <h1>"Round of {locale.date_time(@sheet.taken_at)}"</h1>
      <p>"Reported by {@round.author}"</p>
    </hgroup>
    if @round.may_delete { <DeleteButton round={@round}/> }
    if @round.may_correct {
      <a class="button" href="/rounds/{id}/correct"><Icon name={icons.pencil}/>"Correct"</a>
    }
  </header>
  <dl class="stats">
    <div><dt>"Lake level"</dt><dd>{metres(@sheet.level)}</dd></div>
    <div><dt>"Weather"</dt><dd>{@sheet.weather?.label else "Not noted"}</dd></div>
    <div><dt>"Drains measured"</dt><dd>"{@round.readings.size}"</dd></div>
  </dl>
  if not @sheet.note.is_blank() { <blockquote>{@sheet.note}</blockquote> }
  <data_table.Table table={@table} label="Readings">
    view cell(row, field) { <ReadingCell reading={row.reading} field={field}/> }
  </data_table.Table>
}

view DeleteButton(round: Round) {
  live decision = calls.deciding_on(round.sheet)

  <button
    class="ghost"
    on.click={
      detail = "Its {round.readings.size.with_noun("reading", "readings")} will be gone for good."
      if await dialog.confirm(
        "Delete this round?",
        detail: detail,
        accept: "Delete",
        is_destructive: true,
      ) {
        await Server.reporting.delete(round.id, @decision.seen)
        router.replace("/rounds")
      }
    }
  >
    <Icon name={icons.trash}/>
    "Delete round"
  </button>
}
