// Every round that has been reported.
import icons { Icon }
import locale
import extra/data_table
import extra/data_table { Query }
import ../../src/rounds { Summary }
import ./layout { Shell }
import ./wording { metres }

const columns = [
  data_table.column("taken_at", "Taken", sortable: false),
  data_table.column("author", "By", sortable: false),
  data_table.column("weather", "Weather", sortable: false, cell_class: "wide-only"),
  data_table.column("level", "Lake level", sortable: false),
  data_table.column("reading_count", "Readings", sortable: false),
  data_table.column("outside_count", "Outside their band", sortable: false),
  data_table.column("waiting_count", "Waiting for review", sortable: false),
]

view RoundsScreen(edit page: Int = 1, edit page_size: Int = 25) at "/rounds" in Shell {
  live query = Query { page: @page, page_size: @page_size }
  live found = await Server.rounds.list(Query { page: @page, page_size: @page_size })
  live table = data_table.table(
    @found.rows,
    round => round.id,
    columns,
    @query,
    server_total: @found.total,
    is_loading: @found.query != @query,
    on.query: (@page, @page_size) = (value.page, value.page_size),
  )

  <title>"Rounds"</title>
  <header>
    <h1>"Rounds"</h1>
    <a class="button" href="/readings.csv" download="">
      <Icon name={icons.download}/>"Download every reading"
    </a>
  </header>
  <data_table.Table table={@table} label="Rounds" empty="Nobody has reported a round yet.">
    view cell(round, field) { <RoundCell round={round} field={field}/> }
  </data_table.Table>
  <data_table.Footer table={@table}/>
}

view RoundCell(round: Summary, field: Str) {
  match field {
    "taken_at" => <a class="row-link" href="/rounds/{round.id}">
      {locale.date_time(round.taken_at)}
    </a>
    "author" => "{round.author}"
    "weather" => "{round.weather?.label else ""}"
    "level" => "{metres(round.level)}"
    "reading_count" => "{round.reading_count}"
    "outside_count" => <Count count={round.outside_count} class="badge danger"/>
    else => <Count count={round.waiting_count} class="badge"/>
  }
}

// Only a count that isn't zero stands out.
view Count(count: Int, ...span) {
  if count == 0 { <span class="muted">"0"</span> } else { <span ...>"{count}"</span> }
}
