// One drain: its plots, its readings, and the one of them that's chosen.
import extra/data_table
import ../../share/comparing { Tolerance }
import ../../src/account
import ../../src/baselines
import ../../src/drain_record
import ../../src/history { Assessed }
import ./baseline_section { BaselineSection }
import ./layout { Shell }
import ./level_plot { LevelPlot }
import ./reading_panel { ReadingPanel }
import ./reading_table {
  ReadingCell, comparison_columns, row_for, row_id, taken_column, verdict_column, when_columns,
}
import ./time_plots { TimePlots }
import ./verdicts { VerdictForm }

const columns = when_columns + comparison_columns + [verdict_column]

// `round` is the id of the chosen reading's round. With none, the latest reading is chosen.
view DrainScreen(id: Text, edit round: Text = "") at "/drains/{id}" in Shell {
  live me = await Server.account.me()
  live record = await Server.drain_record.one(id)
  live baseline_record = await Server.baselines.record(id)
  live details = @record.drain.details
  live tolerance = Tolerance { reach: @record.reach, margin: @record.margin }
  live table = data_table.table(
    @record.readings.map(row_for),
    row_id,
    columns,
    default_sort: "-{taken_column.field}",
  )

  <title>{@details.name}</title>
  <header>
    <hgroup>
      <h1>{@details.name}</h1>
      if not @details.location.is_blank() { <p>{@details.location}</p> }
    </hgroup>
    if @details.is_retired { <span class="badge">"Retired"</span> }
  </header>
  if choose(@record.readings, @round) is some(chosen) {
    <div class="drain-layout">
      <div class="stack">
        <LevelPlot
          readings={@record.readings}
          chosen={chosen}
          tolerance={@tolerance}
          on.choose={@round = value}
        />
      </div>
      <ReadingPanel
        reading={chosen}
        readings={@record.readings}
        tolerance={@tolerance}
        on.choose={@round = value}
      >
        // The form starts over only when they choose another reading. If a newer one takes the
        // latest's place, that counts as a change, and stops their next verdict. One that they
        // set aside stays chosen, or else the one before would take its place under their buttons.
        if @me.is_engineer {
          <VerdictForm key={@round} reading={chosen} on.set_aside={@round = value}/>
        }
      </ReadingPanel>
    </div>
    <section>
      <h2>"Over time"</h2>
      <TimePlots
        readings={@record.readings}
        chosen={chosen}
        baselines={@record.baselines}
        on.choose={@round = value}
      />
    </section>
  } else if not @round.is_empty() {
    <p class="alert">"That reading has been deleted."</p>
  }
  <BaselineSection record={@baseline_record} is_engineer={@me.is_engineer}/>
  <section>
    <h2>"Readings"</h2>
    <data_table.Table table={@table} label="Readings" empty="Nobody has measured this drain yet.">
      view cell(row, field) {
        <ReadingCell reading={row.reading} field={field} link_field={taken_column.field}/>
      }
    </data_table.Table>
    <data_table.Footer table={@table}/>
  </section>
}

fn choose(readings: [Assessed], round_id: Str) -> Assessed? {
  if not round_id.is_empty() {
    return readings.first_where(it => it.facts.round_id == round_id)
  }

  readings.last_where(it => it.verdict != :faulty) else readings.last()
}
