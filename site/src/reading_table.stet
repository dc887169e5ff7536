// The columns and cells that every table of readings shares.
import locale
import extra/data_table
import extra/data_table { Column, FilterOption }
import ../../share/comparing { Standing }
import ../../src/history { Assessed }
import ./wording { Flags, VerdictStatus, band_ends, figure, standing_label }

pub const drain_column =
  data_table.column("drain_name", "Drain", filter: true, width: 132, cell_class: "wrap")

pub const when_columns: List<Column> = [
  data_table.column("facts.taken_at", "Taken", width: 172),
  data_table.column("author", "By", width: 96, cell_class: "wide-only"),
  data_table.column("facts.level", "Lake (m)", width: 104),
]

pub const comparison_columns: List<Column> = [
  data_table.column("facts.flow", "Flow (L/min)", width: 128),
  data_table.column("band_ends", "Band", width: 130, numeric: true, has_data: false),
  data_table.column(
    "facts.standing",
    "Standing",
    options: Standing.all.map(it => FilterOption { value: it.name, label: standing_label(it) }),
    width: 210,
  ),
]

pub const verdict_column = data_table.column("verdict", "Verdict")
pub const note_column = data_table.column("facts.note", "Note", sortable: false, cell_class: "wrap")

pub fn reading_id(reading: Assessed) -> Text { "{reading.facts.round_id}/{reading.facts.drain_id}" }

// The cell under `link_field` makes its row a link to the reading.
pub view ReadingCell(reading: Assessed, field: Str, link_field: Str = "drain_name") {
  if field == link_field {
    <a class="row-link" href="/drains/{reading.facts.drain_id}?round={reading.facts.round_id}">
      <Value reading={reading} field={field}/>
    </a>
  } else {
    <Value reading={reading} field={field}/>
  }
}

view Value(reading: Assessed, field: Str) {
  facts = reading.facts

  match field {
    "drain_name" => "{reading.drain_name}"
    "facts.taken_at" => "{locale.date_time(facts.taken_at)}"
    "author" => "{reading.author}"
    "facts.level" => "{locale.number(facts.level, decimals: 2)}"
    "facts.flow" => "{figure(facts.flow)}"
    "band_ends" => "{band_ends(reading.band)}"
    "facts.standing" => <Flags reading={reading}/>
    "verdict" => <VerdictStatus verdict={reading.verdict}/>
    else => "{facts.note}"
  }
}
