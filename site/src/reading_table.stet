// The rows, columns and cells that every table of readings shares.
import fields
import locale
import extra/data_table
import extra/data_table { Column, FilterOption }
import ../../share/comparing { Standing }
import ../../src/history { Assessed }
import ./round_notes { written_on_round }
import ./wording { Flags, VerdictStatus, band_ends, figure, standing_label, warnings_on }

// A table searches only its rows' fields, so `warnings` has the words on a reading's badges, and
// `remarks` has its round's weather and note.
pub data Row { reading: Assessed, warnings: Text, remarks: Text }

pub Row is fields.Fields

pub fn row_for(reading: Assessed) -> Row {
  remarks = [Text(reading.facts.weather?.label else ""), written_on_round(reading.facts)]
  Row {
    reading,
    warnings: warnings_on(reading).map(it => it.label).join(" "),
    remarks: remarks.filter(it => not it.is_blank()).join(" · "),
  }
}

pub fn row_id(row: Row) -> Text { "{row.reading.facts.round_id}/{row.reading.facts.drain_id}" }

pub const drain_column =
  data_table.column("reading.drain_name", "Drain", filter: true, width: 132, cell_class: "wrap")

pub const taken_column = data_table.column("reading.facts.taken_at", "Taken", width: 172)

pub const when_columns: List<Column> = [
  taken_column,
  data_table.column("reading.author", "By", width: 96, cell_class: "wide-only"),
  data_table.column("reading.facts.level", "Lake (m)", width: 104),
]

pub const standing_column = data_table.column(
  "reading.facts.standing",
  "Standing",
  options: Standing.all.map(it => FilterOption { value: it.name, label: standing_label(it) }),
  width: 210,
  also_shows: ["warnings"],
)

pub const comparison_columns: List<Column> = [
  data_table.column("reading.facts.flow", "Flow (L/min)", width: 128),
  data_table.column("band_ends", "Band", width: 130, numeric: true, has_data: false),
  standing_column,
]

pub const verdict_column = data_table.column("reading.verdict", "Verdict")

pub const note_column =
  data_table.column("reading.facts.note", "Note", sortable: false, cell_class: "wrap")

// The cell under `link_field` makes its row a link to the reading.
pub view ReadingCell(reading: Assessed, field: Str, link_field: Str = drain_column.field) {
  if field == link_field {
    <a class="row-link" href="/drains/{reading.facts.drain_id}?round={reading.facts.round_id}">
      <Value reading={reading} field={field}/>
    </a>
  } else {
    <Value reading={reading} field={field}/>
  }
}

view Value(reading: Assessed, field: Str) {
  facts = reading.facts

  match field {
    "reading.drain_name" => "{reading.drain_name}"
    "reading.facts.taken_at" => "{locale.date_time(facts.taken_at)}"
    "reading.author" => "{reading.author}"
    "reading.facts.level" => "{locale.number(facts.level, decimals: 2)}"
    "reading.facts.flow" => "{figure(facts.flow)}"
    "band_ends" => "{band_ends(reading.band)}"
    "reading.facts.standing" => <Flags reading={reading}/>
    "reading.verdict" => <VerdictStatus verdict={reading.verdict}/>
    else => "{facts.note}"
  }
}
