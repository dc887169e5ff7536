// Reads a logbook that a spreadsheet has saved as CSV. Its first row has the headings: the date,
// the lake level, and then a name for each drain.
import csv
import time { Date, TimeOfDay }
import ../../share/logbook_limits { most_readings }
import ../../share/units { Flow, Level, LitresAMinute, Metres }

// `flows` has an item for each column that was asked for, which is none if its cell is blank.
pub data Row { number: Int, day: Date, time: TimeOfDay, level: Level, flows: List<Flow?> }

pub type Unreadable { pub readonly reason: Text }

// The cells of a file, before they're read as dates and numbers.
pub type Cells {
  pub readonly level_heading: Text,
  pub readonly drain_names: List<Text>,
  rows: List<List<Text>>,
  has_semicolons: Bool,  // between its cells, in place of commas
}

pub fn split(text: Str) -> Cells {
  // Where a comma is the decimal mark, a spreadsheet puts semicolons between cells.
  has_semicolons = text.cut('\n').0.has(';')
  rows = csv.rows(text, if has_semicolons { ';' } else { ',' }) catch problem {
    fail Unreadable { reason: "That isn't a CSV file: {problem}" }
  }

  headings = rows.first() else []
  if headings.size < 3 or read_time(headings[0]) is not none {
    fail Unreadable {
      reason: "The first row needs headings: the date, the lake level and then each drain.",
    }
  }

  Cells {
    level_heading: headings[1].trim(),
    drain_names: headings[2..].map(it => Text(it.trim())),
    rows: rows[1..],
    has_semicolons,
  }
}

// `wanted` has positions in `drain_names`. A row that has none of their flows is left out.
pub fn Cells.read(self, wanted: [Int]) -> List<Row> {
  var found = List<Row>()
  for i, cells in @rows {
    number = i + 2
    if cells.size > @drain_names.size + 2
        and not cells[@drain_names.size + 2..].all(it => it.is_blank()) {
      fail Unreadable { reason: "Row {number} has more cells than there are headings." }
    }

    flows = wanted.map(column => @flow_in(cells.get(column + 2) else "", number, column))
    if flows.all(flow => flow is none) { continue }
    (day, time) = read_time(cells[0])
      else fail refusal(number, cells[0], "a date such as 2026-03-09 or 2026-03-09 08:30")

    level = @level_in(cells[1])
      else fail refusal(number, cells[1], "a lake level in metres, with up to two decimals")

    found.push(Row { number, day, time, level, flows })
  }

  if reading_count(found) > most_readings {
    fail Unreadable {
      reason: "That's over {most_readings.with_commas()} readings. Split it into smaller files.",
    }
  }

  found
}

pub fn reading_count(rows: [Row]) -> Int { rows.sum(row => row.flows.count(it => it is not none)) }

fn Cells.level_in(self, cell: Str) -> Level? { Level.of(try Metres.read(try @number_text(cell))) }

fn Cells.flow_in(self, cell: Str, row_number: Int, column: Int) -> Flow? {
  if cell.is_blank() { return none }
  if @number_text(cell) is some(text)
      and LitresAMinute.read(text) is some(number)
      and Flow.of(number) is some(flow) {
    return flow
  }

  fail refusal(
    row_number,
    cell,
    "a flow for {@drain_names[column]} in L/min, with up to two decimals",
  )
}

const digits = ascii_set("0123456789")

// A file with semicolons may use either mark for its decimals, and the other for the thousands. So
// 1.250 and 1,250 could each be either.
fn Cells.number_text(self, cell: Str) -> Text? {
  number = cell.trim()
  if not @has_semicolons { return number }
  with_point = number.replace(",", ".")
  decimals = with_point.cut('.').1 else ""
  if decimals.bytes.skip(0, digits) == 3 { none } else { with_point }
}

// Only the year-first form is read, since 03/04/2026 could be either of two days.
fn read_time(cell: Str) -> (Date, TimeOfDay)? {
  spaced = cell.trim().replace("T", " ")
  (day, clock) = spaced.cut(' ')
  (try Date.parse(day), try TimeOfDay.parse(clock else "00:00"))
}

fn refusal(row_number: Int, cell: Str, expected: Str) -> Unreadable {
  Unreadable { reason: "Row {row_number} has “{cell.first_bytes(40)}” where it needs {expected}." }
}
