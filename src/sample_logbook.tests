// Logbooks for scenes, whose rounds are on the same days as a sample drain's.
import calls { Seen }
import server/scenarios { TestClient }
import ../share/units { Flow }
import ./logbook { Row, Summary }
import ./reporting { sheet_for }
import ./sample_drain { noon }

// This is written out again, so that a scene fails if the page's own is reworded.
pub const logbook_note = "Copied from a logbook."

pub const example: Str = embed "../docs/example-logbook.csv"

pub fn example_drains() -> List<Text> {
  example.lines()[0].split(',').list()[2..].map(name => Text(name))
}

// Sends what the page would for such a file.
pub fn copy_in_days(user: TestClient, days: [Int], drain_ids: [Text], flow: Flow = 4.00) {
  flows = drain_ids.map(id => (copy id, flow))
  sheets = days.map(day => sheet_for(noon(day), 200.00, flows, note: logbook_note))
  user.send(Server.logbook.copy_in(sheets.map(sheet => Row { number: 2, sheet })))
}

pub fn logbooks_of(user: TestClient) -> List<Summary> { user.send(Server.logbook.list()) }

pub fn take_back(user: TestClient, summary: Summary) -> Int {
  user.send(Server.logbook.take_back(Seen.of(summary)))
}
