// Two drains for scenes about taking back a logbook. They're read at noon on days in January 2026.
import calls { Seen }
import time
import server/scenarios { TestClient }
import ../share/units { Flow }
import ./account { engineer }
import ./drain_record
import ./drains { add_drain }
import ./logbook { Row, Summary }
import ./people { attendant }
import ./reporting { Entry, Sheet }
import ./sample_drain { noon }

pub const logbook_note = "Copied from a logbook."

// Eve is an engineer, and Ann an attendant. The rest are ids.
pub data TwoDrains { eve: TestClient, ann: TestClient, toe: Text, weir: Text }

pub fn two_drains() -> TwoDrains {
  eve = engineer()
  TwoDrains { eve, ann: attendant("ann"), toe: add_drain(eve, "Toe"), weir: add_drain(eve, "Weir") }
}

pub fn sheet_on(day: Int, drain_ids: [Text], flow: Flow = 4.00, note: Str = "") -> Sheet {
  entries = drain_ids.map(drain_id => Entry { drain_id, flow })
  Sheet { taken_at: noon(day), level: 200.00, note, entries }
}

// Sends what the page would for such a file.
pub fn copy_in_days(user: TestClient, days: [Int], drain_ids: [Text], flow: Flow = 4.00) {
  sheets = days.map(day => sheet_on(day, drain_ids, flow: flow, note: logbook_note))
  user.send(Server.logbook.copy_in(sheets.map(sheet => Row { number: 2, sheet })))
}

pub fn logbooks_of(user: TestClient) -> List<Summary> { user.send(Server.logbook.list()) }

pub fn take_back(user: TestClient, summary: Summary) -> Int {
  user.send(Server.logbook.take_back(Seen.of(summary)))
}

// The days on which this drain has a reading.
pub fn TwoDrains.days_read(self, drain_id: Str) -> List<Int> {
  @ann.send(Server.drain_record.one(drain_id)).readings.map(it => time.date(it.facts.taken_at).day)
}

// The id of the round that has this drain's reading from that day.
pub fn TwoDrains.round_on(self, day: Int, drain_id: Str) -> Text {
  readings = @ann.send(Server.drain_record.one(drain_id)).readings
  readings.first_where(it => it.facts.taken_at == noon(day))?.facts.round_id
    else panic("it was read that day")
}

pub fn TwoDrains.delete(self, round_id: Str) {
  seen = Seen.of(@eve.send(Server.reporting.sheet(round_id)))
  @eve.send(Server.reporting.delete(round_id, seen))
}
