// Every reading as a CSV file, for reports and for other tools.
import csv
import server/backend
import server/http { Request, SignedIn }
import server/sheets
import server/verbs { Verbs }
import ./history
import ./history { Assessed }
import ./state { database, State }

const headings: List<Text> = [
  "Drain", "Taken (UTC)", "Reported by", "Lake level (m)", "Flow (L/min)", "Band low", "Band high",
  "Compared with", "Standing", "Cloudy", "Verdict", "Note",
]

pub fn add_route(edit router: backend.Router) {
  router.read("GET /readings.csv", (_: SignedIn<Text>, request: Request) => {
    database.read(request, db => sheets.download("readings.csv", sheet_of(db)))
  })
}

fn sheet_of(db: State) -> csv.Writer {
  var sheet = csv.Writer.for_people(',', [:words, :general, :words])
  sheet.write_row(headings)
  for drain_id in db.drains.all().keys() {
    past = history.of(db, drain_id)
    for key in past.keys { sheet.write_row(cells_of(past.assess(key))) }
  }

  sheet
}

fn cells_of(reading: Assessed) -> List<Text> {
  Assessed { facts, band, peer_count, .. } = reading
  [
    reading.drain_name,
    "{facts.taken_at}".first_bytes(16).replace("T", " "),  // Spreadsheets read "2026-03-09 08:30".
    reading.author,
    facts.level.text(),
    facts.flow.text(),
    band?.low.text() else "",
    band?.high.text() else "",
    "{peer_count}",
    facts.standing.name.replace("_", " "),
    if facts.is_cloudy { "yes" } else { "no" },
    reading.verdict?.label else "Waiting for review",
    facts.note,
  ]
}
