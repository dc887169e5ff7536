// The screen of readings that are waiting, as an engineer uses it. batch_question.tests and
// batch_changes.tests have the scenes about what it asks and refuses.
import test_tabs { BrowserTab, css }
import server/scenarios { TestClient, wait }
import ../share/units { Flow }
import ./main { play }
import ./on_screen { table_rows }
import ./reporting { Entry, Sheet, amend, february, report_on }
import ./sample_dam { sample_dam }
import ./sample_drain { toe_and_weir }

with scenarios, test_tabs

pub fn waiting_count(user: TestClient) -> Int { user.send(Server.review_queue.count()) }

pub fn waiting_drains(tab: BrowserTab) -> List<Text> { tab.texts(css("tbody .row-link")) }

test "the readings that are waiting are counted, and listed with the worst first" {
  play(() => {
    dam = sample_dam()
    tab = dam.eve.open_tab("/review")
    expect tab.texts(css("nav .count")) == ["3"]
    expect table_rows(tab) == [
      " | Toe | Feb 10, 2027, 8:00 AM | ann | 200.10 | 11.00 | 3.60 to 5.50 | Above its band | ",
      " | Pipe | Feb 10, 2027, 8:00 AM | ann | 200.10 | 0.80 | None | No comparison | ",
      " | Weir | Feb 10, 2027, 8:00 AM | ann | 200.10 | 2.50 | 1.80 to 3.30 | In its band | ",
    ]
    tab.click("Pipe")
    expect tab.address() == "/drains/{dam.pipe}?round={dam.latest}"
  })
}

fn waiting_flows(tab: BrowserTab) -> List<Text> {
  table_rows(tab).map(row => Text(row.split_text(" | ").list()[5]))
}

test "the heading of the flows orders them as numbers, and then the other way" {
  play(() => {
    (toe, weir) = toe_and_weir()
    for (day, flow) in [(1, Flow(9.00)), (2, 40.00), (3, 4.00)] { toe.add(day, flow) }
    weir.add(4, 10.00)
    tab = toe.eve.open_tab("/review")
    tab.click("Flow (L/min)")
    expect waiting_flows(tab) == ["4.00", "9.00", "10.00", "40.00"]
    tab.click("Flow (L/min)")
    expect waiting_flows(tab) == ["40.00", "10.00", "9.00", "4.00"]
  })
}

test "one press accepts what's in its band, but not what's cloudy, noted or uncompared" {
  play(() => {
    dam = sample_dam()
    cloudy = report_on(dam.ann, 11, 200.00, [(dam.toe, 4.50), (dam.weir, 2.50)])
    _ = amend(dam.ann, cloudy, it => it.entries[1].is_cloudy = true)
    noted = report_on(dam.ann, 12, 200.00, [(dam.toe, 4.50)])
    _ = amend(dam.ann, noted, it => it.entries[0].note = "Wet patch")
    tab = dam.eve.open_tab("/review")
    tab.click("Accept 2 routine readings")
    expect tab.is_visible("You've accepted 2 readings as normal.")
    expect waiting_drains(tab) == ["Toe", "Pipe", "Weir", "Toe"] and tab.is_visible("Cloudy")
    expect tab.texts(css("nav .count")) == ["4"]
  })
}

test "a note on the round is shown, and keeps its readings from being accepted as routine" {
  play(() => {
    dam = sample_dam()
    _ = amend(dam.ann, dam.latest, it => {
      it.weather = :heavy_rain
      it.note = "The gauge is stuck"
    })

    tab = dam.eve.open_tab("/review")
    expect table_rows(tab)
      .all(row => row.ends_with("On the round: Heavy rain · The gauge is stuck"))
    expect not tab.is_visible("Accept 1 routine reading")
  })
}

// These are all of the parts of a sheet, so a new one won't compile until it's tried here.
fn changed_sheets(sheet: Sheet) -> List<Sheet> {
  Sheet { taken_at, level, weather, note, entries } = sheet
  Entry { drain_id, flow, is_cloudy, note: drain_note } = entries[1]
  expect weather is none and not is_cloudy
  changed_entries = [
    Entry { drain_id, flow: flow.map(_ => 2.60) },
    Entry { drain_id, flow, is_cloudy: true },
    Entry { drain_id, flow, note: "{drain_note}Wet patch" },
  ]

  changed_entries.map(entry => Sheet { ..sheet, entries: [entry] }) + [
    Sheet { ..sheet, taken_at: taken_at + 1m },
    Sheet { ..sheet, level: if level == 200.10 { 200.11 } else { 200.10 } },
    Sheet { ..sheet, weather: :thaw },
    Sheet { ..sheet, note: "{note}Wet patch" },
  ]
}

test "each screen that can give a verdict shows all that an attendant reported" {
  play(() => {
    dam = sample_dam()
    (address, part) = each(("/review", "tbody"), ("/drains/{dam.weir}", ".reading"))
    tab = dam.eve.open_tab(address)
    (first, shown) = (dam.ann.send(Server.reporting.sheet(dam.latest)), tab.texts(css(part)))
    for changed in changed_sheets(first) {
      _ = amend(dam.ann, dam.latest, it => it = changed)
      wait(15s)
      expect tab.texts(css(part)) != shown
      _ = amend(dam.ann, dam.latest, it => it = first)
      wait(15s)
      expect tab.texts(css(part)) == shown
    }
  })
}

test "an attendant isn't offered the screen, and is refused at its address" {
  play(() => {
    tab = sample_dam().ann.open_tab("/")
    expect tab.texts(css("nav a")) == ["Drains", "Report", "Rounds"]
    tab.visit("/review")
    expect tab.texts(css("h1")) == ["You don't have permission to do that."]
  })
}

test "a queue that's too long has the oldest readings, and counts the rest" {
  var db = State {}
  db.drains.insert("toe", state.Drain { name: "Toe", location: "" })
  for (id, day) in [("a", 9), ("b", 2), ("c", 5)] {
    round = state.Round {
      author_id: "ann",
      taken_at: february(day),
      level: 200,
      weather: none,
      note: "",
    }

    db.rounds.insert(id, round)
    db.readings.insert((id, "toe"), state.Reading { measurement: state.Measurement { flow: 1 } })
  }

  queue = oldest(db, 2)
  expect queue.total == 3 and queue.readings.map(it => copy it.facts.round_id) == ["b", "c"]
}
