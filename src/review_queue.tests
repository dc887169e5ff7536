// The screen of readings that are waiting, as an engineer uses it.
import test_tabs { BrowserTab, css }
import server/scenarios { TestClient, wait }
import ../share/units { Flow, Level }
import ./drain_record
import ./main { play }
import ./on_screen { table_rows, tick, tick_and_accept }
import ./reporting { Entry, Sheet, amend, february, report_on }
import ./rounds
import ./sample_dam { SampleDam, sample_dam }

with scenarios, test_tabs

pub fn waiting_count(user: TestClient) -> Int { user.send(Server.review_queue.count()) }

fn waiting_drains(tab: BrowserTab) -> List<Text> { tab.texts(css("tbody .row-link")) }

test "the readings that are waiting are counted, and listed with the worst first" {
  play(() => {
    dam = sample_dam()
    tab = dam.eve.open_tab("/review")
    expect tab.texts(css("nav .count")) == ["3"]
    expect table_rows(tab) == [
      " | Toe | Feb 10, 2027, 8:00 AM | ann | 200.10 | 11.00 | 3.60 to 5.50 | Above its band | ",
      " | Pipe | Feb 10, 2027, 8:00 AM | ann | 200.10 | 0.80 | None | No comparison | ",
      " | Weir | Feb 10, 2027, 8:00 AM | ann | 200.10 | 2.50 | 1.80 to 3.30 | In its band | ",
    ]
    tab.click("Pipe")
    expect tab.address() == "/drains/{dam.pipe}?round={dam.latest}"
  })
}

test "one press accepts what's in its band, but not what's cloudy, noted or uncompared" {
  play(() => {
    dam = sample_dam()
    cloudy = report_on(dam.ann, 11, 200.00, [(dam.toe, 4.50), (dam.weir, 2.50)])
    _ = amend(dam.ann, cloudy, it => it.entries[1].is_cloudy = true)
    noted = report_on(dam.ann, 12, 200.00, [(dam.toe, 4.50)])
    _ = amend(dam.ann, noted, it => it.entries[0].note = "Wet patch")
    tab = dam.eve.open_tab("/review")
    tab.click("Accept 2 routine readings")
    expect tab.is_visible("You've accepted 2 readings as normal.")
    expect waiting_drains(tab) == ["Toe", "Pipe", "Weir", "Toe"] and tab.is_visible("Cloudy")
    expect tab.texts(css("nav .count")) == ["4"]
  })
}

test "a note on the round is shown, and keeps its readings from being accepted as routine" {
  play(() => {
    dam = sample_dam()
    _ = amend(dam.ann, dam.latest, it => {
      it.weather = :heavy_rain
      it.note = "The gauge is stuck"
    })

    tab = dam.eve.open_tab("/review")
    expect table_rows(tab)
      .all(row => row.ends_with("On the round: Heavy rain · The gauge is stuck"))
    expect not tab.is_visible("Accept 1 routine reading")
  })
}

// These are all of the parts of a sheet, so a new one won't compile until it's tried here.
fn changed_sheets(sheet: Sheet) -> List<Sheet> {
  Sheet { taken_at, level, weather, note, entries } = sheet
  Entry { drain_id, flow, is_cloudy, note: drain_note } = entries[1]
  expect weather is none and not is_cloudy
  changed_entries = [
    Entry { drain_id, flow: flow.map(_ => 2.60) },
    Entry { drain_id, flow, is_cloudy: true },
    Entry { drain_id, flow, note: "{drain_note}Wet patch" },
  ]

  changed_entries.map(entry => Sheet { ..sheet, entries: [entry] }) + [
    Sheet { ..sheet, taken_at: taken_at + 1m },
    Sheet { ..sheet, level: if level == 200.10 { 200.11 } else { 200.10 } },
    Sheet { ..sheet, weather: :thaw },
    Sheet { ..sheet, note: "{note}Wet patch" },
  ]
}

test "each screen that can give a verdict shows all that an attendant reported" {
  play(() => {
    dam = sample_dam()
    (address, part) = each(("/review", "tbody"), ("/drains/{dam.weir}", ".reading"))
    tab = dam.eve.open_tab(address)
    (first, shown) = (dam.ann.send(Server.reporting.sheet(dam.latest)), tab.texts(css(part)))
    for changed in changed_sheets(first) {
      _ = amend(dam.ann, dam.latest, it => it = changed)
      wait(15s)
      expect tab.texts(css(part)) != shown
      _ = amend(dam.ann, dam.latest, it => it = first)
      wait(15s)
      expect tab.texts(css(part)) == shown
    }
  })
}

test "an engineer accepts the readings that they tick, and is asked if one is outside its band" {
  play(() => {
    tab = sample_dam().eve.open_tab("/review")
    expect tab.is_disabled("Accept selected")
    tick_and_accept(tab, :showing("Pipe"))
    expect waiting_drains(tab) == ["Toe", "Weir"]
    tick(tab, :showing("Toe"))
    tick_and_accept(tab, :showing("Weir"))
    expect tab.has_text(css("dialog"), "Outside their band or cloudy: 1.")
    tab.click("Accept anyway")
    expect tab.is_visible("Nothing is waiting for review.") and tab.count(css("nav .count")) == 0
  })
}

test "an engineer is asked about a reading that's outside the band which the rest of a batch make" {
  play(() => {
    dam = sample_dam()
    dam.judge(dam.latest, dam.toe, :faulty)
    for day in 11..14 { _ = report_on(dam.ann, day, 220.00, [(dam.toe, 4.00)]) }
    _ = report_on(dam.ann, 14, 220.00, [(dam.toe, 40.00)])
    tab = dam.eve.open_tab("/review")
    tick_and_accept(tab, :all)
    expect waiting_count(dam.eve) == 6
    expect tab.has_text(css("dialog"), "Toe, Feb 14, 2027: 40.00 L/min at 220.00 m")
    tab.click("Accept anyway")
    expect tab.is_visible("Nothing is waiting for review.")
  })
}

test "the question names the reading that's furthest out first, and counts those past five" {
  play(() => {
    dam = sample_dam()
    flows: List<Flow> = [1.00, 1.00, 1.20, 1.40, 1.60, 1.80, 2.00, 20.00]
    for i, flow in flows { _ = report_on(dam.ann, 11 + i, 210.00, [(dam.pipe, flow)]) }
    tab = dam.eve.open_tab("/review")
    tick_and_accept(tab, :all)
    expect tab.has_text(
      css("dialog"),
      "cloudy: 1. Outside the band that the others would make: Pipe, Feb 18, 2027: 20.00 L/min",
    )
    expect tab.has_text(css("dialog"), "; and 1 more.")
  })
}

data Pick { is_high_lake: Bool, is_heavy: Bool, is_left_waiting: Bool }
type Picks = List<Pick> where it.size <= 6

// The pipe has one accepted reading already, of 1.00 with the lake at 210 m.
test "an engineer is asked just if something that they accept ends up outside its band or marked" (
  picks: Picks,
) {
  set_time_limit(3m)
  play(() => {
    dam = sample_dam()
    all_picks =
      [Pick { is_high_lake: true, is_heavy: false, is_left_waiting: false }].repeat(2) + picks
    for i, pick in all_picks {
      level: Level = if pick.is_high_lake { 210.00 } else { 205.00 }
      _ = report_on(dam.ann, 11 + i, level, [(dam.pipe, if pick.is_heavy { 9.00 } else { 1.00 })])
    }

    tab = dam.eve.open_tab("/review")
    for i, pick in all_picks {
      if not pick.is_left_waiting { tick(tab, :showing("Feb {11 + i}, 2027, 8:00 AM")) }
    }

    tab.click("Accept selected")
    was_asked = tab.is_visible("Accept anyway")
    if was_asked { tab.click("Accept anyway") }
    accepted =
      dam.ann.send(Server.drain_record.one(dam.pipe)).readings.filter(it => it.verdict == :normal)
    expect accepted.size == 1 + all_picks.count(it => not it.is_left_waiting)
    expect was_asked
      == accepted.any(it => it.comparison.standing.is_outside() or it.facts.is_hanging)
  })
}

test "a reading that's corrected after it was ticked isn't accepted until it's ticked again" {
  play(() => {
    dam = sample_dam()
    tab = dam.eve.open_tab("/review")
    tick(tab, :showing("Pipe"))
    _ = amend(dam.ann, dam.latest, it => it.entries[2].flow = 80.00)
    wait(15s)
    tab.click("Accept selected")
    expect tab.has_text(css("body"), "changed since") and waiting_drains(tab).size == 3
    tick_and_accept(tab, :showing("Pipe"))
    expect waiting_drains(tab) == ["Toe", "Weir"]
  })
}

test "a reading that has left its band isn't accepted on the strength of how it stood before" {
  play(() => {
    dam = sample_dam()
    tab = dam.eve.open_tab("/review")
    if each(true, false) {
      tick(tab, :showing("Weir"))
      narrow_weirs_band(dam)
      wait(15s)
      tab.click("Accept selected")
    } else {
      tab.set_network(:late_request(20s))
      tab.click("Accept 1 routine reading")
      narrow_weirs_band(dam)
      wait(1m)
    }

    weir = copy dam.ann.send(Server.rounds.one(dam.latest)).readings[1]
    expect weir.comparison.standing is :above and weir.verdict is none
    expect tab.has_text(css("body"), "changed since")
  })
}

// Its two highest flows are replaced by 2.00, which leaves the latest reading above the band.
fn narrow_weirs_band(dam: SampleDam) {
  for i in [1, 2] {
    dam.judge(report_on(dam.ann, 5 + i, 200.00, [(dam.weir, 2.00)]), dam.weir, :normal)
    dam.judge(dam.rounds[i], dam.weir, :faulty)
  }
}

test "an attendant isn't offered the screen, and is refused at its address" {
  play(() => {
    tab = sample_dam().ann.open_tab("/")
    expect tab.texts(css("nav a")) == ["Drains", "Report", "Rounds"]
    tab.visit("/review")
    expect tab.texts(css("h1")) == ["You don't have permission to do that."]
  })
}

test "a queue that's too long has the oldest readings, and counts the rest" {
  var db = State {}
  db.drains.insert("toe", state.Drain { name: "Toe", location: "" })
  for (id, day) in [("a", 9), ("b", 2), ("c", 5)] {
    round = state.Round {
      author_id: "ann",
      taken_at: february(day),
      level: 200,
      weather: none,
      note: "",
    }

    db.rounds.insert(id, round)
    db.readings.insert((id, "toe"), state.Reading { measurement: state.Measurement { flow: 1 } })
  }

  queue = oldest(db, 2)
  expect queue.total == 3 and queue.readings.map(it => copy it.facts.round_id) == ["b", "c"]
}
