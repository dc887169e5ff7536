import test_tabs { BrowserTab, css }
import server/scenarios { wait }
import ./account { engineer }
import ./drain_record { place_of }
import ./drains { add_drain, retire }
import ./main { play }
import ./people { attendant }
import ./reporting { amend, february, report_on, sheet_for }
import ./reviewing { give }
import ./sample_dam { sample_dam }
import ./sample_drain { new_toe, noon }

with scenarios, test_tabs

fn drain_names(tab: BrowserTab) -> List<Text> { tab.texts(css(".drain-card h2")) }

test "each drain is shown by its latest reading, with the one that's above its band first" {
  play(() => {
    dam = sample_dam()
    _ = add_drain(dam.eve, "New well")
    _ = report_on(dam.ann, 9, 205.00, [(dam.toe, 7.00)])
    tab = dam.eve.open_tab("/")
    expect tab.has_text(css(".lake"), "The lake stood at 200.10 m when ann read it")
    expect drain_names(tab) == ["Toe", "Pipe", "Weir", "New well"]
    expect tab.texts(css(".drain-card .badge"))
      == ["Above its band", "No comparison", "In its band"]
    expect tab.texts(css(".flow-figure"))
      == ["11.00 L/min at 200.10 m", "0.80 L/min at 200.10 m", "2.50 L/min at 200.10 m"]
    expect tab.texts(css(".basis")) == [
      "Normal at this level is 3.60 to 5.50.",
      "It has 0 of the 3 accepted readings needed near this level.",
      "Normal at this level is 1.80 to 3.30.",
    ]
    expect tab.texts(css(".tally dd")) == ["1 drain", "0 drains", "1 drain", "1 drain"]
    expect tab.count(css(".remark")) == 1 and tab.has_text(css(".remark"), "only looks ordinary")

    expect tab.texts(css(".small-plot .axis-title")) == [
      "Flow 0.00 to 12.00 L/min", "Lake level 199.30 m to 210.50 m",
      "Flow 0.00 to 1.00 L/min", "Lake level 199.60 m to 210.50 m",
      "Flow 0.00 to 6.00 L/min", "Lake level 199.30 m to 210.50 m",
    ]
    expect place_of(tab, ".drain-card.above .core") == "7.1, 8.3"
    expect tab.attribute(css(".drain-card.above .band"), "d")
      == "M5.36,54.17 9.02,54.17 9.02,70.00 5.36,70.00Z"
    expect tab.attribute(css(".ordinary"), "x2")?.starts_with("95.5") == true
  })
}

test "the line about the lake reads the same, however long ago it was read" {
  play(() => {
    dam = sample_dam()
    sheet = sheet_for(february(29) + 1h, 201.00, [(dam.toe, 4.00)])
    _ = dam.ann.send(Server.reporting.report(sheet))
    wait(each(0s, 5m, 48h))
    expect dam.eve.open_tab("/").texts(css(".lake"))
      == ["The lake stood at 201.00 m when ann read it on Mar 1, 2027, 9:00 AM."]
  })
}

test "a reading that has been accepted isn't drawn inside a band that it widened itself" {
  play(() => {
    dam = sample_dam()
    dam.judge(dam.latest, dam.toe, :normal)
    tab = dam.eve.open_tab("/")
    expect tab.attribute(css(".drain-card.above .band"), "d")
      == "M5.36,54.17 9.02,54.17 9.02,70.00 5.36,70.00Z"
  })
}

test "a card's plot has the last 40 accepted readings, and the drain's own has them all" {
  set_time_limit(2m)
  play(() => {
    toe = new_toe()
    for i in 0..45 { _ = toe.report_at(noon(1) + 24h * i, 4.00) }
    give(toe.eve, :normal, toe.readings().map(it => copy it.facts))
    tab = toe.ann.open_tab("/")
    expect tab.count(css(".thumbnail .speck")) == 40 and tab.count(css(".thumbnail .marker")) == 1
    tab.click("Toe")
    expect tab.count(css(".level-plot .dot")) == 45
    expect tab.has_text(
      css(".explanation"),
      "the band of 3.60 to 4.40, which comes from 44 earlier accepted readings",
    )
  })
}

test "an open overview follows a new round, and goes back if that's set aside as faulty" {
  play(() => {
    dam = sample_dam()
    tab = dam.eve.open_tab("/")
    newer = report_on(dam.ann, 12, 200.00, [(dam.toe, 4.50), (dam.weir, 0.50)])
    wait(15s)
    expect drain_names(tab) == ["Weir", "Pipe", "Toe"]
    expect tab.texts(css(".tally dd")) == ["0 drains", "1 drain", "1 drain", "1 drain"]
    dam.judge(newer, dam.toe, :faulty)
    wait(15s)
    expect drain_names(tab) == ["Toe", "Weir", "Pipe"]
  })
}

test "cloudy water or a watch brings forward a drain that's in its band" {
  play(() => {
    dam = sample_dam()
    is_cloudy = each(true, false)
    _ = amend(dam.ann, dam.latest, it => it.entries[1].is_cloudy = is_cloudy)
    if not is_cloudy { dam.judge(dam.latest, dam.weir, :concern, "Creeping up.") }
    tab = dam.eve.open_tab("/")
    expect drain_names(tab) == ["Toe", "Weir", "Pipe"]
    expect tab.is_visible("Cloudy") == is_cloudy
    expect tab.is_visible("The engineer is watching this drain. Creeping up.") != is_cloudy
  })
}

test "a retired drain isn't counted or offered on a round, but its readings can still be opened" {
  play(() => {
    dam = sample_dam()
    retire(dam.eve, dam.toe, "Toe")
    tab = dam.ann.open_tab("/")
    expect drain_names(tab) == ["Pipe", "Weir"] and tab.texts(css(".tally dd"))[0] == "0 drains"
    tab.click("Toe")
    expect tab.is_visible("11.00 L/min, with the lake at 200.10 m")
    tab.click("Report")
    expect tab.texts(css(".stop-name strong")) == ["Weir", "Pipe"]
  })
}

test "a new server tells each person what comes next" {
  play(() => {
    expect engineer().open_tab("/", browser: "office").is_visible("Add the dam's drains")
    expect attendant("ann").open_tab("/").is_visible("The engineer hasn't added any drains yet.")
  })
}
