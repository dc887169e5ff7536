// The form for a round, as an attendant uses it.
import test_tabs { BrowserTab, css }
import server/scenarios { move_clock, wait }
import ./main { play }
import ./on_screen { table_rows }
import ./people { attendant }
import ./reporting { report_on }
import ./sample_dam { sample_dam }
import ./sample_drain { new_toe, toe_with }

with scenarios, test_tabs

fn feedback(tab: BrowserTab) -> List<Text> { tab.texts(css(".stop-standing .badge")) }

test "an attendant reports a round, and sees it with what they wrote" {
  play(() => {
    tab = sample_dam().ann.open_tab("/")
    tab.click("Report")
    tab.type("Lake level (m)", "200.2")
    tab.type("Weather", "Heavy rain")
    tab.type("Flow of Weir", "1.5")
    tab.click("Weir is cloudy")
    tab.type("Note on Weir", "Fine silt")
    tab.type("Anything else that you saw", "Wet patch by the steps")
    tab.click("Report round")
    expect tab.is_visible("Round of Mar 1, 2027, 9:00 AM")
    expect tab.texts(css(".stats dd")) == ["200.20 m", "Heavy rain", "1"]
    expect tab.is_visible("Wet patch by the steps")
    expect table_rows(tab)
      == ["Weir | 1.50 | 1.80 to 3.30 | Below its band Cloudy | Waiting for review | Fine silt"]
  })
}

test "each flow is compared as it's typed, and again if the level or the time changes" {
  play(() => {
    tab = sample_dam().ann.open_tab("/report")
    tab.type("Lake level (m)", "200.1")
    expect feedback(tab).is_empty()
    for drain in ["Toe", "Weir", "Pipe"] { tab.type("Flow of {drain}", "3") }
    expect feedback(tab) == ["Below its band", "In its band", "No comparison"]
    expect tab.has_text(css("form"), "Normal here is 3.60 to 5.50. Measure it again")
    expect tab.is_visible("The last round had 200.10 m.")

    tab.type("Time", "2027-02-04T08:00")
    expect feedback(tab).is_empty()
    tab.type("Time", "2027-02-04T08:01")
    tab.type("Lake level (m)", "20.01")
    expect feedback(tab) == ["No comparison", "No comparison", "No comparison"]
    expect tab.is_visible("That's 180.09 m lower than on the last round. Is it right?")
  })
}

test "a lake level is questioned from 3 m above or below the last round's" {
  play(() => {
    tab = toe_with([4.00]).ann.open_tab("/report")
    for (level, hint) in [
      ("202.99", "The last round had 200.00 m."),
      ("203.00", "That's 3.00 m higher than on the last round. Is it right?"),
      ("197.01", "The last round had 200.00 m."),
      ("197.00", "That's 3.00 m lower than on the last round. Is it right?"),
    ] {
      tab.type("Lake level (m)", level)
      expect tab.texts(css(".conditions small")) == [hint]
    }
  })
}

test "a lake level that was set aside as faulty isn't the one that the next is checked against" {
  play(() => {
    dam = sample_dam()
    slip = report_on(dam.ann, 11, 20.01, [(dam.toe, 4.00), (dam.weir, 2.00)])
    dam.judge(slip, dam.toe, :faulty)
    expect dam.ann.send(Server.guidance.route()).last_level == 20.01
    dam.judge(slip, dam.weir, :faulty)
    tab = dam.ann.open_tab("/report")
    expect tab.is_visible("The last round had 200.10 m.")
  })
}

test "the newest accepted reading is part of the band that a typed flow is compared with" {
  play(() => {
    dam = sample_dam()
    dam.judge(dam.latest, dam.toe, :normal)
    tab = dam.ann.open_tab("/report")
    tab.type("Lake level (m)", "200.1")
    tab.type("Flow of Toe", "13")
    expect tab.has_text(css("form"), "Normal here is 3.60 to 12.10.")
  })
}

test "a flow is worked out from a bucket, whose size is kept for the next drain" {
  play(() => {
    tab = sample_dam().ann.open_tab("/report")
    tab.type("Lake level (m)", "200.1")
    tab.click("Time a bucket at Toe")
    tab.type("Litres collected", "5")
    tab.type("Seconds taken", "0")
    expect tab.is_disabled("Enter both numbers")
    tab.type("Seconds taken", "45")
    tab.click("Use 6.67 L/min")
    tab.click("Time a bucket at Weir")
    tab.type("Seconds taken", "120")
    tab.press_in("Seconds taken", "enter")
    expect tab.address() == "/report" and feedback(tab) == ["Above its band", "In its band"]
    tab.click("Report round")
    expect table_rows(tab).map(row => row.cut_text(" to ").0)
      == ["Toe | 6.67 | 3.60", "Weir | 2.50 | 1.80"]
  })
}

test "a bucket's flow is rounded half up, and Enter uses it without reporting the round" {
  play(() => {
    toe = new_toe()
    tab = toe.ann.open_tab("/report")
    tab.type("Lake level (m)", "200")
    tab.click("Time a bucket at Toe")
    tab.type("Litres collected", "1")
    tab.type("Seconds taken", "32")
    expect tab.is_visible("Use 1.88 L/min")
    tab.press_in("Seconds taken", "enter")
    expect tab.value("Flow of Toe") == "1.88" and toe.readings().is_empty()
  })
}

test "the time is when they began to fill in the form, and not when they opened it" {
  play(() => {
    tab = sample_dam().ann.open_tab("/report")
    wait(630s)
    tab.type("Lake level (m)", "200.1")
    wait(5m)
    expect tab.value("Time") == "2027-03-01T09:10"
  })
}

test "a mistake is explained, and what was typed stays, even through a reload" {
  play(() => {
    tab = sample_dam().ann.open_tab("/report")
    tab.type("Lake level (m)", "200.1")
    tab.type("Flow of Toe", "-3")
    tab.click("Report round")
    expect tab.is_visible("Enter a flow from 0 to 100,000 L/min.")
    tab.type("Flow of Toe", "3")
    tab.type("Time", "2027-03-02T09:00")
    tab.click("Report round")
    expect tab.is_visible("That time hasn't come yet.")
    wait(5m)
    tab.reload()
    tab.click("Continue here")
    expect tab.value("Flow of Toe") == "3" and tab.value("Lake level (m)") == "200.1"
  })
}

test "a round is reported once, whatever the network does" {
  set_time_limit(3m)
  play(() => {
    tab = sample_dam().ann.open_tab("/report")
    tab.type("Lake level (m)", "200.1")
    tab.type("Flow of Toe", "4")
    tab.set_network(each(:lost_request(1), :lost_reply(1), :repeat(5s)))
    tab.click("Report round")
    wait(45s)
    expect tab.is_visible("Reported by ann")
    tab.visit("/rounds")
    expect table_rows(tab).size == 6
  })
}

test "a round is filled in and compared with no signal, and is sent once that's back" {
  set_time_limit(3m)
  play(() => {
    tab = sample_dam().ann.open_tab("/report")
    tab.set_network(:offline)
    tab.type("Lake level (m)", "200.1")
    wait(2m)
    tab.type("Flow of Toe", "4")
    expect feedback(tab) == ["In its band"]
    tab.click("Report round")
    wait(1m)
    expect tab.has_text(css("body"), "can't be reached") and tab.value("Flow of Toe") == "4"
    tab.set_network(:ok)
    wait(1m)
    tab.click("Report round")
    expect table_rows(tab)
      == ["Toe | 4.00 | 3.60 to 5.50 | In its band Hangs on one reading | Waiting for review | "]
  })
}

test "a watch's note is shown at the drain, until a reading that's taken since is accepted" {
  play(() => {
    dam = sample_dam()
    dam.judge(dam.rounds[3], dam.toe, :concern, "Look for silt")
    tab = dam.ann.open_tab("/report")
    expect tab.texts(css(".stop-advice")) == ["From the engineer: Look for silt"]
    dam.judge(dam.latest, dam.toe, :faulty)
    tab.reload()
    expect tab.count(css(".stop-advice")) == 1
    dam.judge(dam.latest, dam.toe, :normal)
    tab.reload()
    expect tab.count(css(".stop-advice")) == 1
    move_clock(24h)
    next = report_on(dam.ann, 30, 200.00, [(dam.toe, 4.00)])
    dam.judge(next, dam.toe, :faulty)
    tab.reload()
    expect tab.count(css(".stop-advice")) == 1
    dam.judge(next, dam.toe, :normal)
    tab.reload()
    expect tab.count(css(".stop-advice")) == 0
  })
}

test "a drain is watched even if a later reading had already been accepted" {
  play(() => {
    dam = sample_dam()
    dam.judge(report_on(dam.ann, 11, 200.00, [(dam.toe, 4.00)]), dam.toe, :normal)
    dam.judge(dam.latest, dam.toe, :concern, "Look for silt")
    tab = dam.ann.open_tab("/report")
    expect tab.texts(css(".stop-advice")) == ["From the engineer: Look for silt"]
  })
}

test "a second watch with no note doesn't hide the first one's" {
  play(() => {
    dam = sample_dam()
    dam.judge(dam.latest, dam.toe, :concern, "Look for silt")
    dam.judge(report_on(dam.ann, 11, 200.00, [(dam.toe, 11.00)]), dam.toe, :concern)
    tab = dam.ann.open_tab("/report")
    expect tab.texts(css(".stop-advice")) == ["From the engineer: Look for silt"]
  })
}

test "a verdict that comes during a correction locks its reading, and the rest is still saved" {
  play(() => {
    dam = sample_dam()
    tab = dam.ann.open_tab("/rounds/{dam.latest}")
    tab.click("Correct")
    expect not tab.has_text(css("form"), "The last round had")
    tab.type("Lake level (m)", "199")
    tab.type("Flow of Toe", "4.4")
    tab.type("Flow of Weir", "2.6")
    dam.judge(dam.latest, dam.toe, :normal)
    wait(15s)
    expect tab.is_disabled("Flow of Toe") and tab.is_disabled("Lake level (m)")
    tab.click("Save corrections")
    expect tab.texts(css(".stats dd"))[0] == "200.10 m"
    expect table_rows(tab)[..2] == [
      "Toe | 11.00 | 3.60 to 5.50 | Above its band | Accepted as normal | ",
      "Weir | 2.60 | 1.80 to 3.30 | In its band | Waiting for review | ",
    ]
  })
}

test "someone else isn't offered a correction, and is refused at its address" {
  play(() => {
    dam = sample_dam()
    tab = attendant("bo").open_tab("/rounds/{dam.latest}")
    expect not tab.is_visible("Correct")
    tab.visit("/rounds/{dam.latest}/correct")
    expect tab.is_visible("Only the person who reported a round can correct it.")
  })
}
