import test_tabs { BrowserTab, css }
import server/scenarios { wait }
import ./account { engineer }
import ./dam { set_tolerance }
import ./drains { add_drain }
import ./main { play }
import ./on_screen { question, table_rows }
import ./reporting { amend, report_on }
import ./sample_dam { sample_dam }
import ./sample_drain { creeping_toe, half_covered_toe, january, request_as }

with scenarios, test_tabs

// Where a circle is, as percentages from the left and from the top.
pub fn place_of(tab: BrowserTab, selector: Str) -> Text {
  places = ["cx", "cy"].map(name => {
    text = tab.attribute(css(selector), name) else panic("a circle has a center")
    (text.replace("%", "").to_float() else panic("it's a percentage")).to_fixed(1)
  })

  places.join(", ")
}

fn explanation(tab: BrowserTab) -> Text { tab.texts(css(".explanation")).join("") }

test "the plot has each reading and the band where they belong" {
  play(() => {
    dam = sample_dam()
    tab = dam.ann.open_tab("/drains/{dam.toe}")
    expect tab.texts(css(".level-plot .tick.up")) == ["0", "2", "4", "6", "8", "10", "12"]
    expect tab.texts(css(".level-plot .tick.across")) == ["200", "202", "204", "206", "208", "210"]

    // The levels run from 199.30 m to 210.50 m.
    // The band is 3.60 to 5.50 L/min, from 199.90 m up to 200.30 m.
    expect tab.attribute(css("path.band"), "d") == "M5.36,54.17 9.02,54.17 9.02,70.00 5.36,70.00Z"
    expect place_of(tab, ".level-plot .marker.above .core") == "7.1, 8.3"
    expect place_of(tab, ".level-plot .dot.waiting") == "7.1, 8.3"
    expect place_of(tab, ".level-plot .dot.accepted:not(.peer)") == "95.5, 0.0"
    expect tab.count(css(".level-plot .dot.peer")) == 3
  })
}

test "a flow that only looks ordinary is explained, with the readings that it's compared with" {
  play(() => {
    dam = sample_dam()
    _ = amend(dam.ann, dam.latest, it => it.weather = :thaw)
    tab = dam.ann.open_tab("/drains/{dam.toe}")
    expect tab.has_text(css(".weather"), "Snowmelt")
    expect tab.is_visible("11.00 L/min, with the lake at 200.10 m")
    expect explanation(tab)
      == "That's 5.50 L/min above the band of 3.60 to 5.50, which comes from 3 earlier accepted readings with the lake between 199.60 m and 200.60 m."
    expect tab.texts(css(".remark")) == [
      "This flow only looks ordinary. Flows like it have been normal with the lake 9.90 m higher, at 210.00 m.",
    ]
    tab.click("Earlier accepted readings at nearby levels")
    expect tab.texts(css(".peers li")) == [
      "Feb 3, 2027: 4.50 L/min at 200.40 m",
      "Feb 2, 2027: 5.00 L/min at 200.00 m",
      "Feb 1, 2027: 4.00 L/min at 199.80 m",
    ]
  })
}

test "the plot follows the dam's settings, and leaves a reading that isn't normal out of the band" {
  play(() => {
    dam = sample_dam()
    set_tolerance(dam.eve, 10.00, 0)
    dam.judge(dam.rounds[0], dam.toe, :concern)
    tab = dam.ann.open_tab("/drains/{dam.toe}")

    // The levels run from 189.80 m to 220 m. The band is 4.50 to 12 L/min, from 200 m to 210 m.
    expect tab.attribute(css("path.band"), "d") == "M33.77,0.00 66.92,0.00 66.92,62.50 33.77,62.50Z"
    expect tab.count(css(".level-plot .dot.peer")) == 3
    expect place_of(tab, ".level-plot .dot.concern") == "33.1, 66.7"
  })
}

test "too little flow for a high lake is explained by a lower one" {
  play(() => {
    dam = sample_dam()
    for day in [5, 6] {
      dam.judge(report_on(dam.ann, day, 210, [(dam.toe, 12)]), dam.toe, :normal)
    }

    _ = report_on(dam.ann, 11, 210.00, [(dam.toe, 4.60)])
    tab = dam.ann.open_tab("/drains/{dam.toe}")
    expect tab.has_text(css(".remark"), "with the lake 9.60 m lower, at 200.40 m.")
  })
}

test "an earlier reading is shown with the band as it stood then" {
  play(() => {
    dam = sample_dam()
    tab = dam.ann.open_tab("/drains/{dam.toe}")
    expect tab.is_disabled("Later reading")
    tab.click("Earlier reading")
    expect tab.address() == "/drains/{dam.toe}?round={dam.rounds[3]}"
    expect tab.is_focused("Earlier reading")
    tab.click("Feb 3, 2027, 8:00 AM")
    expect explanation(tab)
      == "It has 1 earlier accepted reading with the lake between 199.90 m and 200.90 m, and a comparison takes 3."
    expect tab.attribute(css("path.band"), "d") == ""
    expect tab.count(css(".level-plot .dot.later")) == 2
  })
}

test "a faulty reading is in the table, but not on the plot, and isn't taken for the latest" {
  play(() => {
    dam = sample_dam()
    dam.judge(report_on(dam.ann, 11, 20.01, [(dam.weir, 250.00)]), dam.weir, :faulty)
    _ = report_on(dam.ann, 5, 200.00, [(dam.weir, 1.00)])
    tab = dam.ann.open_tab("/drains/{dam.weir}")
    expect tab.count(css(".level-plot .dot")) == 6
    expect explanation(tab).starts_with("That's within the band of 1.80 to 3.30")
    expect table_rows(tab)[..3] == [
      "Feb 11, 2027, 8:00 AM | ann | 20.01 | 250.00 | None | No comparison | Set aside as faulty",
      "Feb 10, 2027, 8:00 AM | ann | 200.10 | 2.50 | 1.80 to 3.30 | In its band | Waiting for review",
      "Feb 5, 2027, 8:00 AM | ann | 200.00 | 1.00 | 1.80 to 3.30 | Below its band | Waiting for review",
    ]
    tab.click("Feb 5, 2027, 8:00 AM")
    expect explanation(tab).starts_with("That's 0.80 L/min below the band")
  })
}

test "a drain that has no readings, a reading that has gone and a wrong address are all explained" {
  play(() => {
    eve = engineer()
    toe = add_drain(eve, "Toe")
    tab = eve.open_tab("/drains/{toe}")
    expect tab.is_visible("Nobody has measured this drain yet.")
    tab.visit("/drains/{toe}?round=gone")
    expect tab.is_visible("That reading has been deleted.")
    tab.visit("/drains/nowhere")
    expect tab.is_visible("There's no such drain.")
  })
}

test "an engineer gives a verdict and then another, and everyone sees both" {
  play(() => {
    dam = sample_dam()
    office = dam.eve.open_tab("/drains/{dam.weir}", browser: "office")
    phone = dam.ann.open_tab("/drains/{dam.weir}")
    expect phone.texts(css(".verdicts li")) == ["Waiting for review"]
    expect phone.count(css(".verdict-form")) == 0
    office.click("Accept as normal")
    office.type("Your note", "It rained all week")
    office.click("Not normal")
    expect office.value("Your note") == ""
    wait(15s)
    expect phone.texts(css(".verdicts li")) == [
      "Not normal Engineer, Mar 1, 2027, 9:00 AM It rained all week",
      "Accepted as normal Engineer, Mar 1, 2027, 9:00 AM",
    ]
  })
}

fn verdict(tab: BrowserTab) -> Text { copy tab.texts(css(".verdicts .status"))[0] }

test "the reading that's set aside stays on the screen, so a second press can't hit another" {
  play(() => {
    dam = sample_dam()
    tab = dam.eve.open_tab("/drains/{dam.weir}")
    tab.click("Faulty")
    wait(1s)
    tab.click("Faulty")
    expect table_rows(tab).count(row => row.ends_with("Set aside as faulty")) == 1
    expect tab.is_visible("2.50 L/min, with the lake at 200.10 m")
  })
}

test "after any verdict, the screen shows it beside the reading that got it" {
  play(() => {
    dam = sample_dam()
    tab = dam.eve.open_tab("/drains/{dam.weir}{each("", "?round={dam.latest}")}")
    (button, expected) = each(
      ("Accept as normal", "Accepted as normal"),
      ("Not normal", "Not normal"),
      ("Faulty", "Set aside as faulty"),
    )

    tab.click(button)
    expect tab.is_visible("2.50 L/min, with the lake at 200.10 m") and verdict(tab) == expected
  })
}

test "an engineer's note waits for them while they look elsewhere, and goes once it's saved" {
  play(() => {
    dam = sample_dam()
    tab = dam.eve.open_tab("/drains/{dam.toe}")
    tab.type("Your note", "Look for silt")
    match each(1, 2, 3) {
      1 => {
        tab.click("Earlier reading")
        expect tab.value("Your note") == ""
        tab.click("Later reading")
      }
      2 => {
        tab.click("ann's round")
        tab.click("Toe")
      }
      else => tab.reload()
    }

    expect tab.value("Your note") == "Look for silt"
    (button, label) = each(("Not normal", "Not normal"), ("Faulty", "Set aside as faulty"))
    tab.click(button)
    expect tab.texts(css(".verdicts li"))
      == ["{label} Engineer, Mar 1, 2027, 9:00 AM Look for silt"]
    expect tab.value("Your note") == "" and not tab.has_text(css("body"), "been saved")
    tab.reload()
    expect tab.value("Your note") == "" and not tab.has_text(css("form"), "Look for silt")
  })
}

test "a note stays with its own reading when a newer one takes that one's place" {
  play(() => {
    dam = sample_dam()
    tab = dam.eve.open_tab("/drains/{dam.toe}")
    tab.type("Your note", "Look for silt")
    _ = report_on(dam.ann, 11, 200.00, [(dam.toe, 4.00)])
    wait(15s)
    expect tab.value("Your note") == ""
    tab.click("Earlier reading")
    expect tab.value("Your note") == "Look for silt"
  })
}

test "an engineer is asked before accepting a reading that's outside its band or cloudy" {
  play(() => {
    dam = sample_dam()
    _ = amend(dam.ann, dam.latest, it => it.entries[1].is_cloudy = true)
    tab = dam.eve.open_tab("/drains/{if each(true, false) { dam.toe } else { dam.weir }}")
    tab.click("Accept as normal")
    tab.click("Cancel")
    expect verdict(tab) == "Waiting for review"
    tab.click("Accept as normal")
    tab.click("Accept anyway")
    expect verdict(tab) == "Accepted as normal"
  })
}

test "the question about one reading says that the band won't widen just if it's covered" {
  play(() => {
    toe = half_covered_toe()
    toe.add(9, 20.00, level: 205.00)
    toe.add(10, 20.00)
    tab = toe.eve.open_tab("/drains/{toe.id}")
    tab.click("Accept as normal")
    expect question(tab)
      == "It's outside its band, or its water was cloudy. Its baseline covers it, so accepting it won't widen the band at its level."
    tab.click("Cancel")
    tab.click("Earlier reading")
    tab.click("Accept as normal")
    expect question(tab).ends_with("Later flows like it may then count as normal.")
  })
}

test "that answer doesn't stand if the baseline is withdrawn while the question is open" {
  play(() => {
    toe = creeping_toe()
    toe.add(7, 9.00)
    tab = toe.eve.open_tab("/drains/{toe.id}")
    tab.click("Accept as normal")
    request_as(toe.eve, toe.id, :withdraw(january(1)))
    tab.click("Accept anyway")
    expect toe.standing(7) == "above 4.50 to 5.94" and toe.on(7).verdict is none
  })
}

test "Accept is stopped once if the reading was corrected or replaced while it was on the screen" {
  play(() => {
    dam = sample_dam()
    tab = dam.eve.open_tab("/drains/{dam.weir}")
    if each(true, false) {
      _ = amend(dam.ann, dam.latest, it => it.entries[1].flow = 2.60)
    } else {
      _ = report_on(dam.ann, 11, 200.10, [(dam.weir, 2.60)])
    }

    wait(15s)
    expect tab.is_visible("2.60 L/min, with the lake at 200.10 m")
    tab.click("Accept as normal")
    expect tab.has_text(css("body"), "has changed since") and verdict(tab) == "Waiting for review"
    tab.click("Accept as normal")
    expect verdict(tab) == "Accepted as normal"
  })
}

test "Accept is stopped once if the round's weather or note changed, and both are shown" {
  play(() => {
    dam = sample_dam()
    tab = dam.eve.open_tab("/drains/{dam.weir}")
    is_weather = each(true, false)
    _ = amend(dam.ann, dam.latest, it => {
      if is_weather { it.weather = :heavy_rain } else { it.note = "The spillway was running" }
    })

    wait(15s)
    expect tab.has_text(
      css(".reading"),
      if is_weather { "Heavy rain" } else { "On the round: The spillway was running" },
    )
    tab.click("Accept as normal")
    expect tab.has_text(css("body"), "has changed since") and verdict(tab) == "Waiting for review"
    tab.click("Accept as normal")
    expect verdict(tab) == "Accepted as normal"
  })
}

test "the plots over time have each flow, its own band and the lake" {
  play(() => {
    dam = sample_dam()
    tab = dam.ann.open_tab("/drains/{dam.toe}")

    // They cover eleven days, from the 31st of January to the 11th.
    expect tab.texts(css(".flow-plot .tick.across")) == ["Feb 1", "Feb 4", "Feb 7", "Feb 10"]
    expect place_of(tab, ".flow-plot .dot.above") == "90.9, 8.3"
    expect tab.count(css(".flow-plot .dot.no_comparison")) == 4
    expect tab.attribute(css(".band-bars"), "d") == "M90.91,70.00 90.91,54.17"
    expect place_of(tab, ".lake-plot .core") == "90.9, 92.9"
    expect tab.attribute(css(".water"), "d")
      == "M9.09,95.54 18.18,93.75 27.27,90.18 36.36,4.46 90.91,92.86 90.91,100.00 9.09,100.00Z"

    _ = report_on(dam.ann, -600, 200.00, [(dam.toe, 4.00)])
    tab.reload()
    expect tab.texts(css(".flow-plot .tick.across"))
      == ["Jul 2025", "Jan 2026", "Jul 2026", "Jan 2027"]
  })
}
