// Scenes in which a baseline decides how a drain's readings compare.
import test_tabs { BrowserTab, css, open_blank_tab }
import extra/data_table
import server/scenarios { wait }
import ./drains { add_drain }
import ./main { play }
import ./on_screen { tick }
import ./people { invited }
import ./sample_drain {
  creeping_toe, half_covered_toe, january, new_toe, noon, request_as, setting,
}
import ./rounds

with scenarios, test_tabs

test "accepted readings don't widen the band of a baseline that has ended, so creep is caught" {
  play(() => {
    toe = creeping_toe()
    expect toe.standing(6) == "above 4.50 to 5.50" and toe.on(6).peer_count == 3
    expect toe.ann.open_tab("/").is_visible("Normal at this level is 4.50 to 5.50.")
    expect toe.ann.send(Server.rounds.list(data_table.Query {})).rows.map(it => it.outside_count)
      == [1, 0, 0, 0, 0, 0]
  })
}

test "after a repair the old flows are left out, except for a reading from before it" {
  play(() => {
    toe = new_toe()
    toe.set(10)
    toe.accept([1, 2, 3], 20.00)
    toe.add(10, 4.00)
    expect toe.standing(10) == "no comparison"
    toe.accept([11, 12, 13], 4.00)
    toe.add(14, 19.00)
    toe.add(9, 20.00)
    expect toe.standing(14) == "above 3.60 to 4.40"
    expect toe.standing(9) == "within 18.00 to 22.00"
  })
}

test "a baseline changes nothing at another drain" {
  play(() => {
    toe = new_toe()
    request_as(toe.eve, add_drain(toe.eve, "Weir"), setting(january(3)))
    toe.accept([1, 2, 3, 4], 4.00)
    expect toe.standing(4) == "within 3.60 to 4.40" and toe.on(4).under is none
  })
}

test "where a baseline has too few readings, all since its first day count" {
  play(() => {
    toe = half_covered_toe()
    expect toe.standing(8) == "within 9.00 to 13.20" and toe.on(8).facts.coverage is :uncovered
    expect toe.eve.open_tab("/review").is_visible("Accept 1 routine reading")
  })
}

test "a covered flow only looks ordinary if one like it was accepted on the baseline's days" {
  play(() => {
    toe = half_covered_toe()
    toe.add(9, 10.00)
    toe.add(10, 12.00)
    expect toe.standing(each(9, 10)) == "above 3.60 to 4.40"
    expect toe.on(9).ordinary_at == 205.00 and toe.on(10).ordinary_at is none
  })
}

test "a verdict is refused if a baseline has marked the reading, or changed how it's covered" {
  play(() => {
    toe = new_toe()
    toe.accept([1, 3], 4.00)
    toe.accept([2], 40.00)
    toe.accept([4, 5], 12.00)
    toe.add(6, 12.00)
    tab = toe.eve.open_tab("/review")
    expect tab.is_visible("Accept 1 routine reading")
    tick(tab, :all)
    (last, hung_on) = each((3, some(noon(2))), (2, none))
    request_as(invited("bo", :engineer).0, toe.id, setting(january(1), last_day: january(last)))
    wait(15s)
    expect toe.standing(6) == "within 3.60 to 44.00" and toe.on(6).hangs_on?.taken_at == hung_on
    tab.click("Accept selected")
    expect tab.has_text(css("body"), "changed since") and toe.on(6).verdict is none
  })
}

fn feedback(tab: BrowserTab) -> Text { tab.texts(css(".stop-standing")).join("") }

test "the form has the band that the reading would get, or none from before a baseline began" {
  play(() => {
    toe = new_toe()
    toe.accept([1, 2, 3], 20.00)
    toe.set(10)
    tab = toe.ann.open_tab("/report")
    tab.type("Lake level (m)", "200")
    tab.type("Flow of Toe", "4")
    tab.type("Time", "2026-01-09T23:59")
    expect feedback(tab) == ""
    tab.type("Time", "2026-01-10T00:00")
    expect feedback(tab) == "No comparison"
  })
}

test "the form has the baseline's band where that covers the level, and the wider one elsewhere" {
  play(() => {
    toe = half_covered_toe()
    toe.accept([9], 9.00)
    tab = toe.ann.open_tab("/report")
    tab.type("Flow of Toe", "20")
    tab.type("Lake level (m)", "200")
    expect feedback(tab).contains("Normal here is 3.60 to 4.40.")
    tab.type("Lake level (m)", "205")
    expect feedback(tab).contains("Normal here is 9.00 to 13.20.")
  })
}
