// Scenes in which baselines are set and withdrawn on a drain's page.
import csv
import test_tabs { BrowserTab, css, open_blank_tab }
import time
import server/scenarios { kill, start, wait }
import ../share/units { Flow }
import ./account { sign_in_by_form }
import ./baselines
import ./main { play }
import ./on_screen { question }
import ./people { invited }
import ./reviewing { give }
import ./sample_dam { facts_in }
import ./sample_drain { SampleDrain, creeping_toe, january, new_toe, request_as, setting }

with scenarios, test_tabs

fn set_on_page(tab: BrowserTab, first: Str, last: Str = "", reason: Str = "Sound") {
  tab.type("First day", first)
  tab.type("Last day, if any", last)
  tab.type("Reason", reason)
  tab.click("Set baseline")
}

fn record(tab: BrowserTab) -> List<Text> { tab.texts(css(".baselines li > div")) }

fn change_count(toe: SampleDrain) -> Int {
  toe.ann.send(Server.baselines.record(toe.id)).revision.change_count
}

const one_cleared = "1 reading that's outside its band would no longer be outside."
const withdraw_first = "Withdraw the baseline from Jan 1, 2026 to Jan 3, 2026"
const signed = "by Engineer, Mar 1, 2027, 9:00 AM"

test "withdrawing a baseline asks about the alarm that it clears, and it stays on record" {
  play(() => {
    toe = creeping_toe()
    (office, phone) = (
      toe.eve.open_tab("/drains/{toe.id}", browser: "office"),
      toe.ann.open_tab("/drains/{toe.id}"),
    )
    expect record(phone) == ["Baseline from Jan 1, 2026 to Jan 3, 2026 Sound Set {signed} In force"]
    expect phone.count(css(".baselines :is(button, form)")) == 0
    office.click(withdraw_first)
    expect question(office) == one_cleared
    office.click("Cancel")
    expect toe.standing(6) == "above 4.50 to 5.50"
    office.click(withdraw_first)
    office.click("Withdraw anyway")
    wait(15s)
    expect toe.standing(6) == "within 4.50 to 5.94" and not office.is_visible(withdraw_first)
    expect record(phone)
      == ["Baseline from Jan 1, 2026 to Jan 3, 2026 Sound Set {signed} Withdrawn {signed}"]
  })
}

test "starting afresh after a repair asks first, and the drain is still being watched" {
  play(() => {
    toe = new_toe()
    toe.accept([1, 2, 3], 20.00)
    toe.add(10, 4.00)
    toe.judge(10, :concern)
    expect toe.standing(10) == "below 18.00 to 22.00"
    tab = toe.eve.open_tab("/drains/{toe.id}")
    set_on_page(tab, "2026-01-10", reason: "Grouted")
    expect question(tab) == one_cleared
    tab.click("Cancel")
    expect change_count(toe) == 0 and tab.value("Reason") == "Grouted"
    tab.click("Set baseline")
    tab.click("Set anyway")
    expect record(tab)
      == ["Baseline from Jan 10, 2026, with no last day Grouted Set {signed} In force"]
    expect toe.standing(10) == "no comparison" and tab.value("Reason") == ""
    tab.click("Drains")
    expect tab.is_visible("The engineer is watching this drain.")
  })
}

test "a baseline's days are whole by the engineer's own clock, on the form and in the download" {
  play(() => {
    (toe, tab) = (new_toe(), open_blank_tab())
    (zone, offset) = each(("America/Denver", "-07:00"), ("Asia/Kolkata", "+05:30"))
    tab.set_time_zone(zone)
    tab.visit("/drains/{toe.id}")
    sign_in_by_form(tab, "admin", "a-password")
    set_on_page(tab, "2026-01-02", last: "2026-01-03")
    accepted: List<(Text, Flow)> = [
      ("01T23:59", 9), ("02T00:00", 4), ("02T12:00", 4), ("03T23:59", 4), ("04T00:00", 9),
    ]
    for (clock, flow) in accepted {
      taken_at = time.parse("2026-01-{clock}:00{offset}") else panic("that's a time")
      give(toe.eve, :normal, facts_in(toe.eve, toe.report_at(taken_at, flow)))
    }

    tab.click("Report")
    tab.type("Time", "2026-01-05T12:00")
    tab.type("Lake level (m)", "200")
    tab.type("Flow of Toe", "8")
    expect tab.has_text(css(".stop-standing"), "Above its band Normal here is 3.60 to 4.40.")
    tab.click("Report round")
    rows = csv.rows(toe.ann.get("/readings.csv").body, ',')
    expect rows[6][4..9].join("|") == "8.00|3.60|4.40|3|above"
  })
}

test "the latest baseline that has begun counts, and one with the same first day is replaced" {
  play(() => {
    toe = new_toe()
    toe.accept([1, 2, 3], 4.00)
    toe.accept([10, 11, 12], 8.00)
    toe.set(1, last: 31)
    toe.set(10)
    toe.add(13, 4.00)
    expect toe.standing(13) == "below 7.20 to 8.80"
    tab = toe.eve.open_tab("/drains/{toe.id}")
    tab.click("Withdraw the baseline from Jan 10, 2026, with no last day")
    tab.click("Withdraw anyway")
    expect toe.standing(13) == "within 3.60 to 8.80"
    set_on_page(tab, "2026-01-01", last: "2026-01-03", reason: "Before the rise")
    expect question(tab) == "" and toe.standing(13) == "within 3.60 to 4.40"
    kill()
    start([])
    tab.reload()
    expect toe.standing(13) == "within 3.60 to 4.40"
    expect record(tab) == [
      "Baseline from Jan 1, 2026 to Jan 3, 2026 Before the rise Set {signed} In force",
      "Baseline from Jan 10, 2026, with no last day Sound Set {signed} Withdrawn {signed}",
      "Baseline from Jan 1, 2026 to Jan 31, 2026 Sound Set {signed} Replaced {signed}",
    ]
  })
}

test "the form says which field is wrong" {
  play(() => {
    toe = new_toe()
    tab = toe.eve.open_tab("/drains/{toe.id}")
    for (first, last, reason, expected) in [
      ("2026-01-01", "", " ", "Reason Give a reason."),
      ("2027-03-02", "", "Sound", "First day The first day can't be in the future."),
      (
        "2026-01-02",
        "2026-01-01",
        "Sound",
        "Last day, if any The last day can't be before the first.",
      ),
    ] {
      set_on_page(tab, first, last: last, reason: reason)
      expect tab.texts(css(".field:has(.field-error)")) == [expected]
    }

    expect change_count(toe) == 0 and tab.is_visible("This drain has never had a baseline.")
  })
}

test "a baseline is stopped once if another engineer's has come, whether or not the page has it" {
  play(() => {
    (toe, bo) = (new_toe(), invited("bo", :engineer).0)
    tab = toe.eve.open_tab("/drains/{toe.id}")
    if each(true, false) {
      request_as(bo, toe.id, setting(january(1), last_day: january(3)))
      wait(15s)
      set_on_page(tab, "2026-01-01")
    } else {
      tab.set_network(:late_request(20s))
      set_on_page(tab, "2026-01-01")
      request_as(bo, toe.id, setting(january(1), last_day: january(3)))
      wait(1m)
      tab.set_network(:ok)
    }

    expect tab.has_text(css("body"), "changed since") and change_count(toe) == 1
    wait(1m)
    tab.click("Set baseline")
    expect change_count(toe) == 2
  })
}

test "an answer doesn't cover an alarm or a baseline that comes while the question is open" {
  play(() => {
    toe = creeping_toe()
    tab = toe.eve.open_tab("/drains/{toe.id}")
    tab.click(withdraw_first)
    is_alarm = each(true, false)
    if is_alarm { toe.add(7, 5.60) } else { toe.set(20) }
    wait(15s)
    tab.click("Withdraw anyway")
    expect tab.has_text(css("body"), "changed since") and toe.standing(6) == "above 4.50 to 5.50"
    tab.click(withdraw_first)
    expect question(tab)
      == if is_alarm {
        "2 readings that are outside their band would no longer be outside."
      } else {
        one_cleared
      }
  })
}
