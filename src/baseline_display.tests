// What the card, the panel and the plots show of a baseline.
import test_tabs { BrowserTab, css }
import time
import server/scenarios { wait }
import ./drains { retire }
import ./main { play }
import ./reporting { february }
import ./sample_dam { sample_dam }
import ./sample_drain { creeping_toe, half_covered_toe, january, new_toe, request_as, setting }

with scenarios, test_tabs

fn notes(tab: BrowserTab) -> List<Text> { tab.texts(css(".baseline-note")) }

fn tips(tab: BrowserTab, selector: Str) -> List<Text> {
  List.filled_by(tab.count(css(selector)), i => {
    tab.attribute(css("{selector}:nth-child({i + 1} of {selector})"), "data-tip")
      else panic("it has a tip")
  })
}

fn days_of(tab: BrowserTab, selector: Str) -> List<Text> {
  tips(tab, selector).map(tip => Text(tip.cut(',').0))
}

const uncovered = "The baseline doesn't cover this lake level"

test "a card says that its band is still learning, unless its reading is past a last day" {
  play(() => {
    toe = creeping_toe()
    tab = toe.ann.open_tab("/")
    expect notes(tab) == ["Baseline from Jan 1, 2026 to Jan 3, 2026"]
    toe.set(1, last: 6)
    wait(15s)
    expect notes(tab) == ["Baseline from Jan 1, 2026 to Jan 6, 2026", "Band still learning"]
    toe.set(1)
    wait(15s)
    expect notes(tab) == ["Baseline from Jan 1, 2026, with no last day", "Band still learning"]
    request_as(toe.eve, toe.id, :withdraw(january(1)))
    wait(15s)
    expect notes(tab) == ["Band still learning"] and tab.is_visible("In its band")
  })
}

test "the card and the panel say when the baseline doesn't cover the level" {
  play(() => {
    toe = half_covered_toe()
    tab = toe.ann.open_tab(each("/", "/drains/{toe.id}"))
    expect notes(tab) == ["Baseline from Jan 1, 2026 to Jan 5, 2026", uncovered]
    toe.add(9, 10.00)
    wait(15s)
    expect notes(tab) == ["Baseline from Jan 1, 2026 to Jan 5, 2026"]
    expect tab.has_text(css(".remark"), "This flow only looks ordinary.")
  })
}

test "the plot against level has the baseline's band, and sets apart the readings left out" {
  play(() => {
    toe = new_toe()
    toe.accept([1], 8.00)
    toe.accept([2, 3, 4], 4.00)
    toe.accept([5], 6.00)
    toe.accept([6], 6.00, level: 201.00)
    toe.add(7, 6.00, level: 201.00)
    toe.add(8, 4.00)
    toe.set(2, last: 4)
    tab = toe.ann.open_tab("/")
    expect tab.count(css(".speck.left-out")) == 3 and tab.count(css(".speck")) == 6
    tab.click("Toe")

    // The levels run from 199.50 m to 201.50 m, and the flows up to 8. The band is 3.60 to 4.40.
    expect tab.attribute(css("path.band"), "d") == "M0.00,45.00 50.50,45.00 50.50,55.00 0.00,55.00Z"
    expect days_of(tab, "circle.left-out") == ["Jan 1", "Jan 5", "Jan 6"]
    expect days_of(tab, "circle.peer") == ["Jan 2", "Jan 3", "Jan 4"]
    tab.click("Earlier accepted readings at nearby levels")
    expect tab.count(css(".peers li")) == 3 and tab.is_visible("Left out by the baseline")

    // The baseline doesn't cover the 7th, and hadn't begun on the 1st.
    tab.click("Earlier reading")
    expect days_of(tab, "circle.left-out") == ["Jan 1"] and days_of(tab, "circle.peer") == ["Jan 6"]
    tab.click("Jan 1, 2026, 12:00 PM")
    expect tab.count(css(".left-out")) == 0 and notes(tab).is_empty()
  })
}

const purple = "Purple dots are readings left out by a baseline."

test "the overview says what its purple dots are, only while it has some" {
  play(() => {
    toe = new_toe()
    toe.accept([1, 2, 3, 4, 5], 4.00)
    tab = toe.ann.open_tab("/")
    expect not tab.screen().lower_ascii().contains("purple")
    toe.set(1, last: 3)
    wait(15s)
    expect tab.texts(css(".legend")) == [purple] and tab.count(css(".speck.left-out")) == 2

    // This baseline leaves nothing out.
    toe.set(1, last: 5)
    wait(15s)
    expect tab.count(css(".legend")) == 0 and tab.count(css(".left-out")) == 0
  })
}

test "it says so once, however many drains have them, and not for one that's retired" {
  play(() => {
    dam = sample_dam()
    for id in [dam.toe, dam.weir] { request_as(dam.eve, id, setting(time.date(february(2)))) }
    tab = dam.ann.open_tab("/")
    expect tab.texts(css(".legend")) == [purple] and tab.count(css(".speck.left-out")) == 2
    retire(dam.eve, dam.toe, "Toe")
    retire(dam.eve, dam.weir, "Weir")
    wait(15s)
    expect tab.count(css(".legend")) == 0
  })
}

// From and to, as percentages of the plot's width.
fn shaded(tab: BrowserTab) -> List<Text> {
  tips(tab, "rect.baseline-days").map(tip => {
    numbers = ["x", "width"].map(name => {
      text = tab.attribute(css("rect[data-tip='{tip}']"), name) else panic("it has a place")
      text.replace("%", "").to_float() else panic("it's a percentage")
    })

    "{numbers[0].to_fixed(0)} to {(numbers[0] + numbers[1]).to_fixed(0)}"
  })
}

test "the plot over time shades the days of each baseline that's in force" {
  play(() => {
    toe = new_toe()
    toe.accept([6, 14], 4.00)
    toe.set(4, last: 7)
    toe.set(9, last: 20)
    toe.set(9, last: 9)
    toe.set(11)
    request_as(toe.eve, toe.id, :withdraw(january(11)))
    toe.set(13)
    tab = toe.ann.open_tab("/drains/{toe.id}")

    // It covers ten days, from noon on the 5th.
    expect shaded(tab) == ["0 to 25", "35 to 45", "75 to 100"]
    expect tips(tab, "rect.baseline-days")[1] == "Baseline from Jan 9, 2026 to Jan 9, 2026"
  })
}

test "the plot over time reaches a baseline that has no readings yet, or ended before the first" {
  play(() => {
    toe = new_toe()
    toe.accept([6], 4.00)
    toe.set(1, last: 1)
    toe.set(10)
    expect shaded(toe.ann.open_tab("/drains/{toe.id}")) == ["0 to 10", "90 to 100"]
  })
}

test "a baseline at either end of the calendar is shown like any other" {
  play(() => {
    toe = creeping_toe()
    (first, last) = each(("0000-01-01", "0000-01-01"), ("0001-01-01", "9999-12-31"))
    days = [first, last].map(text => time.Date.parse(text) else panic("that's a day"))
    request_as(toe.eve, toe.id, setting(days[0], last_day: days[1], zone: "Asia/Tokyo"))
    tab = toe.ann.open_tab("/drains/{toe.id}")
    expect tab.count(css(".baselines li")) == 2 and shaded(tab).size == 2
  })
}
