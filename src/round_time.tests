// Scenes about the time that the form gives a round. `move_clock` imitates a device's sleep, since
// it moves the date on while the page's timers stand still.
import test_tabs { BrowserTab }
import server/scenarios { checkpoint, move_clock, wait }
import ./main { play }
import ./sample_drain { new_toe }

with scenarios, test_tabs

// Report is opened at 08:29 on March 2, and the device wakes at 10:15 the next day.
fn woken_tab() -> BrowserTab {
  toe = new_toe()
  move_clock(23h + 29m)
  tab = toe.ann.open_tab("/report")
  expect tab.value("Time") == "2027-03-02T08:29"
  move_clock(25h + 46m)
  tab
}

test "a round that's begun just after the device wakes is dated then" {
  play(() => {
    tab = woken_tab()
    wait(each(0s, 5s))
    tab.type("Lake level (m)", "200")
    pass([:sleep(44), :stay_awake(4)])
    tab.type("Flow of Toe", "4")
    tab.click("Report round")
    expect tab.is_visible("Round of Mar 3, 2027, 10:15 AM")
  })
}

test "a time that's typed just after the device wakes is kept, and its field has that day's date" {
  play(() => {
    tab = woken_tab()
    tab.focus("Time")
    tab.type("Time", "{tab.value("Time").cut('T').0}T07:00")
    pass([:sleep(44), :stay_awake(4)])
    tab.type("Lake level (m)", "200")
    tab.type("Flow of Toe", "4")
    tab.click("Report round")
    expect tab.is_visible("Round of Mar 3, 2027, 7:00 AM")
  })
}

// Each way to put something in the form, apart from its time.
type Control = level | weather | flow | bucket | cloudy | drain_note | round_note

fn fill_in(tab: BrowserTab, control: Control) {
  match control {
    :level => tab.type("Lake level (m)", "200")
    :weather => tab.type("Weather", "Dry")
    :flow => tab.type("Flow of Toe", "4")
    :bucket => {
      tab.click("Time a bucket at Toe")
      tab.type("Litres collected", "5")
      tab.type("Seconds taken", "60")
      tab.click("Use 5.00 L/min")
    }
    :cloudy => tab.click("Toe is cloudy")
    :drain_note => tab.type("Note on Toe", "Silt")
    :round_note => tab.paste("Anything else that you saw", "Calm")
  }
}

type Gap = stay_awake(Quarters) | sleep(Minutes)
type Quarters = Int where 1 <= it <= 6  // of a minute
type Minutes = Int where 1 <= it <= 3_000
type Gaps = List<Gap> where it.size <= 3

fn pass(gaps: [Gap]) {
  for gap in gaps {
    match gap {
      :stay_awake(quarters) => wait(15s * quarters)
      :sleep(minutes) => {
        move_clock(1m * minutes)
        wait(1ms)  // Otherwise a bare key would reach the page before the new date does.
      }
    }
  }
}

// As the field shows it.
fn current_minute() -> Text {
  "{Moment.epoch() + Duration.from_ms(checkpoint().at)}".first_bytes(16)
}

// A control may have had the focus all along, so that one key fills it in.
table Focused | label: Str       | keystroke: Str {
  level       | "Lake level (m)" | "2"
  weather     | "Weather"        | "down"
  cloudy      | "Toe is cloudy"  | "space"
}

type Start = control(Control) | focused(Focused) | typed_time

// Begins to fill in the form after these gaps, and returns the time that the round should have.
fn begin(tab: BrowserTab, gaps: [Gap], start: Start) -> Text {
  if start is :focused(control) { tab.focus(control.label) }
  pass(gaps)
  minute = current_minute()
  match start {
    :control(control) => fill_in(tab, control)
    :focused(control) => tab.press(control.keystroke)
    :typed_time => {
      tab.type("Time", "2027-02-01T07:00")
      return "2027-02-01T07:00"
    }
  }

  minute
}

test "whichever control is used first after a sleep, the time is that minute" {
  set_time_limit(3m)
  play(() => {
    tab = new_toe().ann.open_tab("/report")
    start =
      each(Control.all.map(it => Start.control(it)) + Focused.all.map(it => Start.focused(it)))
    _ = begin(tab, [:sleep(1_500)], start)
    pass([:sleep(5), :stay_awake(1)])
    expect tab.value("Time") == "2027-03-02T10:00"
  })
}

type Sequel = go_on | empty_and_go_on | continue_draft | discard_draft

test "the time is the minute of the first entry, however time passes, and then it stays" (
  before: Gaps,
  start: Start,
  after: Gaps,
  sequel: Sequel,
  next: Control,
) {
  set_time_limit(3m)
  play(() => {
    toe = new_toe()
    wait(20s)  // so that the page's own minutes don't begin with the clock's
    tab = toe.ann.open_tab("/report")
    var expected = begin(tab, before, start)
    expect tab.value("Time") == expected

    if sequel is :empty_and_go_on { tab.type("Lake level (m)", "") }
    if sequel is :continue_draft | :discard_draft {
      wait(1m)
      tab.reload()
      pass(after)
      tab.click("Continue here")
    }

    if sequel is :discard_draft {
      tab.click("Discard")
      tab.click("Discard them all")
      expected = begin(tab, after, :control(next))
    }

    pass(after)
    fill_in(tab, next)
    expect tab.value("Time") == expected
  })
}

test "a form whose draft is continued or discarded in another tab starts over, time and all" {
  play(() => {
    toe = new_toe()
    tab = toe.ann.open_tab("/report")
    tab.type("Lake level (m)", "200")
    wait(2s)
    other = toe.ann.open_tab("/report")
    is_continued = each(true, false)
    other.click(if is_continued { "Continue here" } else { "Discard" })
    wait(2s)
    expect tab.value("Lake level (m)") == ""
    _ = begin(tab, [:sleep(1_500)], :control(:flow))
    expect tab.value("Time") == "2027-03-02T10:00"
    if is_continued { expect other.value("Time") == "2027-03-01T09:00" }
  })
}

test "a form that's emptied by hand keeps its time" {
  play(() => {
    tab = new_toe().ann.open_tab("/report")
    control = each(Control.level, :weather, :cloudy)
    fill_in(tab, control)
    match control {
      :level => tab.type("Lake level (m)", "")
      :weather => tab.type("Weather", "Not noted")
      else => tab.click("Toe is cloudy")
    }

    _ = begin(tab, [:sleep(5), :stay_awake(1)], :control(:flow))
    expect tab.value("Time") == "2027-03-01T09:00"
  })
}
