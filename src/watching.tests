// Scenes in which an engineer has a drain watched, and leaves a note for the attendants.
import test_tabs { css }
import server/scenarios { checkpoint, move_clock, wait }
import ./drain_record
import ./main { play }
import ./reviewing { give }
import ./sample_dam { facts_in }
import ./sample_drain { SampleDrain, new_toe, noon, toe_with }

with scenarios, test_tabs

// Whether the overview and the form for a round have the note. Either both do, or neither does.
fn shows_note(toe: SampleDrain) -> Bool {
  tab = toe.ann.open_tab("/")
  on_overview = tab.texts(css(".watch-note"))
  tab.click("Report")
  on_form = tab.texts(css(".stop-advice"))
  tab.close()
  if on_overview.is_empty() and on_form.is_empty() { return false }
  expect on_overview == ["The engineer is watching this drain. Check the sump"]
  expect on_form == ["From the engineer: Check the sump"]
  true
}

// The 4th has just been marked as not normal, and the 5th is routine.
fn watched_toe() -> SampleDrain {
  toe = new_toe()
  toe.accept([1, 2, 3], 4.00)
  toe.add(4, 9.00)
  toe.add(5, 4.00)
  give(toe.eve, :concern, [toe.on(4).facts], "Check the sump")
  toe
}

test "accepting readings that were taken before a verdict of not normal leaves its note" {
  play(() => {
    toe = watched_toe()
    toe.eve.open_tab("/review").click("Accept 1 routine reading")
    expect toe.on(5).verdict == :normal and shows_note(toe)
    toe.accept([6], 4.00)
    expect shows_note(toe)
  })
}

test "the note goes once a reading that was taken since is accepted, and not before" {
  play(() => {
    toe = watched_toe()
    toe.judge(5, :normal)
    move_clock(1h)
    tab = toe.ann.open_tab("/report")
    tab.type("Lake level (m)", "200")
    tab.type("Flow of Toe", "4")
    tab.click("Report round")
    expect tab.is_visible("Round of Mar 1, 2027, 10:00 AM") and shows_note(toe)
    toe.eve.open_tab("/review").click("Accept 1 routine reading")
    expect not shows_note(toe)
  })
}

test "another verdict on the watched reading ends the watch at once" {
  play(() => {
    toe = watched_toe()
    toe.judge(5, :normal)
    toe.judge(4, each(:faulty, :normal))
    expect not shows_note(toe)
  })
}

fn server_time() -> Moment { Moment.epoch() + Duration.from_ms(checkpoint().at) }

// A round may be dated up to ten minutes ahead, for a phone whose clock is fast.
test "a reading ends a watch only if it's dated after the verdict, and accepted after it" {
  play(() => {
    toe = new_toe()
    toe.add(4, 9.00)
    ahead = toe.report_at(server_time() + 5m, 4.00)
    give(toe.eve, :normal, facts_in(toe.eve, ahead))
    give(toe.eve, :concern, [toe.on(4).facts], "Check the sump")
    expect shows_note(toe)

    verdict = toe.eve.send(Server.drain_record.reviews(toe.round_on(4), toe.id))[0]
    gap = each(-1ms, 0ms, 1ms)
    give(toe.eve, :normal, facts_in(toe.eve, toe.report_at(verdict.given_at + gap, 4.00)))
    expect shows_note(toe) == (gap <= 0ms)
  })
}

test "a watch goes by a round's own time, even if a fast clock dated it after the verdict" {
  play(() => {
    toe = new_toe()
    toe.add(4, 9.00)
    ahead = toe.report_at(server_time() + 5m, 4.00)
    give(toe.eve, :concern, [toe.on(4).facts], "Check the sump")
    expect shows_note(toe)
    wait(1s)
    give(toe.eve, :normal, facts_in(toe.eve, ahead))
    expect not shows_note(toe)
  })
}

test "a watch whose note is blank is on the card, and says nothing on the form" {
  play(() => {
    toe = toe_with([4.00, 4.00, 4.00], waiting: [4.00])
    give(toe.eve, :concern, [toe.on(4).facts], "   ")
    tab = toe.ann.open_tab("/")
    expect tab.texts(css(".watch-note")) == ["The engineer is watching this drain."]
    tab.click("Report")
    expect tab.is_visible("Flow of Toe") and not tab.has_text(css("form"), "From the engineer")
  })
}
