// A round's time is the minute in which its form is first filled in, and from then on it stays.
//
// The form's draft has that time as a preset, which it follows only until the first entry. So the
// job here is to keep the preset at the current minute whenever the form is empty.
import editing { Draft }
import form_state
import ../../src/reporting { Sheet }

// The field for a time has no seconds.
pub fn this_minute() -> Moment {
  now = Clock.now()
  now - Duration.from_ms(now.ms().floor_mod(60_000))
}

// Goes around the form, and keeps `minute` current. `on.start_over` asks for a fresh form.
pub view RoundClock(
  form_id: Str,
  edit draft: Draft<Sheet>,
  edit minute: Moment,
  children: view(),
  on.start_over,
) {
  fn read_clock() { @minute = this_minute() }

  // The screen may be left open for days.
  task tick {
    loop {
      await sleep(1s)
      read_clock()
    }
  }

  // A form that has been emptied doesn't go back to its preset. That's right if they emptied it by
  // hand, but not if another tab continued or discarded its draft. `last_entered` tells those two
  // apart, since only in the first is the draft still as their last entry left it.
  var last_entered: Draft<Sheet>? = none
  var was_filled = false
  live is_filled = form_state.is_dirty(form_id)

  task notice_emptying {
    restart on @is_filled

    is_emptied = @was_filled and not @is_filled
    if is_emptied and @last_entered != @draft { on.start_over() }
    @was_filled = @is_filled
  }

  // Timers stand still while a device sleeps, so each event that comes just before an entry reads
  // the clock too.
  <div
    on.focusin={read_clock()}
    on.pointerdown={read_clock()}
    on.keydown={read_clock()}
    on.beforeinput={read_clock()}
    on.input={@last_entered = @draft}
  >
    children()
  </div>
}
