// The screens for reporting a round, and for correcting one.
import drafts
import editing { Draft }
import form_state
import router
import widgets/toasts
import ../../src/guidance { Route }
import ../../src/reporting { Entry, Sheet }
import ../../src/rounds
import ./layout { Shell }
import ./sheet_fields { SheetFields }

view ReportScreen() at "/report" in Shell {
  live route = await Server.guidance.route()

  <title>"Report a round"</title>
  <hgroup>
    <h1>"Report a round"</h1>
    <p>"Read the lake gauge, and then each drain. Leave out any that you didn't measure."</p>
  </hgroup>
  if @route.stops.all(stop => stop.drain.details.is_retired) {
    <p class="empty">"There are no drains to measure yet. An engineer adds them under Setup."</p>
  } else {
    <ReportForm route={@route}/>
  }
}

view ReportForm(route: Route) {
  var suggested_time = this_minute()
  var draft = Draft<Sheet>.blank().preset((edit new) => {
    new.taken_at.set(@suggested_time)
    in_use = route.stops.filter(stop => not stop.drain.details.is_retired)
    new.entries.set(in_use.map(stop => Entry { drain_id: stop.drain.id }))
  })

  // The screen may be left open for days, so the time keeps up until they start to fill it in, when
  // the draft stops following its preset. Timers stand still while a device sleeps, so each event
  // that comes just before an entry calls this too.
  fn suggest_now() { @suggested_time = this_minute() }

  task follow_clock {
    loop {
      await sleep(1s)
      suggest_now()
    }
  }

  // Another tab may continue the draft or discard it. That empties this form but leaves its time
  // standing, so it's started over with a new key. One that's emptied by hand keeps its time.
  var form_key = 1
  var was_filled = false
  var last_entered: Draft<Sheet>? = none
  live is_filled = form_state.is_dirty("round")

  task start_over {
    restart on @is_filled

    if @was_filled and not @is_filled and @last_entered != @draft { @form_key += 1 }
    @was_filled = @is_filled
  }

  <form
    id="round"
    class="sheet-form"
    edits={edit @draft}
    key={@form_key}
    on.input={@last_entered = @draft}
    on.focusin={suggest_now()}
    on.pointerdown={suggest_now()}
    on.keydown={suggest_now()}
    on.beforeinput={suggest_now()}
    on.submit={
      id = await Server.reporting.report(form)
      form.reset()
      toasts.show("Your round has been reported.", kind: :success)
      router.push("/rounds/{id}")
    }
  >
    // A round can take hours, and a phone may close the page meanwhile.
    <drafts.Autosave name="round"/>
    <SheetFields sheet={edit @draft} stops={route.stops} last_level={route.last_level}/>
    <footer><button class="primary">"Report round"</button></footer>
  </form>
}

// The field for a time has no seconds.
fn this_minute() -> Moment {
  now = Clock.now()
  now - Duration.from_ms(now.ms().floor_mod(60_000))
}

view CorrectScreen(id: Text) at "/rounds/{id}/correct" in Shell {
  live route = await Server.guidance.route()
  live round = await Server.rounds.one(id)
  live saved = await Server.reporting.sheet(id)
  live reviewed =
    @round.readings.filter(it => it.verdict is not none).map(it => copy it.facts.drain_id)
  var draft = Draft.of(@saved)

  // A verdict may arrive while they type. What it locks goes back to how it was saved.
  task undo_locked_edits {
    restart on @reviewed

    if not @round.is_locked { return }
    @draft.taken_at.set(@saved.taken_at)
    @draft.level.set(@saved.level)
    @draft.weather.set(@saved.weather)
    @draft.note.set(@saved.note)
    for entry in @saved.entries.filter(it => @reviewed.has(it.drain_id)) {
      position = @draft.entries.find_where(it => it.drain_id.text() == entry.drain_id) else continue
      @draft.entries[position].set(entry)
    }
  }

  <title>"Correct a round"</title>
  <h1>"Correct a round"</h1>
  <form
    class="sheet-form"
    edits={edit @draft}
    key={id}
    on.submit={
      await Server.reporting.correct(id, form)
      router.push("/rounds/{id}")
    }
  >
    if @round.is_locked {
      <p class="alert">
        "An engineer has reviewed part of this round. Those readings are locked, along with the round's time, lake level, weather and note."
      </p>
    }
    <SheetFields sheet={edit @draft} stops={@route.stops} reviewed={@reviewed}/>
    <footer>
      <button type="button" on.click={router.push("/rounds/{id}")}>"Cancel"</button>
      <button class="primary">"Save corrections"</button>
    </footer>
  </form>
}
