// The screens for reporting a round, and for correcting one.
import drafts
import editing { Draft }
import router
import widgets/toasts
import ../../src/guidance { Route }
import ../../src/reporting { Entry, Sheet }
import ../../src/rounds
import ./layout { Shell }
import ./round_clock { RoundClock, this_minute }
import ./sheet_fields { SheetFields }

view ReportScreen() at "/report" in Shell {
  live route = await Server.guidance.route()

  <title>"Report a round"</title>
  <hgroup>
    <h1>"Report a round"</h1>
    <p>"Read the lake gauge, and then each drain. Leave out any that you didn't measure."</p>
  </hgroup>
  if @route.stops.all(stop => stop.drain.details.is_retired) {
    <p class="empty">"There are no drains to measure yet. An engineer adds them under Setup."</p>
  } else {
    <ReportForm route={@route}/>
  }
}

view ReportForm(route: Route) {
  var minute = this_minute()
  var form_key = 1
  var draft = Draft<Sheet>.blank().preset((edit new) => {
    new.taken_at.set(@minute)
    in_use = route.stops.filter(stop => not stop.drain.details.is_retired)
    new.entries.set(in_use.map(stop => Entry { drain_id: stop.drain.id }))
  })

  <RoundClock
    form_id="round"
    draft={edit @draft}
    minute={edit @minute}
    on.start_over={@form_key += 1}
  >
    <form
      id="round"
      class="sheet-form"
      edits={edit @draft}
      key={@form_key}
      on.submit={
        id = await Server.reporting.report(form)
        form.reset()
        toasts.show("Your round has been reported.", kind: :success)
        router.push("/rounds/{id}")
      }
    >
      // A round can take hours, and a phone may close the page meanwhile.
      <drafts.Autosave name="round"/>
      <SheetFields sheet={edit @draft} stops={route.stops} last_level={route.last_level}/>
      <footer><button class="primary">"Report round"</button></footer>
    </form>
  </RoundClock>
}

view CorrectScreen(id: Text) at "/rounds/{id}/correct" in Shell {
  live route = await Server.guidance.route()
  live round = await Server.rounds.one(id)
  live saved = await Server.reporting.sheet(id)
  live reviewed =
    @round.readings.filter(it => it.verdict is not none).map(it => copy it.facts.drain_id)
  var draft = Draft.of(@saved)

  // A verdict may arrive while they type. What it locks goes back to how it was saved.
  task undo_locked_edits {
    restart on @reviewed

    if not @round.is_locked { return }
    @draft.taken_at.set(@saved.taken_at)
    @draft.level.set(@saved.level)
    @draft.weather.set(@saved.weather)
    @draft.note.set(@saved.note)
    for entry in @saved.entries.filter(it => @reviewed.has(it.drain_id)) {
      position = @draft.entries.find_where(it => it.drain_id.text() == entry.drain_id) else continue
      @draft.entries[position].set(entry)
    }
  }

  <title>"Correct a round"</title>
  <h1>"Correct a round"</h1>
  <form
    class="sheet-form"
    edits={edit @draft}
    key={id}
    on.submit={
      await Server.reporting.correct(id, form)
      router.push("/rounds/{id}")
    }
  >
    if @round.is_locked {
      <p class="alert">
        "An engineer has reviewed part of this round. Those readings are locked, along with the round's time, lake level, weather and note."
      </p>
    }
    <SheetFields sheet={edit @draft} stops={@route.stops} reviewed={@reviewed}/>
    <footer>
      <button type="button" on.click={router.push("/rounds/{id}")}>"Cancel"</button>
      <button class="primary">"Save corrections"</button>
    </footer>
  </form>
}
