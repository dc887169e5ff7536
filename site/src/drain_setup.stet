// Adding, renaming and retiring drains.
import editing { Draft }
import icons { Icon }
import widgets/dialog
import ../../src/drains { Details, Drain }
import ./layout { Field }

pub view DrainSetup(all_drains: [Drain]) {
  if all_drains.is_empty() {
    <p class="empty">"Add each drain, in the order that attendants walk past them."</p>
  }
  <ul class="list drain-list">
    for drain in all_drains { <DrainRow drain={drain}/> }
  </ul>
  <NewDrainForm/>
}

view DrainRow(drain: Drain) {
  live details = drain.details
  var is_editing = false

  <li>
    <div>{@details.name} <small>{@details.location}</small></div>
    if @details.is_retired { <span class="badge">"Retired"</span> }
    <button class="ghost small" aria-label="Edit {@details.name}" on.click={@is_editing = true}>
      "Edit"
    </button>
    if @is_editing {
      <DrainEditor drain={drain} on.close={@is_editing = false}/>
    }
  </li>
}

view NewDrainForm() {
  <form
    class="inline-form"
    key={1}
    on.submit={
      _ = await Server.drains.add(form)
      form.reset()
    }
  >
    <Field label="New drain" name="name" required autocomplete="off"/>
    <Field label="Where it is" name="location" autocomplete="off"/>
    <button><Icon name={icons.plus}/>"Add drain"</button>
  </form>
}

view DrainEditor(drain: Drain, on.close) {
  var draft = Draft.of(drain.details)

  <dialog.Dialog aria-label="Edit this drain" on.close={on.close()}>
    <form
      edits={edit @draft}
      key={drain.id}
      on.submit={
        await Server.drains.update(drain.id, form)
        on.close()
      }
    >
      <h2>"Edit this drain"</h2>
      <Field label="Name" value={edit @draft.name} required/>
      <Field label="Location" value={edit @draft.location}/>
      <div class="field">
        <label><input type="checkbox" checked={edit @draft.is_retired}/> "Retired"</label>
        <small class="muted">
          "A retired drain is left off new rounds. Its readings are kept."
        </small>
      </div>
      <footer>
        <button type="button" on.click={on.close()}>"Cancel"</button>
        <button class="primary">"Save drain"</button>
      </footer>
    </form>
  </dialog.Dialog>
}
