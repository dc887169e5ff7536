// Where an engineer sets up the dam.
import editing { Draft }
import widgets/toasts
import ../../src/account
import ../../src/dam { Settings }
import ../../src/drains
import ./drain_setup { DrainSetup }
import ./layout { Field, Shell }
import ./logbook_import { LogbookImport }
import ./logbook_list { LogbookList }

view SetupScreen() at "/setup" in Shell {
  live me = await Server.account.me()
  live settings = await Server.dam.settings()
  live all_drains = await Server.drains.list()

  <title>"Setup"</title>
  <h1>"Setup"</h1>
  if @me.is_engineer {
    <div class="columns">
      <section class="wide">
        <h2>"Drains"</h2>
        <DrainSetup all_drains={@all_drains}/>
      </section>
      <section>
        <h2>"The dam and its bands"</h2>
        <SettingsForm settings={@settings}/>
      </section>
    </div>
    <section class="logbook">
      <h2>"Copy in an old logbook"</h2>
      <LogbookImport all_drains={@all_drains}/>
    </section>
    <section class="logbook">
      <h2>"Logbooks that you've copied in"</h2>
      <LogbookList/>
    </section>
  } else {
    <p class="empty">"Only an engineer can set up the dam."</p>
  }
}

view SettingsForm(settings: Settings) {
  var draft = Draft.of(settings)

  <form
    edits={edit @draft}
    key={1}
    on.submit={
      await Server.dam.update(form)
      toasts.show("Saved. Every reading is now compared in this way.", kind: :success)
    }
  >
    <Field label="Dam's name" value={edit @draft.name} required/>
    <Field
      label="Nearby means within (m)"
      hint="A reading is compared with earlier accepted ones whose lake level was this close, up or down."
      inputmode="decimal"
      value={edit @draft.reach}
      required
    />
    <Field
      label="Margin (%)"
      hint="A band runs from the lowest of their flows to the highest, with this much more at each end."
      inputmode="numeric"
      value={edit @draft.margin}
      required
    />
    <footer><button class="primary">"Save settings"</button></footer>
  </form>
}
