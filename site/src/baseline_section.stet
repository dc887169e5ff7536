// The record of a drain's baselines, and an engineer's controls for changing them.
import calls
import locale
import widgets/dialog
import widgets/toasts
import ../../src/baselines { Choice, Entry, Record, Request, Signature }
import ./layout { Field }
import ./wording { baseline_days }

pub view BaselineSection(record: Record, is_engineer: Bool) {
  live decision = calls.deciding_on(record.revision)

  // Returns false if the engineer was asked, and thought better of it.
  fn make(request: Request) -> Bool {
    cleared = await Server.baselines.alarms_cleared(record.revision.drain_id, request)
    if cleared > 0 and not await confirm_clearing(request, cleared) { return false }
    await Server.baselines.change(@decision.seen, request, cleared)
    done = if request is :withdraw(_) { "withdrawn" } else { "set" }
    toasts.show("The baseline has been {done}.", kind: :success)
    true
  }

  fn set(choice: Choice) -> Bool {
    zone = locale.zone_name() else fail calls.invalid("Your device doesn't give its time zone.")
    await make(:set(choice, zone))
  }

  <section class="baselines">
    <h2>"Baselines"</h2>
    <p class="muted">
      "A baseline says which days count as normal. With a last day, it stops later readings from widening the band. With none, it starts the band afresh."
    </p>
    if record.entries.is_empty() { <p class="empty">"This drain has never had a baseline."</p> }
    <ul class="list" aria-label="Baselines">
      for i, entry in record.entries key record.entries.size - i {
        <li>
          <Details entry={entry}/>
          if is_engineer and entry.fate is :in_force {
            <button
              class="ghost small"
              aria-label="Withdraw the baseline {baseline_days(entry.baseline)}"
              on.click={_ = await make(:withdraw(entry.baseline.first_day))}
            >
              "Withdraw"
            </button>
          }
        </li>
      }
    </ul>
    if is_engineer {
      <form
        class="inline-form"
        key={record.revision.drain_id}
        on.submit={if await set(form) { form.reset() }}
      >
        <Field label="First day" name="first_day" type="date" required/>
        <Field label="Last day, if any" name="last_day" type="date"/>
        <Field label="Reason" name="reason" required autocomplete="off"/>
        <button>"Set baseline"</button>
      </form>
      <small class="muted">
        "Both days are included, in your time zone. A baseline replaces any that has the same first day."
      </small>
    }
  </section>
}

fn confirm_clearing(request: Request, count: Int) -> Bool {
  verb = if request is :withdraw(_) { "Withdraw" } else { "Set" }
  readings =
    count.with_noun("reading that's outside its band", "readings that are outside their band")
  await dialog.confirm(
    "{verb} this baseline?",
    detail: "{readings} would no longer be outside.",
    accept: "{verb} anyway",
  )
}

view Details(entry: Entry) {
  <div class.muted={entry.fate is not :in_force}>
    <strong>"Baseline {baseline_days(entry.baseline)}"</strong>
    <p>{entry.reason}</p>
    <small>"Set by {signed(entry.set_by)}"</small>
    match entry.fate {
      :in_force => <small>"In force"</small>
      :replaced(signature) => <small>"Replaced by {signed(signature)}"</small>
      :withdrawn(signature) => <small>"Withdrawn by {signed(signature)}"</small>
    }
  </div>
}

fn signed(signature: Signature) -> Text { "{signature.engineer}, {locale.date_time(signature.at)}" }
