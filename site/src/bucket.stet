// Many drains are measured by timing how long a bucket takes to fill. This does the sum.
import icons { Icon }
import widgets/menus
import ../../share/units { Flow, LitresAMinute }
import ./wording { litres }

type Amount = Decimal(2) where 0.01 <= it <= 100_000, "Enter a number from 0.01 to 100,000."

fn flow_from(volume: Amount?, seconds: Amount?) -> Flow? {
  Flow.of(try LitresAMinute.from_ratio((try volume).units * 60, (try seconds).units, :half_up))
}

// An attendant carries one bucket all round, so its size is kept from drain to drain.
var bucket_size: Amount? = none

pub view BucketButton(drain_name: Str, on.flow: Flow) {
  var seconds: Amount? = none
  live flow = flow_from(@bucket_size, @seconds)

  fn use_flow() {
    on.flow(@flow else return)
    menus.close_popover()
  }

  <menus.Popover
    class="icon"
    aria-label="Time a bucket at {drain_name}"
    data-tip="Work it out from a timed bucket"
    popup_label="Bucket and stopwatch"
  >
    view label() { <Icon name={icons.timer}/> }

    // These fields are inside the round's form, which Enter would otherwise send.
    <div
      class="stack"
      on.keydown.enter={
        if event.in_text_field {
          event.prevent_default()
          use_flow()
        }
      }
    >
      <strong>{drain_name}</strong>
      <label>"Litres collected" <input inputmode="decimal" value={edit @bucket_size}/></label>
      <label>"Seconds taken" <input inputmode="decimal" value={edit @seconds}/></label>
      <button type="button" class="primary" disabled={@flow is none} on.click={use_flow()}>
        if @flow is some(found) { "Use {litres(found)}" } else { "Enter both numbers" }
      </button>
    </div>
  </menus.Popover>
}
