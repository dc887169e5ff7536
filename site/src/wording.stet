// How measurements and their standings are shown, on every screen.
import icons { Icon }
import locale
import ../../share/baseline { Baseline }
import ../../share/comparing { Band, Standing }
import ../../share/terms { Verdict }
import ../../share/units { LitresAMinute, Metres }
import ../../src/history { Assessed, Support }

pub fn metres(value: Metres) -> Text { "{locale.number(value, decimals: 2)} m" }

// A flow with no unit, for where a heading gives that.
pub fn figure(flow: LitresAMinute) -> Text { locale.number(flow, decimals: 2) }

pub fn litres(flow: LitresAMinute) -> Text { "{figure(flow)} L/min" }

pub fn band_ends(band: Band?) -> Text {
  Band { low, high } = band else return "None"
  "{figure(low)} to {figure(high)}"
}

// These are the days that its engineer gave, whatever the reader's time zone.
pub fn baseline_days(baseline: Baseline) -> Text {
  first = locale.date(baseline.first_day)
  last_day = baseline.last_day else return "from {first}, with no last day"
  "from {first} to {locale.date(last_day)}"
}

pub table standing_label(standing: Standing) -> Str {
  :above         => "Above its band"
  :below         => "Below its band"
  :no_comparison => "No comparison"
  :within        => "In its band"
}

// A badge beside a reading's standing.
pub table Warning | label: Str {
  hanging         | "Hangs on one reading"
  cloudy          | "Cloudy"
}

// `Flags` draws these, and a table's search finds them.
pub fn warnings_on(reading: Assessed) -> List<Warning> {
  Warning.all.filter(warning => match warning {
    :hanging => reading.facts.is_hanging
    :cloudy => reading.facts.is_cloudy
  })
}

pub fn verdict_label(verdict: Verdict?) -> Str { verdict?.label else "Waiting for review" }

pub fn is_worrying(reading: Assessed) -> Bool {
  is_outside_or_cloudy(reading) or reading.facts.is_hanging
}

pub fn is_outside_or_cloudy(reading: Assessed) -> Bool {
  reading.facts.standing.is_outside() or reading.facts.is_cloudy
}

pub fn describe(reading: Assessed) -> Text {
  facts = reading.facts
  "{locale.moment_date(facts.taken_at)}: {litres(facts.flow)} at {metres(facts.level)}"
}

pub fn describe_support(support: Support) -> Text {
  "{litres(support.flow)} on {locale.moment_date(support.taken_at)}"
}

// For a flow that's outside its band, but would be normal at another lake level.
pub fn ordinary_remark(reading: Assessed) -> Text? {
  level = try reading.ordinary_at
  change = level - reading.facts.level
  lake = "{metres(change.abs())} {if change > 0 { "higher" } else { "lower" }}"
  "This flow only looks ordinary. Flows like it have been normal with the lake {lake}, at {metres(level)}."
}

// Each standing has a shape as well as a color.
pub view StandingIcon(standing: Standing) {
  match standing {
    :above => <Icon name={icons.arrow_up}/>
    :below => <Icon name={icons.arrow_down}/>
    :no_comparison => <Icon name={icons.circle_dashed}/>
    :within => <Icon name={icons.check}/>
  }
}

pub view StandingBadge(standing: Standing) {
  <span class="badge standing {standing.name}">
    <StandingIcon standing={standing}/>
    {standing_label(standing)}
  </span>
}

pub view VerdictStatus(verdict: Verdict?) {
  <span class="status" class.success={verdict == :normal} class.danger={verdict == :concern}>
    {verdict_label(verdict)}
  </span>
}

// A reading's standing, whether that hangs on one other, and whether its water was cloudy.
pub view Flags(reading: Assessed) {
  <span class="flags">
    <StandingBadge standing={reading.facts.standing}/>
    for warning in warnings_on(reading) {
      <span class="badge warning">
        if warning is :cloudy { <Icon name={icons.droplet}/> }
        {warning.label}
      </span>
    }
  </span>
}

// The days of a reading's baseline, if it has one, and whether they fall short at its level.
pub view BaselineRemark(reading: Assessed) {
  if reading.under is some(baseline) {
    <p class="muted baseline-note">"Baseline {baseline_days(baseline)}"</p>
  }
  if reading.facts.coverage is :uncovered {
    <p class="warning baseline-note">"The baseline doesn't cover this lake level"</p>
  }
}

// Leads to the reading that this one hangs on, where an engineer can set it aside.
pub view SupportRemark(reading: Assessed) {
  if reading.hangs_on is some(support) {
    <p class="remark support">
      "It's in its band only because of "
      <a href="/drains/{reading.facts.drain_id}?round={support.round_id}">
        {describe_support(support)}
      </a>
      "."
    </p>
  }
}
