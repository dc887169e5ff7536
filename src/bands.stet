// A drain's band at every lake level, for the overview's plots and the form for a round.
import ../share/baseline
import ../share/outline
import ../share/outline { Step }
import ./history { History, baseline_at, samples_of }
import ./state { State }

part specs/bands

// The band for a reading that's taken at this time.
pub fn at(past: History, taken_at: Moment) -> List<Step> {
  claim outlines_drain(result, past.db, past.drain_id, taken_at)

  under = baseline.governing(past.baselines, taken_at)
  steps = outline.steps(past.accepted, taken_at, under, past.db.tolerance)
  proof outline.also_outlines(
    steps,
    past.accepted,
    taken_at,
    samples_of(past.db, past.drain_id),
    taken_at,
    under,
    past.db.tolerance,
  )
  steps
}

// The band for any reading that's taken after `last_accepted_at`, and not before
// `last_baseline_at`.
pub data NextBand {
  steps: List<Step>,
  last_accepted_at: Moment?,  // when the newest accepted reading was taken
  last_baseline_at: Moment?,  // when the last of the baselines began
}

pub fn next(past: History) -> NextBand {
  claim if result.last_accepted_at is some(moment) {
    any sample in past.accepted { sample.taken_at == moment }
  }

  claim if result.last_baseline_at is some(moment) {
    any it in past.baselines { it.starts_at == moment }
  }

  claim every taken_at: Moment {
    if result.is_for(taken_at) {
      outlines_drain(result.steps, past.db, past.drain_id, taken_at)
    }
  }

  last_accepted_at = past.accepted.map(it => it.taken_at).max()
  last_baseline_at = past.baselines.map(it => it.starts_at).max()
  made_for = (last_accepted_at else Moment.epoch()) + 1ms
  under = if last_baseline_at is some(start) {
    baseline.governing(past.baselines, start)
  } else {
    none
  }

  steps = outline.steps(past.accepted, made_for, under, past.db.tolerance)
  band = NextBand { steps, last_accepted_at, last_baseline_at }
  prove every taken_at: Moment {
    if band.is_for(taken_at) { outlines_drain(band.steps, past.db, past.drain_id, taken_at) }
  } by {
    outline.also_outlines(
      band.steps,
      past.accepted,
      made_for,
      samples_of(past.db, past.drain_id),
      taken_at,
      under,
      past.db.tolerance,
    )
  }

  band
}
