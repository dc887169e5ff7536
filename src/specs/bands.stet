// When a band is the right one for a drain.
part of bands

pub spec fn outlines_drain(steps: [Step], db: State, drain_id: Str, taken_at: Moment) -> Bool {
  outline.is_outline_of(
    steps,
    samples_of(db, drain_id),
    taken_at,
    baseline_at(db, drain_id, taken_at),
    db.tolerance,
  )
}

pub spec fn NextBand.is_for(self, taken_at: Moment) -> Bool {
  (if @last_accepted_at is some(moment) { taken_at > moment })
    and (if @last_baseline_at is some(moment) { taken_at >= moment })
}
