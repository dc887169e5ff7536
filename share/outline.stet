// A drain's band across every lake level, for drawing. It's a staircase and not a fitted curve, so
// a reading is drawn inside the band just when comparing.stet says that it's in it.
import ./baseline { Baseline, Stretch, days_for }
import ./comparing
import ./comparing { Band, Percent, Reach, Sample, Tolerance }
import ./units { Flow, Level, Metres }

part proofs/outline

// The band is the same at every level from `from` up to, but not including, `until`.
pub data Step { from: Metres, until: Metres, band: Band }

const finest_level: Metres = 0.01

// The band for a reading that's taken at `taken_at`, from the lowest level to the highest. There's
// no step where a reading would have no comparison. `under` is the baseline that it comes under.
pub fn steps(
  history: [Sample],
  taken_at: Moment,
  under: Baseline?,
  tolerance: Tolerance,
) -> List<Step> {
  claim is_outline_of(result, history, taken_at, under, tolerance)

  (since_first, own_days) = (days_for(under, :uncovered), days_for(under, :covered))
  earlier = history
    .filter(it => it.is_accepted and it.taken_at < taken_at and since_first.has(it.taken_at))
    .sorted_by(it => it.level)
  own = earlier.filter(it => own_days.has(it.taken_at))
  found = steps_along(own, earlier, tolerance)
  proof same_outline(found, own, earlier, history, taken_at, under, tolerance)
  found
}

// At every level, the steps have just the band that the brief's rule gives a reading there.
pub spec fn is_outline_of(
  outline: [Step],
  history: [Sample],
  taken_at: Moment,
  under: Baseline?,
  tolerance: Tolerance,
) -> Bool {
  every level: Level {
    has_band_of(
      outline,
      level,
      peers_at(history, taken_at, under, level, tolerance.reach),
      tolerance.margin,
    )
  }
}

spec fn peers_at(
  history: [Sample],
  taken_at: Moment,
  under: Baseline?,
  level: Level,
  reach: Reach,
) -> List<Sample> {
  reading = Sample { taken_at, level, flow: 0, is_accepted: false }
  comparing.peers_under(reading, under, history, reach)
}

spec fn has_band_of(outline: [Step], level: Level, peers: [Sample], margin: Percent) -> Bool {
  (peers.size < 3 or any step in outline { step.from <= level < step.until })
    and every step in outline {
      if step.from <= level < step.until { comparing.is_band_of(step.band, peers, margin) }
    }
}

// `earlier` is the readings that a band may come from, with the lowest lake first. `own` is those
// of them from the baseline's days, which make the band wherever there are enough.
fn steps_along(own: [Sample], earlier: [Sample], tolerance: Tolerance) -> List<Step> {
  proved require is_by_level(own) and is_by_level(earlier) and every it in own { earlier.has(it) }
  claim every level: Level {
    has_band_of(result, level, preferring(own, earlier, level, tolerance.reach), tolerance.margin)
  }

  (own_flows, flows) = (own.map(it => it.flow), earlier.map(it => it.flow))
  edges = edges_of(earlier, tolerance.reach)
  var found = List<Step>()
  for i in 1..edges.size {
    invariant every step in found { step.from < step.until <= edges[i - 1] }
    invariant every level: Level {
      if edges.size > 0 and level < edges[i - 1] {
        has_band_of(
          found,
          level,
          preferring(own, earlier, level, tolerance.reach),
          tolerance.margin,
        )
      }
    }

    (from, until) = (edges[i - 1], edges[i])
    if from == until { continue }
    proof same_between_edges(earlier, tolerance.reach, edges, i)
    proof same_between_edges(own, tolerance.reach, edges, i)
    own_band = band_near(own, own_flows, from, tolerance)
    band = (own_band else band_near(earlier, flows, from, tolerance)) else continue
    add_step(edit found, Step { from, until, band })
  }

  found
}

// The band can only change where a reading comes into reach, or goes out of it.
fn edges_of(earlier: [Sample], reach: Reach) -> List<Metres> {
  claim are_edges_of(result, earlier, reach)

  earlier.flat_map(it => [it.level - reach, it.level + reach + finest_level]).sorted()
}

fn band_near(earlier: [Sample], flows: [Flow], level: Metres, tolerance: Tolerance) -> Band? {
  proved require is_by_level(earlier) and flows == earlier.map(it => it.flow)
  claim comparing.is_band_of(result, near(earlier, level, tolerance.reach), tolerance.margin)

  (lowest, highest) = (level - tolerance.reach, level + tolerance.reach)
  first = earlier.partition_point(it => it.level < lowest)
  end = earlier.partition_point(it => it.level <= highest)
  proof near_is_slice(earlier, level, tolerance.reach, first, end)
  prove flows[first..end] == near(earlier, level, tolerance.reach).map(it => it.flow)
  comparing.band_of(flows[first..end], tolerance.margin)
}

fn add_step(edit found: List<Step>, step: Step) {
  proved require step.from < step.until
    and every other in found { other.from < other.until <= step.from }
  claim every other in found { other.from < other.until <= step.until }
  claim every level: Level {
    every band: Band {
      has_band_at(found, level, band)
        == (has_band_at(old found, level, band)
          or (step.from <= level < step.until and band == step.band))
    }
  }

  if found.last() is some(last) and last.until == step.from and last.band == step.band {
    found[found.size - 1].until = step.until
  } else {
    found.push(step)
  }
}

pub fn band_at(outline: [Step], level: Metres) -> Band? {
  claim if result is some(band) {
    has_band_at(outline, level, band)
  } else {
    every step in outline { not (step.from <= level < step.until) }
  }

  outline.first_where(step => step.from <= level < step.until)?.band
}

spec fn has_band_at(outline: [Step], level: Metres, band: Band) -> Bool {
  any step in outline { step.from <= level < step.until and step.band == band }
}
