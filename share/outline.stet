// A drain's band across every lake level, for drawing. It's a staircase and not a fitted curve, so
// a reading is drawn inside the band just when comparing.stet says that it's in it.
import ./comparing
import ./comparing { Band, Sample, Tolerance }
import ./units { Metres }

// The band is the same at every level from `from` up to, but not including, `until`.
pub data Step { from: Metres, until: Metres, band: Band }

const finest_level: Metres = 0.01

// The band for a reading that's taken at `taken_at`, from the lowest level to the highest. There's
// no step where a reading would have no comparison.
pub fn steps(history: [Sample], taken_at: Moment, tolerance: Tolerance) -> List<Step> {
  reach = tolerance.reach
  earlier =
    history.filter(it => it.is_accepted and it.taken_at < taken_at).sorted_by(it => it.level)
  flows = earlier.map(it => it.flow)

  // The band can only change where a reading comes into reach, or goes out of it.
  edges = earlier.flat_map(it => [it.level - reach, it.level + reach + finest_level]).sorted()
  var found = List<Step>()
  for i in 1..edges.size {
    (from, until) = (edges[i - 1], edges[i])
    if from == until { continue }
    first = earlier.partition_point(it => it.level < from - reach)
    end = earlier.partition_point(it => it.level <= from + reach)
    band = comparing.band_of(flows[first..end], tolerance.margin) else continue
    if found.last() is some(last) and last.until == from and last.band == band {
      found[found.size - 1].until = until
    } else {
      found.push(Step { from, until, band })
    }
  }

  found
}

pub fn band_at(outline: [Step], level: Metres) -> Band? {
  outline.first_where(step => step.from <= level < step.until)?.band
}
