// Readings that are accepted together are compared with each other afterward. So one that had no
// comparison can end up outside a band, or hanging on one reading. A new logbook's do. So can
// one that the batch brings under its baseline's cover, since that narrows its band.
import ../../share/baseline
import ../../share/comparing
import ../../share/comparing { Band, Sample, Tolerance }
import ../../src/drain_record
import ../../src/history { Assessed, Support }
import ./level_plot { sample_of }

// Returns the batch's readings with the `comparison` and `hangs_on` that they'd have if all were
// accepted. It leaves out those whose band can only widen, if they're in it and aren't marked,
// since they stay so.
pub fn as_if_accepted(batch: [Assessed]) -> List<Assessed> {
  unsettled = batch.filter(
    it => it.comparison.standing is not :within
      or it.facts.is_hanging
      or it.facts.coverage is :uncovered
  )
  var found = List<Assessed>()
  for drain_id in Set.of(unsettled.map(it => copy it.facts.drain_id)) {
    readings = unsettled.filter(it => it.facts.drain_id == drain_id)
    round_ids =
      Set.of(batch.filter(it => it.facts.drain_id == drain_id).map(it => copy it.facts.round_id))
    if round_ids.size == 1 {
      found.extend(readings)
      continue
    }

    record = await Server.drain_record.one(drain_id)
    tolerance = Tolerance { reach: record.reach, margin: record.margin }
    afterward = record.readings.map(it => Sample {
      ..sample_of(it),
      is_accepted: it.verdict == :normal or round_ids.has(it.facts.round_id),
    })

    for reading in readings {
      sample = sample_of(reading)
      under = baseline.governing(record.baselines, sample.taken_at)
      days =
        baseline.days_for(under, comparing.coverage_of(sample, under, afterward, tolerance.reach))
      comparison = comparing.compare(sample, days, afterward, tolerance)
      hangs_on = comparing.sole_support(sample, comparison.standing, days, afterward, tolerance)
        .map(position => {
          other = record.readings[position].facts
          Support { round_id: other.round_id, taken_at: other.taken_at, flow: other.flow }
        })

      found.push(Assessed { ..reading, comparison, hangs_on })
    }
  }

  found
}

// Of those, the ones that aren't outside their band now but would be, with the furthest out first.
pub fn hidden_outliers(afterward: [Assessed]) -> List<Assessed> {
  afterward
    .filter(it => not it.facts.standing.is_outside() and it.comparison.standing.is_outside())
    .sorted_by(it => -percent_outside(it))
}

// As a share of the band's top, so that large and small drains can be ranked together.
fn percent_outside(reading: Assessed) -> Int {
  Band { low, high } = reading.comparison.band else panic("it's outside a band")
  flow = reading.facts.flow
  max(flow - high, low - flow).units * 100 / max(high.units, 1)
}
