// Readings that are accepted together are compared with each other afterward. So one that had no
// comparison can end up outside a band, or hanging on one reading. A new logbook's do. So can
// one that the batch brings under its baseline's cover, since that narrows its band.
import ../../share/comparing
import ../../share/comparing { Band, Finding, Sample, Standing, Tolerance }
import ../../src/drain_record
import ../../src/history { Assessed, Support }
import ../../src/reviewing { Outlook }
import ./samples { sample_of }

// `now` is a reading as it stands. The rest is how it would stand with its whole batch accepted.
pub data Forecast { now: Assessed, standing: Standing, band: Band?, hangs_on: Support? }

// What the server checks when the batch is saved.
pub fn Forecast.outlook(self) -> Outlook {
  Outlook {
    round_id: @now.facts.round_id,
    drain_id: @now.facts.drain_id,
    standing: @standing,
    is_hanging: @hangs_on is not none,
  }
}

// It leaves out the readings whose band can only widen, if they're in it and aren't marked, since
// they stay so.
pub fn as_if_accepted(batch: [Assessed]) -> List<Forecast> {
  unsettled = batch.filter(
    it => it.facts.standing is not :within or it.facts.is_hanging or it.facts.coverage is :uncovered
  )
  var found = List<Forecast>()
  for drain_id in Set.of(unsettled.map(it => copy it.facts.drain_id)) {
    readings = unsettled.filter(it => it.facts.drain_id == drain_id)
    round_ids =
      Set.of(batch.filter(it => it.facts.drain_id == drain_id).map(it => copy it.facts.round_id))
    if round_ids.size == 1 {
      found.extend(readings.map(unchanged))
      continue
    }

    record = await Server.drain_record.one(drain_id)
    tolerance = Tolerance { reach: record.reach, margin: record.margin }
    afterward = record.readings.map(it => Sample {
      ..sample_of(it),
      is_accepted: it.verdict == :normal or round_ids.has(it.facts.round_id),
    })

    for reading in readings {
      sample = sample_of(reading)
      Finding { days, comparison, .. } =
        comparing.compare_under(sample, record.baselines, afterward, tolerance)
      hangs_on = comparing.sole_support(sample, comparison.standing, days, afterward, tolerance)
        .map(position => {
          other = record.readings[position].facts
          Support { round_id: other.round_id, taken_at: other.taken_at, flow: other.flow }
        })

      found.push(Forecast {
        now: reading,
        standing: comparison.standing,
        band: comparison.band,
        hangs_on,
      })
    }
  }

  found
}

// A reading isn't compared with itself, or with another drain's.
fn unchanged(now: Assessed) -> Forecast {
  Forecast { now, standing: now.facts.standing, band: now.band, hangs_on: now.hangs_on }
}

// The readings that aren't outside their band now but would be, with the furthest out first.
pub fn hidden_outliers(forecasts: [Forecast]) -> List<Assessed> {
  forecasts
    .filter(it => not it.now.facts.standing.is_outside() and it.standing.is_outside())
    .sorted_by(it => -percent_outside(it))
    .map(it => copy it.now)
}

// As a share of the band's top, so that large and small drains can be ranked together.
fn percent_outside(forecast: Forecast) -> Int {
  Band { low, high } = forecast.band else panic("it would be outside a band")
  flow = forecast.now.facts.flow
  max(flow - high, low - flow).units * 100 / max(high.units, 1)
}
