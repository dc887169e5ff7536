// Readings that are accepted together can make a band that one of them is outside, though none had
// a comparison before. A new logbook's do.
import ../../share/comparing
import ../../share/comparing { Band, Sample, Tolerance }
import ../../src/drain_record
import ../../src/history { Assessed }
import ./level_plot { sample_of }

// Returns those that have no comparison now, and would be outside their band if all were accepted,
// with the furthest out first. Accepting only widens a band that's there already, so no other
// reading can end up outside one.
pub fn hidden_outliers(batch: [Assessed]) -> List<Assessed> {
  uncompared = batch.filter(it => it.comparison.standing is :no_comparison)
  var found = List<Assessed>()
  for drain_id in Set.of(uncompared.map(it => copy it.facts.drain_id)) {
    round_ids =
      Set.of(batch.filter(it => it.facts.drain_id == drain_id).map(it => copy it.facts.round_id))
    if round_ids.size == 1 { continue }

    record = await Server.drain_record.one(drain_id)
    tolerance = Tolerance { reach: record.reach, margin: record.margin }
    afterward = record.readings.map(it => Sample {
      ..sample_of(it),
      is_accepted: it.verdict == :normal or round_ids.has(it.facts.round_id),
    })

    for reading in uncompared.filter(it => it.facts.drain_id == drain_id) {
      comparison = comparing.compare(sample_of(reading), afterward, tolerance)
      if comparison.standing.is_outside() { found.push(Assessed { ..reading, comparison }) }
    }
  }

  found.sorted_by(it => -percent_outside(it))
}

// As a share of the band's top, so that large and small drains can be ranked together.
fn percent_outside(reading: Assessed) -> Int {
  Band { low, high } = reading.comparison.band else panic("it's outside a band")
  flow = reading.facts.flow
  max(flow - high, low - flow).units * 100 / max(high.units, 1)
}
