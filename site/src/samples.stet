// The readings that the server sends, in the form that share/comparing.stet takes.
import ../../share/baseline { Stretch, days_for }
import ../../share/comparing { Sample, Tolerance }
import ../../src/history { Assessed }

pub fn sample_of(reading: Assessed) -> Sample {
  facts = reading.facts
  is_accepted = reading.verdict == :normal
  Sample { taken_at: facts.taken_at, level: facts.level, flow: facts.flow, is_accepted }
}

fn days_of(reading: Assessed) -> Stretch { days_for(reading.under, reading.facts.coverage) }

pub fn is_peer(other: Assessed, chosen: Assessed, tolerance: Tolerance) -> Bool {
  sample_of(other).is_peer_of(sample_of(chosen), days_of(chosen), tolerance.reach)
}

// Whether it's an accepted reading that the chosen one's baseline keeps out of its band.
pub fn is_left_out(other: Sample, chosen: Assessed) -> Bool {
  other.is_accepted and not days_of(chosen).has(other.taken_at)
}
