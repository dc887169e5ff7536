// Which readings Review offers to accept with one press.
import ../../src/history { Assessed }
import ./round_notes { written_on_round }

pub fn is_routine(reading: Assessed) -> Bool {
  reading.facts.standing is :within
    and not reading.facts.is_hanging
    and not reading.facts.is_cloudy
    and reading.facts.note.is_blank()
    and written_on_round(reading.facts).is_blank()
}
