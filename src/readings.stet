// A reading as the page knows it.
import calls
import ../share/baseline { Coverage }
import ../share/comparing { Standing }
import ../share/terms { Weather }
import ../share/units { Flow, Level }
import ./state { Note, Reading, ReadingKey, Round, State }

// All that an engineer's verdict depends on, or locks. The page sends this back with the verdict,
// which is refused if any of it has changed.
pub data Facts {
  round_id: Text,
  drain_id: Text,
  taken_at: Moment,
  level: Level,
  weather: Weather?,
  round_note: Note,
  flow: Flow,
  is_cloudy: Bool,
  note: Note,
  review_count: Int,
  standing: Standing,
  is_hanging: Bool,    // whether it's in its band only because of one other reading
  coverage: Coverage,  // This decides what accepting it would do to a band.
}

pub fn Facts.new(
  key: ReadingKey,
  round: Round,
  reading: Reading,
  standing: Standing,
  is_hanging: Bool,
  coverage: Coverage,
) -> Facts {
  state.Measurement { flow, is_cloudy, note } = reading.measurement
  Facts {
    round_id: key.0,
    drain_id: key.1,
    taken_at: round.taken_at,
    level: round.level,
    weather: round.weather,
    round_note: round.note,
    flow,
    is_cloudy,
    note,
    review_count: reading.reviews.size,
    standing,
    is_hanging,
    coverage,
  }
}

pub fn find(db: State, key: ReadingKey) -> (Round, Reading) {
  (some(round), some(reading)) = (db.rounds.get(key.0), db.readings.get(key))
    else fail calls.not_found("That reading has been deleted.")
  (round, reading)
}
