// Tells what someone wrote on a round from the note that a logbook's rounds get.
import ../../src/readings { Facts }

// Don't reword this. It's saved with each round from a logbook, and is known only by its words. So
// the old rounds would seem to have someone's note, and their readings would stop being routine.
pub const logbook_note = "Copied from a logbook."

pub fn written_on_round(facts: Facts) -> Text {
  if facts.round_note == logbook_note { "" } else { facts.round_note }
}
