// The quantities that are measured. They're exact decimals, so a flow on a band's edge is never put
// on the wrong side of it by rounding. A form shows the message that follows each `where`.

pub type Metres = Decimal(2)
pub type LitresAMinute = Decimal(2)

// The height of the lake, above whichever datum the dam's gauge uses.
pub type Level = Metres where -500 <= it <= 9_000, "Enter a lake level from -500 to 9,000 m."

pub type Flow = LitresAMinute where 0 <= it <= 100_000, "Enter a flow from 0 to 100,000 L/min."
