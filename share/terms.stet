// The choices that people pick from, with the words that are shown for them.

// Rain and meltwater can reach a drain without passing through the dam.
pub table Weather | label: Str {
  dry             | "Dry"
  showers         | "Showers"
  heavy_rain      | "Heavy rain"
  thaw            | "Snowmelt"
}

// What an engineer makes of a reading. Only a `normal` one goes into the band. A `concern` is a
// true reading that isn't normal, and a `faulty` one was measured or written down wrongly.
pub table Verdict | label: Str {
  normal          | "Accepted as normal"
  concern         | "Not normal"
  faulty          | "Set aside as faulty"
}
