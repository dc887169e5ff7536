// The choices that people pick from, with the words that are shown for them.

// Rain and meltwater can reach a drain without passing through the dam.
pub table Weather | label: Str {
  dry             | "Dry"
  showers         | "Showers"
  heavy_rain      | "Heavy rain"
  thaw            | "Snowmelt"
}
