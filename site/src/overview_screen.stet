// The first screen.
import ../../src/dam
import ./layout { Shell }

view OverviewScreen() at "/" in Shell {
  live settings = await Server.dam.settings()

  <title>{@settings.name}</title>
  <h1>{@settings.name}</h1>
}
