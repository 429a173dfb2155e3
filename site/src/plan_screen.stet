// The first screen.
import ../../src/zones
import ./layout { Shell }

view PlanScreen() at "/" in Shell {
  live list = await Server.zones.list()

  <title>"Rescue plan"</title>
  <h1>"Rescue plan"</h1>
  <a href="/zones">{@list.zones.size.with_noun("zone", "zones")}</a>
}
