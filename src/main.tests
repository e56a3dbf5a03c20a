// What the tests of the whole command share. They run the real main on a simulated machine, and
// are in show.tests, searching.tests, resuming.tests and refusals.tests.
import server/scenarios

pub const near_spring = "a ruin with a spring within 4"

pub fn with_tool(scene: fn()) { scenarios.run(main, autostart: false, scene) }
