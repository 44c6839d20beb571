// Runs the real main on a simulated machine, for the tests of what a user types and sees.
import server/scenarios
import ./main

pub fn with_tool(scene: fn()) { scenarios.run(main.main, autostart: false, scene) }
