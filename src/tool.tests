// Helpers for the tests that run the real main on a simulated machine.
import server/scenarios
import ./main as crowd

pub fn with_tool(scene: fn()) { scenarios.run(crowd.main, autostart: false, scene) }
