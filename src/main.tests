// Sets up a scene, which is a test that runs the real main on a simulated machine, against fake
// endpoints. The scenes are in scenes/, with a file for each subject, and what they share is in
// scenes/helpers/.
import server/scenarios

pub fn with_courier(scene: fn()) { scenarios.run(main, autostart: false, scene) }

// The same, but a worker writes a snapshot as soon as its journal has outgrown the last one.
pub fn with_early_snapshots(scene: fn()) {
  scenarios.run(main_with_early_snapshots, autostart: false, scene)
}

fn main_with_early_snapshots() -> u8 { run_courier(snapshot_bytes: 1) }
