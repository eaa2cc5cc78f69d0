// A scene is a test that runs the real main on a simulated machine, against the web services in
// fakes.tests. The scenes are in scenes/, with a file for each topic, and what they share is in
// scenes/helpers/. They start from here, since only this file can name main.
import server/scenarios { CommandResult, Peers, peer_address, read_file_bytes, run_command }
import ./fakes { Site }
import ./scenes/helpers/plans { example_plan }

with scenarios, Peers = Site {}

// Plays a scene with the example plan, and with settings that lead to the fake web services.
pub fn with_site(scene: fn()) {
  variables: [Str] = [
    "CONTROL_URL={peer_address("control")}",
    "CONTROL_TOKEN=control-token",
    "STORAGE_URL={peer_address("storage")}",
    "STORAGE_TOKEN=storage-token",
  ]
  files: [(Str, [u8])] = [("plan.json", example_plan)]
  scenarios.run(main, autostart: false, settings: variables, files: files, scene)
}

// Plays a scene with just these files, and no settings.
pub fn without_settings(files: [(Str, [u8])], scene: fn()) {
  scenarios.run(main, autostart: false, files: files, scene)
}

// Runs one command on this plan, with no settings. The plan has to be left as it was.
pub fn expect_without_settings(plan: [u8], command: Str, is_right: fn(CommandResult) -> Bool) {
  without_settings([("plan.json", plan)], () => {
    expect is_right(run_command(command))
    expect read_file_bytes("plan.json") == copy plan
  })
}
