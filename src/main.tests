// These tests run the real main on a simulated machine.
import server/scenarios { CommandResult, run_command, write_file }

with scenarios

const example_plan: [u8] = embed "../example/plan.json"

fn with_site(scene: fn()) {
  scenarios.run(main, autostart: false, files: [("plan.json", example_plan)], scene)
}

test "check prints the order of the pauses" {
  with_site(() => {
    expect run_command("check plan.json") == CommandResult { stdout: "web\napi\ndb\nmail\n" }
  })
}

test "check says what's wrong with a plan" {
  with_site(() => {
    write_file("empty.json", "\{}")
    expect run_command("check empty.json") == CommandResult {
      exit_code: 2,
      stderr: "backup-window: the plan is wrong: \"hosts\": is needed\n",
    }

    expect run_command("check missing.json").exit_code == 2
  })
}
