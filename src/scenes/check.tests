// The `check` command, and the plans that it and `groups` refuse.
import server/scenarios { CommandResult, Peers, run_command, write_file }
import /src/fakes { Site }
import /src/main { expect_without_settings, with_site }
import ./helpers/commands { is_refusal }

with scenarios, Peers = Site {}

test "check prints the order of the pauses" {
  with_site(() => {
    expect run_command("check plan.json") == CommandResult { stdout: "web\napi\ndb\nmail\n" }
  })
}

test "check puts a service after all that rely on it, directly or through others" {
  plan = `{"hosts": [{"name": "east", "copy_limit": 1}], "services": [{"name": "db"},`
    + `{"name": "api", "relies_on": ["db"]}, {"name": "web", "relies_on": ["api", "db"]}],`
    + `"volumes": [{"name": "tables", "host": "east", "writers": ["db"]}]}`
  expected = CommandResult { stdout: "web\napi\ndb\n" }
  expect_without_settings(plan, "check plan.json", result => result == expected)
}

test "check says what's wrong with a plan" {
  with_site(() => {
    write_file("empty.json", "\{}")
    expect run_command("check empty.json") == CommandResult {
      exit_code: 2,
      stderr: "backup-window: the plan is wrong: \"hosts\": is needed\n",
    }

    expect run_command("check missing.json").exit_code == 2
  })
}

test "a refusal names the part of the plan that's wrong" {
  plan = `{"hosts": [{"name": "east", "copy_limit": 1}], "services": [{"name": "db"}],`
    + `"volumes": [{"name": "tables", "host": "east", "writers": ["db"]}]}`
  (command, right, wrong, named) = each(
    (
      "check",
      `["db"]}`,
      `["db"]}, {"name": "tables", "host": "east", "writers": ["db"]}`,
      "tables",
    ),
    ("check", `["db"]`, `["db", "cron"]`, "cron"),
    ("check", `"db"}`, `"db"}, {"name": "api", "depends_on": ["db"]}`, "services[1]"),
    ("groups", `"copy_limit": 1`, `"copy_limit": 0`, "copy_limit"),
    ("groups", `, "writers": ["db"]`, "", "writers"),
  )
  expect_without_settings(
    plan.replace(right, wrong),
    "{command} plan.json",
    result => is_refusal(result, named),
  )
}

test "groups refuses a cycle, even among services that no volume needs" {
  plan = `{"hosts": [{"name": "h", "copy_limit": 1}], "services": [{"name": "db"},`
    + `{"name": "a", "relies_on": ["b"]}, {"name": "b", "relies_on": ["a"]}],`
    + `"volumes": [{"name": "v", "host": "h", "writers": ["db"]}]}`
  expect_without_settings(plan, "groups plan.json", result => is_refusal(result, "cycle"))
}
