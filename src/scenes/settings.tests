// Settings that are wrong or missing, and command lines that are refused.
import server/scenarios {
  CommandResult, Peers, checkpoint, read_file, read_file_bytes, run_command, start_command, wait,
}
import /src/fakes { Site }
import /src/main { expect_without_settings, with_site, without_settings }
import ./helpers/commands {
  backup_command, is_refusal, kill_run_after, kill_run_while_all_are_paused, next_backup_command,
  recover_command,
}
import ./helpers/plans { example_plan, set_max_pause }
import ./helpers/records { leave_services_paused }
import ./helpers/site { by_group, resume_order }

with scenarios, Peers = Site {}

// ## Wrong settings

test "without storage's token, recover waits out the lease, resumes, and keeps the snapshots" {
  with_site(() => {
    set_max_pause(20)
    kill_run_while_all_are_paused()
    process = start_command("STORAGE_TOKEN= {recover_command}")
    wait(20s)
    expect Peers.pauses.size == 4
    expect process.wait_for_exit(2s) == 2 and by_group("resume") == resume_order

    expect Peers.snapshots.size == 5
    expect run_command(recover_command).exit_code == 0 and Peers.is_tidy()
  })
}

// Each way in which a setting of this web service can be wrong, and the name that's to be blamed.
fn each_bad_setting(service: Str) -> (Text, Text) {
  (suffix, value) = each(
    ("URL", ""),
    ("URL", "nonsense"),
    ("URL", "https://user:hunter2@example.com"),
    ("TOKEN", ""),
    ("TOKEN", "' hunter2'"),
  )
  ("{service}_{suffix}={value}", "{service}_{suffix}")
}

test "whatever is wrong with storage's settings, a command says so, resumes and does no more" {
  with_site(() => {
    is_paused = each(false, true)
    if is_paused { kill_run_while_all_are_paused() } else { kill_run_after(1s) }
    (setting, name) = each_bad_setting("STORAGE")
    since = checkpoint()
    process =
      start_command("{setting} {each(recover_command, backup_command, next_backup_command)}")
    expect process.wait_for_exit(122s) == 2 and process.stdout().is_empty()
    expect process.stderr().contains(name) and not process.stderr().contains("hunter2")
    expect process.stderr().contains("services may still be paused") == is_paused

    expect by_group("resume") == resume_order
    expect since.outgoing_calls("PUT").is_empty()
      and since.outgoing_calls("DELETE").all(call => call.peer == "control")

    // The record still has the snapshots, and those that were being copied are still wanted.
    Peers.events = []
    expect run_command(backup_command).exit_code == 0 and Peers.is_tidy()
    expect Peers.names_in("pause").is_empty() == not is_paused
  })
}

test "whatever is wrong with control's settings, a command says whether resumes are owed" {
  with_site(() => {
    is_paused = each(false, true)
    if is_paused { kill_run_while_all_are_paused() } else { kill_run_after(1s) }
    (setting, name) = each_bad_setting("CONTROL")
    saved = read_file("state/record.json")
    since = checkpoint()
    result = run_command("{setting} {each(recover_command, backup_command)}")
    expect result.exit_code == 2 and result.stderr.contains(name)
    expect result.stderr.contains("services may still be paused") == is_paused
    expect since.outgoing_calls("").is_empty() and read_file("state/record.json") == saved
  })
}

// ## No settings

test "with no settings at all, the record is left alone, and a plan can still be checked" {
  record = `{"backup":{"until_ms":1799230414114,"plan_digest":"730e"},"backed_up":[],`
    + `"pause":{"id":"ce3c","services":["db"],"relies_on":{"db":[]},"lease_left":300},`
    + `"snapshots":[{"volume":"v","host":"h","id":"ce3c","stage":"unwanted"}]}`
  plan = `{"hosts": [{"name": "h", "copy_limit": 1}], "services": [{"name": "db"}],`
    + `"volumes": [{"name": "v", "host": "h", "writers": ["db"]}]}`
  without_settings([("state/record.json", record), ("plan.json", plan)], () => {
    result = run_command(
      each(
        "recover --state state",
        "recover --state state --moved",
        "run plan.json --state state --until 2099-01-01T05:00:00Z --moved",
      )
    )
    expect result.exit_code == 2 and result.stdout.is_empty()
    expect result.stderr.contains("paused") and result.stderr.contains("CONTROL_URL")
    expect read_file("state/record.json") == record
    expect run_command("check plan.json") == CommandResult { stdout: "db\n" }
  })
}

test "with no settings, a stuck resume is warned of and stays in the record" {
  record = `{"stet_version":2,"stuck":[{"service":"db",`
    + `"id":"0d16a73d-452f-45f5-800f-82c3ba8b16e8","relies_on":[]}]}`
  without_settings([("state/record.json", record), ("plan.json", example_plan)], () => {
    (command, word) = each(
      ("recover --state state --timeout 5m", "paused"),
      ("run plan.json --state state --until 2099-01-01T05:00:00Z --timeout 5m", "paused"),
      ("recover --state stale --timeout 5m", "resumed"),
      ("run plan.json --state plan.json/state --until 2099-01-01T05:00:00Z", "resumed"),
    )
    expect is_refusal(run_command(command), word)
    expect run_command("groups plan.json") == CommandResult {
      stdout: "tables journal uploads: web api db\ninboxes: mail\narchive: (none)\n",
    }

    expect read_file("state/record.json") == record
    expect read_file_bytes("plan.json") == copy example_plan
  })
}

test "with no settings, a record that's cut short is warned of and left as it is" {
  record = `{"stet_version":2,"stuck":[{"service":"db"`
  without_settings([("state/record.json", record)], () => {
    expect is_refusal(run_command(recover_command), "paused")
    expect read_file("state/record.json") == record
  })
}

// ## Wrong command lines

const warning_line: Str =
  "backup-window: nothing was resumed, and an earlier run's services may still be paused\n"

test "a mistyped restart says that services may still be paused, and does nothing" {
  with_site(() => {
    kill_run_while_all_are_paused()
    saved = read_file("state/record.json")
    since = checkpoint()
    (command, option) = each(
      ("{backup_command} --keep-running", "--keep-running"),
      ("{backup_command} --at-once 0", "--at-once"),
      ("{recover_command} --timeout 0s", "--timeout"),
      (Text("recover"), "--state"),
    )
    result = run_command(command)
    expect is_refusal(result, option) and result.stderr.ends_with(warning_line)
    expect since.outgoing_calls("").is_empty() and read_file("state/record.json") == saved
  })
}

test "however a restart is mistyped, it resumes or says that it hasn't" {
  set_time_limit(120s)
  with_site(() => {
    leave_services_paused()
    saved = read_file("state/record.json")
    var words = each(backup_command, recover_command).words().map(word => Text(word))
    at = each(0..=words.size)
    stray = each(none, "--state", "--moved", "--at-once=0", "--until=soon", "-x", "extra")
    if stray is some(word) {
      if at == 0 and word == "extra" { return }  // That's the name of another command.
      words.insert(at, word)
    } else if 0 < at < words.size {
      _ = words.remove(at)
    }

    since = checkpoint()
    result = run_command(words.join(" "))
    expect result.stderr.ends_with(warning_line) == not Peers.pauses.is_empty()
    if not Peers.pauses.is_empty() {
      expect result.exit_code == 2 and result.stdout.is_empty()
      expect since.outgoing_calls("").is_empty() and read_file("state/record.json") == saved
    }
  })
}

test "a restart says that it has resumed nothing if its state folder can't be used" {
  with_site(() => {
    command = each(recover_command, backup_command).replace("--state state", "--state plan.json/x")
    expect is_refusal(run_command(command), "services may still be paused")
  })
}

test "help and the other commands don't speak of resumes" {
  (command, exit_code) = each(
    ("run --help", 0),
    ("recover -h", 0),
    ("help run", 0),
    ("check", 2),
    ("check plan.json run", 2),
    ("groups plan.json --keep-running", 2),
    ("-x groups run", 2),
    ("chek run", 2),
  )
  expect_without_settings(
    example_plan,
    command,
    result => result.exit_code == exit_code and not result.stderr.contains("resumed"),
  )
}
