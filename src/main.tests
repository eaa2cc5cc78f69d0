// These tests run the real main on a simulated machine, against the services in fakes.tests.
import tasks
import server/scenarios {
  Behavior, CommandResult, FakeResponse, Peers, becomes_true, checkpoint, move_clock, peer_address,
  read_file, read_file_bytes, run_command, set_disk_fault, set_peer, set_peer_behavior,
  start_command, wait, write_file,
}
import ./fakes { Site }
import ./scenes/helpers/commands {
  backup_command, is_refusal, keeping, kill_all, kill_run_after, kill_run_while_all_are_paused,
  kill_run_while_pausing, leave_stuck, next_backup_command, recover_command, report_without,
  url_setting,
}
import ./scenes/helpers/plans { example_plan, set_max_pause, share_inboxes_with, use_stacks }
import ./scenes/helpers/records {
  RecordFile, edit_record, leave_services_paused, list_pause_of_web, record_text,
}
import ./scenes/helpers/site {
  all_volumes, answer_with, break_calls_about, by_group, resume_order, stack_events, with_needed,
}

with scenarios, Peers = Site {}

// Plays a scene with the example plan, and with settings that lead to the fake web services.
pub fn with_site(scene: fn()) {
  variables: [Str] = [
    "CONTROL_URL={peer_address("control")}",
    "CONTROL_TOKEN=control-token",
    "STORAGE_URL={peer_address("storage")}",
    "STORAGE_TOKEN=storage-token",
  ]
  files: [(Str, [u8])] = [("plan.json", example_plan)]
  scenarios.run(main, autostart: false, settings: variables, files: files, scene)
}

// Plays a scene with just these files, and no settings.
pub fn without_settings(files: [(Str, [u8])], scene: fn()) {
  scenarios.run(main, autostart: false, files: files, scene)
}

// Runs one command on this plan, with no settings. The plan has to be left as it was.
pub fn expect_without_settings(plan: [u8], command: Str, is_right: fn(CommandResult) -> Bool) {
  without_settings([("plan.json", plan)], () => {
    expect is_right(run_command(command))
    expect read_file_bytes("plan.json") == copy plan
  })
}

// ## Groups

test "ten stacks go down four at a time, and a rerun pauses just one" {
  with_site(() => {
    use_stacks(10)
    Peers.slow_calls = [("PUT services", 500ms)]
    Peers.failing_copies = ["journal3"]
    since = checkpoint()
    expect run_command(backup_command).exit_code == 1 and Peers.copied.size == 19
    expect since.outgoing_calls("").all(call => not call.text.contains("dns"))
    expect Peers.most_groups_down == 4 and Peers.longest_pause < 3s

    Peers.failing_copies = []
    Peers.events = []
    expect run_command("{backup_command} --at-once 1").exit_code == 0 and Peers.is_tidy()
    expect Peers.names_in("pause") == ["web3", "api3", "db3"]
    expect Peers.names_in("snapshot") == ["journal3"]
  })
}

test "groups take their turns in order, each with its own time, and copies hold no turn" {
  set_time_limit(120s)
  with_site(() => {
    use_stacks(18, max_pause_seconds: 2)
    Peers.slow_calls = [("PUT services", 500ms)]
    Peers.copy_time = 1h
    at_once = each(1, 3, 16)
    process = start_command("{backup_command} --at-once {at_once}")
    wait(1700ms * Int(18).ceil_div(at_once))
    expect Peers.snapshots.size == 36 and Peers.pauses.is_empty()
    expect Peers.most_groups_down == at_once and Peers.copies_on("east") == 2

    process.signal(:term)
    expect process.wait_for_exit(1s) == 1
    expect process.stderr()
        .lines()
        .filter_map(line => copy line.strip_prefix("starting the group "))
      == List.filled_by(18, n => "tables{n} journal{n}: web{n} api{n} db{n}")
  })
}

test "a slow group keeps one turn, while the others go by" {
  with_site(() => {
    use_stacks(5)
    Peers.slow_calls = [
      (each("PUT services/db0", "PUT volumes/tables0", "DELETE services/db0"), 1h),
    ]
    _ = start_command("{backup_command} --at-once 2")
    wait(2s)
    expect Peers.copied.size == 8 and Peers.is_paused("web0") and Peers.most_groups_down == 2
  })
}

test "--at-once is a whole number from 1 to 16" {
  count = each("17", "0", "-1", "1.5", "four")
  command = "run plan.json --state state --until 2099-01-01T05:00:00Z --at-once {count}"
  expect_without_settings(example_plan, command, result => is_refusal(result, "--at-once"))
}

test "an unanswered pause holds up no other group, and a rerun forms its own groups" {
  with_site(() => {
    set_max_pause(30)
    Peers.copy_time = 0s
    Peers.slow_calls = [("PUT services/mail", 1h)]
    Peers.failing_copies = ["uploads"]
    process = start_command(backup_command)
    wait(4s)
    expect Peers.names_in("resume") == ["db", "api", "web"]
    expect Peers.copied.keys().sorted() == ["archive", "journal", "tables"]
    expect process.wait_for_exit(30s) == 1 and Peers.is_tidy()

    Peers.slow_calls = []
    Peers.failing_copies = []
    Peers.pause_ids = Map()
    expect run_command(backup_command).exit_code == 0
    ids = Peers.pause_ids
    expect ids.keys().sorted() == ["api", "mail", "web"]
    expect ids.get("web") == ids.get("api") and ids.get("web") != ids.get("mail")
  })
}

test "a turn lasts until each of the group's resumes has had its two minutes" {
  with_site(() => {
    Peers.copy_time = 0s
    stuck = each("db", "db api").words().map(name => Text(name))
    Peers.stuck_resumes = stuck
    Peers.wrong_answers =
      stuck.map(name => ("DELETE services/{name}", FakeResponse { status: 503 }))
    process = start_command("{backup_command} --at-once 1")
    wait(2m * stuck.size - 1s)
    expect Peers.names_in("resume").is_empty() and not Peers.events.has("pause mail")

    expect process.wait_for_exit(81s) is none and Peers.copied.size == 5
    Peers.stuck_resumes = []
    Peers.wrong_answers = []
    expect process.wait_for_exit(15s) == 0 and Peers.is_tidy()
    expect is_in_order(["resume web", "pause mail", "resume mail", "resume db"])
    if stuck.size == 1 { expect is_in_order(["resume api", "resume web"]) }
  })
}

fn is_in_order(events: [Text]) -> Bool { Peers.events.filter(event => events.has(event)) == events }

test "after a kill, the groups are resumed side by side" {
  with_site(() => {
    kill_run_while_all_are_paused()
    stuck = each("mail", "db")
    break_calls_about(stuck)
    process = start_command(each(Text(recover_command), "{backup_command} --at-once 1"))
    wait(4s)
    expect Peers.names_in("resume").join(" ") == if stuck == "db" { "mail" } else { "db api web" }

    wait(56s)
    set_peer_behavior("control", Behavior {})
    expect process.wait_for_exit(1m) == 0 and Peers.is_tidy()
  })
}

test "after a kill, one group's copies don't wait for another's resumes, but new pauses wait" {
  with_site(() => {
    Peers.stuck_resumes = ["mail"]
    kill_run_after(1s)
    Peers.events = []
    process = start_command(backup_command)
    wait(20s)
    expect Peers.events == ["copy uploads"]

    Peers.stuck_resumes = []
    expect becomes_true(1m, () => Peers.events.has("pause mail")) and Peers.copied.size == 4
    expect process.wait_for_exit(1m) == 0 and Peers.is_tidy()
  })
}

test "once a service won't pause, those that only skipped volumes need get no pause" {
  with_site(() => {
    // Inboxes now needs web, api, db and mail, while uploads still needs just the first two.
    share_inboxes_with(["db"])
    (service, asked, taken) = each(
      ("web", "web", "archive"),
      ("db", "web api db", "archive uploads"),
      ("mail", "web api db mail", "archive journal tables uploads"),
    )
    Peers.wrong_answers = [("PUT services/{service}", FakeResponse { status: 500 })]
    expect run_command(backup_command).exit_code == 1 and Peers.is_tidy()
    expect Peers.names_in("pause").join(" ") == asked
    expect Peers.copied.keys().sorted().join(" ") == taken
  })
}

test "a group that gets no lease is skipped, and later groups still try" {
  with_site(() => {
    Peers.slow_calls = [("PUT leases", 1h)]
    process = start_command("{backup_command} --at-once 1")
    wait(1s)
    Peers.slow_calls = [("PUT leases/{Peers.leases.keys()[0]}", 1h)]
    expect process.wait_for_exit(2m) == 1 and Peers.names_in("pause") == ["mail"]
    expect process.stdout() == report_without(["tables", "journal", "uploads"])
  })
}

test "a group's time starts as it asks for its lease" {
  with_site(() => {
    set_max_pause(5)
    Peers.slow_calls = [("PUT leases", 6s)]
    expect run_command(backup_command).exit_code == 1 and Peers.events.is_empty()
  })
}

type Stop = signal | window | disk

test "after a signal, the window's end or a failed save, no group starts, and all are resumed" {
  with_site(() => {
    use_stacks(4)
    Peers.slow_calls = [("PUT services/db0", 15s), ("PUT services/db1", 1h)]
    process = start_command("{backup_command} --at-once 2 --timeout 1m")
    wait(1s)
    stop = each(Stop.all)
    match stop {
      :signal => process.signal(:term)
      :window => move_clock(1h)
      :disk => set_disk_fault(:full)
    }

    expect process.wait_for_exit(15s) == if stop is :disk { 3 } else { 1 }
    expect Peers.names_in("pause").size == 6 and Peers.is_tidy()

    // The third group may get its turn before any save has failed.
    expect Peers.leases.size <= if stop is :disk { 3 } else { 2 }
  })
}

test "a signal stops the copies at once, though another group is slow to resume" {
  with_site(() => {
    Peers.stuck_resumes = ["mail"]
    process = start_command(backup_command)
    wait(1s)
    process.signal(:term)
    wait(1s)
    expect Peers.names_in("stop").sorted() == ["archive", "journal", "tables"]

    Peers.stuck_resumes = []
    expect process.wait_for_exit(1m) == 1 and Peers.is_tidy()
  })
}

test "a group's copies begin without waiting for a poll, or for another group's stalled calls" {
  with_site(() => {
    Peers.slow_calls = [("PUT services/db", 2s), ("PUT volumes/archive", 500ms)]
    _ = start_command("{backup_command} --timeout 1m --poll 1m")
    wait(250ms)
    Peers.slow_calls[1].1 = each(0s, 1h)
    wait(3s)
    expect Peers.copies_on("east") == 2 and Peers.copies_on("west") == 1
  })
}

test "each group judges a hung host for itself, and delays the next by about five timeouts" {
  set_time_limit(120s)
  with_site(() => {
    north = List.filled_by(80, at => fakes.Volume {
      name: "north-{at}",
      host: "north",
      writers: "db{at % 2}",
    })

    use_stacks(3, other_volumes: north)
    Peers.slow_calls = [("PUT volumes/north", 1h), ("DELETE volumes/north", 1h)]
    _ = start_command("{backup_command} --at-once 1")
    expect becomes_true(100s, () => Peers.events.has("resume web2"))
    expect Peers.names_in("snapshot").size == 2 * 32 + 6

    // The deletions that hang don't keep the last group's copies from starting.
    expect becomes_true(2s, () => Peers.events.has("copy tables2"))
  })
}

test "one group's slow save keeps no other group paused" {
  with_site(() => {
    use_stacks(3)
    Peers.slow_calls = [("PUT services/db0", 2s), ("PUT services/db1", 4s)]
    _ = start_command("{backup_command} --at-once 2")
    wait(1s)
    set_disk_fault(:slow(20s))
    wait(4s)
    expect Peers.names_in("resume").size == 6 and Peers.pauses.is_empty()
  })
}

test "one group's save keeps another's snapshots that are waiting for a slot" {
  with_site(() => {
    use_stacks(3)
    Peers.copy_time = 1m
    Peers.slow_calls = [("PUT services/db", 2s)]
    process = start_command("{backup_command} --at-once 1 --poll 1s")

    // The first group's copies fill the host, and a call about one stalls. So the only save that
    // follows the second group's snapshots is the third group's.
    wait(2500ms)
    Peers.slow_calls.push(("PUT volumes/tables0", 1h))
    expect becomes_true(3s, () => Peers.is_paused("db2"))
    kill_all([process])

    Peers.slow_calls = []
    Peers.events = []
    expect run_command(backup_command).exit_code == 0 and Peers.is_tidy()
    expect Peers.names_in("snapshot").sorted() == ["journal2", "tables2"]
  })
}

test "a snapshot that was taken but not confirmed isn't copied, even by a restart" {
  with_site(() => {
    Peers.wrong_answers = [("PUT volumes/tables", answer_with(202))]
    since = checkpoint()
    if each(false, true) { kill_run_after(each(1s, 10s)) }
    expect run_command(backup_command).stdout == report_without(["tables"])
    expect Peers.events.has("snapshot tables") and Peers.is_tidy()
    expect since.outgoing_calls("PUT /volumes/tables").all(call => not call.text.contains("/copy"))
  })
}

test "in any order of the tasks, no more groups are down than --at-once allows" {
  set_time_limit(120s)
  with_site(() => {
    use_stacks(4)
    expect simulate(only: [], () => run_command("{backup_command} --at-once 2")).exit_code == 0
    expect Peers.most_groups_down <= 2 and Peers.is_tidy()
  })
}

// ## Services that are kept running

test "a kept service's volumes are left out, until a later run backs up just those" {
  with_site(() => {
    Peers.copy_time = 0s
    since = checkpoint()
    first = run_command(keeping(backup_command, ["mail"]))
    expect first.exit_code == 0 and first.stdout == report_without([], left_out: ["inboxes"])
    for call in since.outgoing_calls("") {
      expect not call.text.contains("mail") and not call.text.contains("inboxes")
    }

    Peers.events = []
    second = run_command(backup_command)
    expect second.exit_code == 0 and second.stdout == report_without([])
    expect Peers.events == ["pause mail", "snapshot inboxes", "resume mail", "copy inboxes"]

    since_second = checkpoint()
    third = run_command(keeping(backup_command, ["mail"]))
    expect third.exit_code == 0 and third.stdout == report_without([])
    expect since_second.outgoing_calls("").is_empty()
  })
}

test "a failed copy still counts beside volumes that are left out" {
  with_site(() => {
    Peers.copy_time = 0s
    Peers.failing_copies = ["uploads"]
    result = run_command(keeping(backup_command, ["db"]))
    expect result.exit_code == 1 and Peers.is_tidy()
    expect result.stdout == report_without(["uploads"], left_out: ["tables", "journal"])
    expect by_group("pause") == ["web", "api", "mail"]
    ids = Peers.pause_ids
    expect ids.get("web") == ids.get("api") and ids.get("web") != ids.get("mail")
  })
}

test "whichever services are kept running, neither they nor what they rely on is paused" {
  with_site(() => {
    var kept = List<Str>()
    for name in fakes.services {
      if each(false, true) { kept.push(name) }
    }

    running = kept.flat_map(name => with_needed(name))
    left_out = fakes.volumes.filter(volume => volume.writers.words().any(name => running.has(name)))
    since = checkpoint()
    result = run_command(keeping(backup_command, kept + kept))

    expect result.exit_code == 0 and Peers.is_tidy() and Peers.copied.size == 5 - left_out.size
    expect result.stdout == report_without([], left_out.map(volume => volume.name[..]))
    expect running.all(name => since.outgoing_calls("PUT /services/{name}/").is_empty())
    expect result.stderr.lines().filter(line => line.starts_with("keeping")).join(",")
      == kept.map(name => "keeping {name} running").join(",")
  })
}

test "a run that leaves out every volume makes no call, and succeeds" {
  with_site(() => {
    use_stacks(1)
    since = checkpoint()
    expect run_command(keeping(backup_command, ["db0"])) == CommandResult {
      stdout: "tables0: left out\njournal0: left out\n",
      stderr: "keeping db0 running\n",
    }

    expect since.outgoing_calls("").is_empty()
  })
}

test "a run refuses to keep running what isn't a service" {
  with_site(() => {
    since = checkpoint()
    expect is_refusal(run_command(keeping(backup_command, ["mial"])), "mial")
    expect since.outgoing_calls("").is_empty()
  })
}

test "a restart resumes, even if it's to keep running what isn't a service" {
  with_site(() => {
    kill_run_while_pausing()
    name = each("mial", "not/a/name")
    expect is_refusal(run_command(keeping(backup_command, [name])), name) and Peers.is_tidy()
    expect Peers.events[3..] == ["resume db", "resume api", "resume web"]
  })
}

test "a restart resumes a kept service that an earlier run paused" {
  with_site(() => {
    kill_run_while_pausing()
    expect run_command(keeping(backup_command, ["web"])).exit_code == 0 and Peers.is_tidy()
    expect stack_events()[3..] == ["resume db", "resume api", "resume web"]
  })
}

test "a restart still copies the snapshot that an earlier run took of a kept service's volume" {
  with_site(() => {
    kill_run_after(1s)
    Peers.events = []
    does_fail = each(false, true)
    if does_fail { Peers.failing_copies = ["inboxes"] }
    result = run_command(keeping(backup_command, ["mail"]))
    expect result.exit_code == 0 and Peers.names_in("pause").is_empty() and Peers.is_tidy()
    expect result.stdout
      == if does_fail { report_without([], left_out: ["inboxes"]) } else { report_without([]) }
  })
}

test "a stuck service's volume only counts as left out if it needs a kept one" {
  with_site(() => {
    leave_stuck(["api"])
    process = start_command(keeping(next_backup_command, ["db"]))
    wait(5m)
    Peers.stuck_resumes = []
    expect process.wait_for_exit(1m) == 1 and Peers.names_in("pause") == ["mail"]
    expect process.stdout() == report_without(["uploads"], left_out: ["tables", "journal"])
  })
}

// ## Wrong settings

test "without storage's token, recover waits out the lease, resumes, and keeps the snapshots" {
  with_site(() => {
    set_max_pause(20)
    kill_run_while_all_are_paused()
    process = start_command("STORAGE_TOKEN= {recover_command}")
    wait(20s)
    expect Peers.pauses.size == 4
    expect process.wait_for_exit(2s) == 2 and by_group("resume") == resume_order

    expect Peers.snapshots.size == 5
    expect run_command(recover_command).exit_code == 0 and Peers.is_tidy()
  })
}

// Each way in which a setting of this web service can be wrong, and the name that's to be blamed.
fn each_bad_setting(service: Str) -> (Text, Text) {
  (suffix, value) = each(
    ("URL", ""),
    ("URL", "nonsense"),
    ("URL", "https://user:hunter2@example.com"),
    ("TOKEN", ""),
    ("TOKEN", "' hunter2'"),
  )
  ("{service}_{suffix}={value}", "{service}_{suffix}")
}

test "whatever is wrong with storage's settings, a command says so, resumes and does no more" {
  with_site(() => {
    is_paused = each(false, true)
    if is_paused { kill_run_while_all_are_paused() } else { kill_run_after(1s) }
    (setting, name) = each_bad_setting("STORAGE")
    since = checkpoint()
    process =
      start_command("{setting} {each(recover_command, backup_command, next_backup_command)}")
    expect process.wait_for_exit(122s) == 2 and process.stdout().is_empty()
    expect process.stderr().contains(name) and not process.stderr().contains("hunter2")
    expect process.stderr().contains("services may still be paused") == is_paused

    expect by_group("resume") == resume_order
    expect since.outgoing_calls("PUT").is_empty()
      and since.outgoing_calls("DELETE").all(call => call.peer == "control")

    // The record still has the snapshots, and those that were being copied are still wanted.
    Peers.events = []
    expect run_command(backup_command).exit_code == 0 and Peers.is_tidy()
    expect Peers.names_in("pause").is_empty() == not is_paused
  })
}

test "whatever is wrong with control's settings, a command says whether resumes are owed" {
  with_site(() => {
    is_paused = each(false, true)
    if is_paused { kill_run_while_all_are_paused() } else { kill_run_after(1s) }
    (setting, name) = each_bad_setting("CONTROL")
    saved = read_file("state/record.json")
    since = checkpoint()
    result = run_command("{setting} {each(recover_command, backup_command)}")
    expect result.exit_code == 2 and result.stderr.contains(name)
    expect result.stderr.contains("services may still be paused") == is_paused
    expect since.outgoing_calls("").is_empty() and read_file("state/record.json") == saved
  })
}

// ## Wrong command lines

const warning_line: Str =
  "backup-window: nothing was resumed, and an earlier run's services may still be paused\n"

test "a mistyped restart says that services may still be paused, and does nothing" {
  with_site(() => {
    kill_run_while_all_are_paused()
    saved = read_file("state/record.json")
    since = checkpoint()
    (command, option) = each(
      ("{backup_command} --keep-running", "--keep-running"),
      ("{backup_command} --at-once 0", "--at-once"),
      ("{recover_command} --timeout 0s", "--timeout"),
      (Text("recover"), "--state"),
    )
    result = run_command(command)
    expect is_refusal(result, option) and result.stderr.ends_with(warning_line)
    expect since.outgoing_calls("").is_empty() and read_file("state/record.json") == saved
  })
}

test "however a restart is mistyped, it resumes or says that it hasn't" {
  set_time_limit(120s)
  with_site(() => {
    leave_services_paused()
    saved = read_file("state/record.json")
    var words = each(backup_command, recover_command).words().map(word => Text(word))
    at = each(0..=words.size)
    stray = each(none, "--state", "--moved", "--at-once=0", "--until=soon", "-x", "extra")
    if stray is some(word) {
      if at == 0 and word == "extra" { return }  // That's the name of another command.
      words.insert(at, word)
    } else if 0 < at < words.size {
      _ = words.remove(at)
    }

    since = checkpoint()
    result = run_command(words.join(" "))
    expect result.stderr.ends_with(warning_line) == not Peers.pauses.is_empty()
    if not Peers.pauses.is_empty() {
      expect result.exit_code == 2 and result.stdout.is_empty()
      expect since.outgoing_calls("").is_empty() and read_file("state/record.json") == saved
    }
  })
}

test "a restart says that it has resumed nothing if its state folder can't be used" {
  with_site(() => {
    command = each(recover_command, backup_command).replace("--state state", "--state plan.json/x")
    expect is_refusal(run_command(command), "services may still be paused")
  })
}

test "help and the other commands don't speak of resumes" {
  (command, exit_code) = each(
    ("run --help", 0),
    ("recover -h", 0),
    ("help run", 0),
    ("check", 2),
    ("check plan.json run", 2),
    ("groups plan.json --keep-running", 2),
    ("-x groups run", 2),
    ("chek run", 2),
  )
  expect_without_settings(
    example_plan,
    command,
    result => result.exit_code == exit_code and not result.stderr.contains("resumed"),
  )
}

// ## Other addresses

test "another site's control doesn't clear the record" {
  with_site(() => {
    kill_run_while_all_are_paused()
    saved = read_file("state/record.json")
    since = checkpoint()
    result = run_command("{url_setting("other", "control")} {recover_command}")
    expect result.exit_code == 2 and result.stderr.contains("services may still be paused")
    expect since.outgoing_calls("").is_empty() and read_file("state/record.json") == saved
  })
}

test "another site's storage doesn't free a running copy's slot" {
  with_site(() => {
    Peers.copy_time = 30m
    kill_run_after(1s)
    _ = run_command("{url_setting("other", "storage")} {recover_command}")

    // The fakes check the limits.
    Peers.copy_time = 12s
    expect run_command(next_backup_command).exit_code == 0 and Peers.is_tidy()
  })
}

test "whatever the record lists, no command takes it to another site" {
  with_site(() => {
    match each("pauses", "snapshots", "both") {
      "pauses" => {
        write_file("plan.json", `{"hosts":[],"services":[],"volumes":[]}`)
        expect run_command(backup_command).exit_code == 0
        list_pause_of_web()
        write_file("plan.json", example_plan)
      }
      "snapshots" => kill_run_after(1s)
      else => kill_run_while_all_are_paused()
    }

    service = each("control", "storage")
    saved = read_file("state/record.json")
    since = checkpoint()
    command = each(recover_command, backup_command, next_backup_command)
    result = run_command("{url_setting("other", service)} {command}")
    expect result.exit_code == 2 and result.stdout.is_empty()
    expect result.stderr.contains(peer_address(service))
      and result.stderr.contains(peer_address("other-{service}"))

    calls = since.outgoing_calls("")
    if service == "control" {
      expect calls.is_empty() and read_file("state/record.json") == saved
    } else {
      expect calls.all(call => call.peer == "control") and Peers.pauses.is_empty()
    }

    expect run_command(recover_command).exit_code == 0 and Peers.is_tidy()
  })
}

test "wherever a run crashes, another site's answers clear nothing" {
  set_time_limit(120s)
  with_site(() => {
    write_file("state/record.json", "\{}")  // An older program left this, with no URLs.
    _ = simulate(only: [:crash, :power_loss], () => run_command(backup_command))
    for service in ["control", "storage"] {
      _ = run_command("{url_setting("other", service)} {recover_command}")
    }

    expect run_command(recover_command).exit_code == 0 and Peers.is_tidy()
  })
}

test "a finished backup doesn't count at other addresses" {
  with_site(() => {
    expect run_command(backup_command).exit_code == 0
    setting = url_setting("moved", each("control", "storage"))
    if each(false, true) {
      expect run_command("{setting} {recover_command}").exit_code == 0
    }

    Peers.events = []
    expect run_command("{setting} {backup_command}").exit_code == 0
    expect Peers.names_in("copy").sorted() == all_volumes
  })
}

fn moved_settings() -> Text {
  "{url_setting("moved", "control")} {url_setting("moved", "storage")}"
}

test "with --moved, recover carries on at the new addresses" {
  with_site(() => {
    kill_run_while_all_are_paused()
    expect run_command("{moved_settings()} {recover_command}").exit_code == 2
    expect run_command("{moved_settings()} {recover_command} --moved").exit_code == 0
    expect by_group("resume") == resume_order and Peers.is_tidy()
  })
}

test "with --moved, a run carries on with its backup, and the record takes the new addresses" {
  with_site(() => {
    kill_run_after(1s)
    Peers.events = []
    process = start_command("{moved_settings()} {backup_command} --moved")
    wait(1s)
    kill_all([process])

    expect run_command(backup_command).exit_code == 2
    expect run_command("{moved_settings()} {backup_command}").exit_code == 0 and Peers.is_tidy()
    expect Peers.events.sorted() == ["copy inboxes", "copy uploads"]

    // A finished backup moves too.
    expect run_command("{backup_command} --moved") == CommandResult { stdout: report_without([]) }
  })
}

test "--moved doesn't make the record forget a URL that isn't given" {
  with_site(() => {
    kill_run_after(1s)
    expect run_command("STORAGE_URL= {recover_command} --moved").exit_code == 2
    expect run_command("{url_setting("other", "storage")} {recover_command}").exit_code == 2
    expect run_command(recover_command).exit_code == 0 and Peers.is_tidy()
  })
}

test "a final slash is ignored, and a query counts but isn't recorded or shown" {
  with_site(() => {
    service = each("control", "storage")
    setting = "{service.upper_ascii()}_URL={peer_address(service).trim_suffix("/")}"
    query: Str = each("", "?key=hunter2")
    process = start_command("{setting}/{query} {backup_command}")
    wait(1s)
    kill_all([process])
    saved = record_text()
    expect not saved.contains("hunter") and not saved.contains("-token")

    result = run_command("{setting}?key=hunter3 {recover_command}")
    expect result.exit_code == 2 and not result.stderr.contains("hunter")
    expect run_command("{setting}{query} {recover_command}").exit_code == 0 and Peers.is_tidy()
  })
}

test "a record with no URLs accepts any, and its backup carries on" {
  with_site(() => {
    kill_run_after(1s)

    // Such a record is from before there were groups, too.
    edit_record(record => {
      record = RecordFile {
        ..record,
        stet_version: none,
        control_url: none,
        storage_url: none,
        pauses: none,
      }
    })

    Peers.events = []
    expect run_command("{moved_settings()} {backup_command}").exit_code == 0 and Peers.is_tidy()
    expect Peers.events.sorted() == ["copy inboxes", "copy uploads"]
  })
}

test "with no settings at all, the record is left alone, and a plan can still be checked" {
  record = `{"backup":{"until_ms":1799230414114,"plan_digest":"730e"},"backed_up":[],`
    + `"pause":{"id":"ce3c","services":["db"],"relies_on":{"db":[]},"lease_left":300},`
    + `"snapshots":[{"volume":"v","host":"h","id":"ce3c","stage":"unwanted"}]}`
  plan = `{"hosts": [{"name": "h", "copy_limit": 1}], "services": [{"name": "db"}],`
    + `"volumes": [{"name": "v", "host": "h", "writers": ["db"]}]}`
  without_settings([("state/record.json", record), ("plan.json", plan)], () => {
    result = run_command(
      each(
        "recover --state state",
        "recover --state state --moved",
        "run plan.json --state state --until 2099-01-01T05:00:00Z --moved",
      )
    )
    expect result.exit_code == 2 and result.stdout.is_empty()
    expect result.stderr.contains("paused") and result.stderr.contains("CONTROL_URL")
    expect read_file("state/record.json") == record
    expect run_command("check plan.json") == CommandResult { stdout: "db\n" }
  })
}

test "with no settings, a stuck resume is warned of and stays in the record" {
  record = `{"stet_version":2,"stuck":[{"service":"db",`
    + `"id":"0d16a73d-452f-45f5-800f-82c3ba8b16e8","relies_on":[]}]}`
  without_settings([("state/record.json", record), ("plan.json", example_plan)], () => {
    (command, word) = each(
      ("recover --state state --timeout 5m", "paused"),
      ("run plan.json --state state --until 2099-01-01T05:00:00Z --timeout 5m", "paused"),
      ("recover --state stale --timeout 5m", "resumed"),
      ("run plan.json --state plan.json/state --until 2099-01-01T05:00:00Z", "resumed"),
    )
    expect is_refusal(run_command(command), word)
    expect run_command("groups plan.json") == CommandResult {
      stdout: "tables journal uploads: web api db\ninboxes: mail\narchive: (none)\n",
    }

    expect read_file("state/record.json") == record
    expect read_file_bytes("plan.json") == copy example_plan
  })
}

test "with no settings, a record that's cut short is warned of and left as it is" {
  record = `{"stet_version":2,"stuck":[{"service":"db"`
  without_settings([("state/record.json", record)], () => {
    expect is_refusal(run_command(recover_command), "paused")
    expect read_file("state/record.json") == record
  })
}

// ## Whatever fails
// The fakes check the snapshots, the order and the copy limits at each call.

// A run that wasn't killed has resumed everything, and its report is true.
fn check_ended_run(result: CommandResult) {
  if result.stdout.is_empty() { return }
  expect Peers.pauses.is_empty()
  for volume in all_volumes {
    if result.stdout.contains("{volume}: backed up") { expect Peers.copied.has(volume) }
  }
}

// With the faults over, one more run finishes the backup, and no late request undoes that.
fn check_next_run(command: Str) {
  expect run_command(command).exit_code == 0
  wait(1m)
  expect Peers.is_tidy() and Peers.copied.size == 5
}

// The same for a later window, in which the earlier snapshots and copies don't count.
fn check_new_backup() {
  Peers.copied = Set()
  Peers.events = []
  check_next_run("run plan.json --state state --until 2027-04-01T00:00:00Z")
  expect Set.of(Peers.names_in("snapshot")).size == 5
}

test "whatever fails, a restart leaves nothing paused and finishes the backup" {
  set_time_limit(120s)
  with_site(() => {
    check_ended_run(simulate(() => run_command(backup_command)))
    check_new_backup()
  })
}

test "wherever a run crashes, the same backup is finished, with the resumes in order" {
  set_time_limit(120s)
  with_site(() => {
    check_ended_run(simulate(only: [:crash, :power_loss], () => run_command(backup_command)))
    check_next_run(backup_command)
  })
}

test "whatever fails in a recovery, the next one resumes everything" {
  set_time_limit(120s)
  with_site(() => {
    kill_run_while_pausing()
    _ = simulate(() => run_command(recover_command))
    expect run_command(recover_command).exit_code == 0 and Peers.is_tidy()
  })
}

test "two runs that start together make one backup" {
  set_time_limit(120s)
  with_site(() => {
    results = simulate(only: [], () => tasks.map_index(2, _ => run_command(backup_command)))
    expect results.any(result => result.exit_code == 0) and Peers.is_tidy()
    expect Peers.names_in("snapshot").sorted() == all_volumes
  })
}

data Interruption { after_seconds: u8, is_kill: Bool, is_new_window: Bool }

type Interruptions = List<Interruption> where it.size <= 4

test "runs on flaky services may be stopped again and again" (interruptions: Interruptions) {
  set_time_limit(120s)
  with_site(() => {
    Peers.copy_time = 40s
    for peer in ["control", "storage"] { set_peer(peer, :flaky(30), optional: true) }
    var copied_by_window = Map<Bool, Set<Text>>()
    for stop in interruptions {
      // A report has to be true of its own window's copies.
      Peers.copied = copied_by_window.get(stop.is_new_window) else Set()
      process = start_command(if stop.is_new_window { next_backup_command } else { backup_command })
      wait(1s * stop.after_seconds)
      process.signal(if stop.is_kill { :kill } else { :term })
      expect process.wait_for_exit(30m) is not none
      check_ended_run(CommandResult { stdout: process.stdout() })
      copied_by_window[stop.is_new_window] = Peers.copied
    }

    for peer in ["control", "storage"] { set_peer(peer, :ok) }
    check_new_backup()
  })
}
