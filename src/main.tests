// These tests run the real main on a simulated machine, against the services in fakes.tests.
import tasks
import server/scenarios {
  CommandResult, Peers, checkpoint, peer_address, read_file, read_file_bytes, run_command, set_peer,
  start_command, wait, write_file,
}
import ./fakes { Site }
import ./scenes/helpers/commands {
  backup_command, is_refusal, kill_all, kill_run_after, kill_run_while_all_are_paused,
  kill_run_while_pausing, next_backup_command, recover_command, report_without, url_setting,
}
import ./scenes/helpers/plans { example_plan, set_max_pause }
import ./scenes/helpers/records {
  RecordFile, edit_record, leave_services_paused, list_pause_of_web, record_text,
}
import ./scenes/helpers/site { all_volumes, by_group, resume_order }

with scenarios, Peers = Site {}

// Plays a scene with the example plan, and with settings that lead to the fake web services.
pub fn with_site(scene: fn()) {
  variables: [Str] = [
    "CONTROL_URL={peer_address("control")}",
    "CONTROL_TOKEN=control-token",
    "STORAGE_URL={peer_address("storage")}",
    "STORAGE_TOKEN=storage-token",
  ]
  files: [(Str, [u8])] = [("plan.json", example_plan)]
  scenarios.run(main, autostart: false, settings: variables, files: files, scene)
}

// Plays a scene with just these files, and no settings.
pub fn without_settings(files: [(Str, [u8])], scene: fn()) {
  scenarios.run(main, autostart: false, files: files, scene)
}

// Runs one command on this plan, with no settings. The plan has to be left as it was.
pub fn expect_without_settings(plan: [u8], command: Str, is_right: fn(CommandResult) -> Bool) {
  without_settings([("plan.json", plan)], () => {
    expect is_right(run_command(command))
    expect read_file_bytes("plan.json") == copy plan
  })
}

// ## Wrong settings

test "without storage's token, recover waits out the lease, resumes, and keeps the snapshots" {
  with_site(() => {
    set_max_pause(20)
    kill_run_while_all_are_paused()
    process = start_command("STORAGE_TOKEN= {recover_command}")
    wait(20s)
    expect Peers.pauses.size == 4
    expect process.wait_for_exit(2s) == 2 and by_group("resume") == resume_order

    expect Peers.snapshots.size == 5
    expect run_command(recover_command).exit_code == 0 and Peers.is_tidy()
  })
}

// Each way in which a setting of this web service can be wrong, and the name that's to be blamed.
fn each_bad_setting(service: Str) -> (Text, Text) {
  (suffix, value) = each(
    ("URL", ""),
    ("URL", "nonsense"),
    ("URL", "https://user:hunter2@example.com"),
    ("TOKEN", ""),
    ("TOKEN", "' hunter2'"),
  )
  ("{service}_{suffix}={value}", "{service}_{suffix}")
}

test "whatever is wrong with storage's settings, a command says so, resumes and does no more" {
  with_site(() => {
    is_paused = each(false, true)
    if is_paused { kill_run_while_all_are_paused() } else { kill_run_after(1s) }
    (setting, name) = each_bad_setting("STORAGE")
    since = checkpoint()
    process =
      start_command("{setting} {each(recover_command, backup_command, next_backup_command)}")
    expect process.wait_for_exit(122s) == 2 and process.stdout().is_empty()
    expect process.stderr().contains(name) and not process.stderr().contains("hunter2")
    expect process.stderr().contains("services may still be paused") == is_paused

    expect by_group("resume") == resume_order
    expect since.outgoing_calls("PUT").is_empty()
      and since.outgoing_calls("DELETE").all(call => call.peer == "control")

    // The record still has the snapshots, and those that were being copied are still wanted.
    Peers.events = []
    expect run_command(backup_command).exit_code == 0 and Peers.is_tidy()
    expect Peers.names_in("pause").is_empty() == not is_paused
  })
}

test "whatever is wrong with control's settings, a command says whether resumes are owed" {
  with_site(() => {
    is_paused = each(false, true)
    if is_paused { kill_run_while_all_are_paused() } else { kill_run_after(1s) }
    (setting, name) = each_bad_setting("CONTROL")
    saved = read_file("state/record.json")
    since = checkpoint()
    result = run_command("{setting} {each(recover_command, backup_command)}")
    expect result.exit_code == 2 and result.stderr.contains(name)
    expect result.stderr.contains("services may still be paused") == is_paused
    expect since.outgoing_calls("").is_empty() and read_file("state/record.json") == saved
  })
}

// ## Wrong command lines

const warning_line: Str =
  "backup-window: nothing was resumed, and an earlier run's services may still be paused\n"

test "a mistyped restart says that services may still be paused, and does nothing" {
  with_site(() => {
    kill_run_while_all_are_paused()
    saved = read_file("state/record.json")
    since = checkpoint()
    (command, option) = each(
      ("{backup_command} --keep-running", "--keep-running"),
      ("{backup_command} --at-once 0", "--at-once"),
      ("{recover_command} --timeout 0s", "--timeout"),
      (Text("recover"), "--state"),
    )
    result = run_command(command)
    expect is_refusal(result, option) and result.stderr.ends_with(warning_line)
    expect since.outgoing_calls("").is_empty() and read_file("state/record.json") == saved
  })
}

test "however a restart is mistyped, it resumes or says that it hasn't" {
  set_time_limit(120s)
  with_site(() => {
    leave_services_paused()
    saved = read_file("state/record.json")
    var words = each(backup_command, recover_command).words().map(word => Text(word))
    at = each(0..=words.size)
    stray = each(none, "--state", "--moved", "--at-once=0", "--until=soon", "-x", "extra")
    if stray is some(word) {
      if at == 0 and word == "extra" { return }  // That's the name of another command.
      words.insert(at, word)
    } else if 0 < at < words.size {
      _ = words.remove(at)
    }

    since = checkpoint()
    result = run_command(words.join(" "))
    expect result.stderr.ends_with(warning_line) == not Peers.pauses.is_empty()
    if not Peers.pauses.is_empty() {
      expect result.exit_code == 2 and result.stdout.is_empty()
      expect since.outgoing_calls("").is_empty() and read_file("state/record.json") == saved
    }
  })
}

test "a restart says that it has resumed nothing if its state folder can't be used" {
  with_site(() => {
    command = each(recover_command, backup_command).replace("--state state", "--state plan.json/x")
    expect is_refusal(run_command(command), "services may still be paused")
  })
}

test "help and the other commands don't speak of resumes" {
  (command, exit_code) = each(
    ("run --help", 0),
    ("recover -h", 0),
    ("help run", 0),
    ("check", 2),
    ("check plan.json run", 2),
    ("groups plan.json --keep-running", 2),
    ("-x groups run", 2),
    ("chek run", 2),
  )
  expect_without_settings(
    example_plan,
    command,
    result => result.exit_code == exit_code and not result.stderr.contains("resumed"),
  )
}

// ## Other addresses

test "another site's control doesn't clear the record" {
  with_site(() => {
    kill_run_while_all_are_paused()
    saved = read_file("state/record.json")
    since = checkpoint()
    result = run_command("{url_setting("other", "control")} {recover_command}")
    expect result.exit_code == 2 and result.stderr.contains("services may still be paused")
    expect since.outgoing_calls("").is_empty() and read_file("state/record.json") == saved
  })
}

test "another site's storage doesn't free a running copy's slot" {
  with_site(() => {
    Peers.copy_time = 30m
    kill_run_after(1s)
    _ = run_command("{url_setting("other", "storage")} {recover_command}")

    // The fakes check the limits.
    Peers.copy_time = 12s
    expect run_command(next_backup_command).exit_code == 0 and Peers.is_tidy()
  })
}

test "whatever the record lists, no command takes it to another site" {
  with_site(() => {
    match each("pauses", "snapshots", "both") {
      "pauses" => {
        write_file("plan.json", `{"hosts":[],"services":[],"volumes":[]}`)
        expect run_command(backup_command).exit_code == 0
        list_pause_of_web()
        write_file("plan.json", example_plan)
      }
      "snapshots" => kill_run_after(1s)
      else => kill_run_while_all_are_paused()
    }

    service = each("control", "storage")
    saved = read_file("state/record.json")
    since = checkpoint()
    command = each(recover_command, backup_command, next_backup_command)
    result = run_command("{url_setting("other", service)} {command}")
    expect result.exit_code == 2 and result.stdout.is_empty()
    expect result.stderr.contains(peer_address(service))
      and result.stderr.contains(peer_address("other-{service}"))

    calls = since.outgoing_calls("")
    if service == "control" {
      expect calls.is_empty() and read_file("state/record.json") == saved
    } else {
      expect calls.all(call => call.peer == "control") and Peers.pauses.is_empty()
    }

    expect run_command(recover_command).exit_code == 0 and Peers.is_tidy()
  })
}

test "wherever a run crashes, another site's answers clear nothing" {
  set_time_limit(120s)
  with_site(() => {
    write_file("state/record.json", "\{}")  // An older program left this, with no URLs.
    _ = simulate(only: [:crash, :power_loss], () => run_command(backup_command))
    for service in ["control", "storage"] {
      _ = run_command("{url_setting("other", service)} {recover_command}")
    }

    expect run_command(recover_command).exit_code == 0 and Peers.is_tidy()
  })
}

test "a finished backup doesn't count at other addresses" {
  with_site(() => {
    expect run_command(backup_command).exit_code == 0
    setting = url_setting("moved", each("control", "storage"))
    if each(false, true) {
      expect run_command("{setting} {recover_command}").exit_code == 0
    }

    Peers.events = []
    expect run_command("{setting} {backup_command}").exit_code == 0
    expect Peers.names_in("copy").sorted() == all_volumes
  })
}

fn moved_settings() -> Text {
  "{url_setting("moved", "control")} {url_setting("moved", "storage")}"
}

test "with --moved, recover carries on at the new addresses" {
  with_site(() => {
    kill_run_while_all_are_paused()
    expect run_command("{moved_settings()} {recover_command}").exit_code == 2
    expect run_command("{moved_settings()} {recover_command} --moved").exit_code == 0
    expect by_group("resume") == resume_order and Peers.is_tidy()
  })
}

test "with --moved, a run carries on with its backup, and the record takes the new addresses" {
  with_site(() => {
    kill_run_after(1s)
    Peers.events = []
    process = start_command("{moved_settings()} {backup_command} --moved")
    wait(1s)
    kill_all([process])

    expect run_command(backup_command).exit_code == 2
    expect run_command("{moved_settings()} {backup_command}").exit_code == 0 and Peers.is_tidy()
    expect Peers.events.sorted() == ["copy inboxes", "copy uploads"]

    // A finished backup moves too.
    expect run_command("{backup_command} --moved") == CommandResult { stdout: report_without([]) }
  })
}

test "--moved doesn't make the record forget a URL that isn't given" {
  with_site(() => {
    kill_run_after(1s)
    expect run_command("STORAGE_URL= {recover_command} --moved").exit_code == 2
    expect run_command("{url_setting("other", "storage")} {recover_command}").exit_code == 2
    expect run_command(recover_command).exit_code == 0 and Peers.is_tidy()
  })
}

test "a final slash is ignored, and a query counts but isn't recorded or shown" {
  with_site(() => {
    service = each("control", "storage")
    setting = "{service.upper_ascii()}_URL={peer_address(service).trim_suffix("/")}"
    query: Str = each("", "?key=hunter2")
    process = start_command("{setting}/{query} {backup_command}")
    wait(1s)
    kill_all([process])
    saved = record_text()
    expect not saved.contains("hunter") and not saved.contains("-token")

    result = run_command("{setting}?key=hunter3 {recover_command}")
    expect result.exit_code == 2 and not result.stderr.contains("hunter")
    expect run_command("{setting}{query} {recover_command}").exit_code == 0 and Peers.is_tidy()
  })
}

test "a record with no URLs accepts any, and its backup carries on" {
  with_site(() => {
    kill_run_after(1s)

    // Such a record is from before there were groups, too.
    edit_record(record => {
      record = RecordFile {
        ..record,
        stet_version: none,
        control_url: none,
        storage_url: none,
        pauses: none,
      }
    })

    Peers.events = []
    expect run_command("{moved_settings()} {backup_command}").exit_code == 0 and Peers.is_tidy()
    expect Peers.events.sorted() == ["copy inboxes", "copy uploads"]
  })
}

test "with no settings at all, the record is left alone, and a plan can still be checked" {
  record = `{"backup":{"until_ms":1799230414114,"plan_digest":"730e"},"backed_up":[],`
    + `"pause":{"id":"ce3c","services":["db"],"relies_on":{"db":[]},"lease_left":300},`
    + `"snapshots":[{"volume":"v","host":"h","id":"ce3c","stage":"unwanted"}]}`
  plan = `{"hosts": [{"name": "h", "copy_limit": 1}], "services": [{"name": "db"}],`
    + `"volumes": [{"name": "v", "host": "h", "writers": ["db"]}]}`
  without_settings([("state/record.json", record), ("plan.json", plan)], () => {
    result = run_command(
      each(
        "recover --state state",
        "recover --state state --moved",
        "run plan.json --state state --until 2099-01-01T05:00:00Z --moved",
      )
    )
    expect result.exit_code == 2 and result.stdout.is_empty()
    expect result.stderr.contains("paused") and result.stderr.contains("CONTROL_URL")
    expect read_file("state/record.json") == record
    expect run_command("check plan.json") == CommandResult { stdout: "db\n" }
  })
}

test "with no settings, a stuck resume is warned of and stays in the record" {
  record = `{"stet_version":2,"stuck":[{"service":"db",`
    + `"id":"0d16a73d-452f-45f5-800f-82c3ba8b16e8","relies_on":[]}]}`
  without_settings([("state/record.json", record), ("plan.json", example_plan)], () => {
    (command, word) = each(
      ("recover --state state --timeout 5m", "paused"),
      ("run plan.json --state state --until 2099-01-01T05:00:00Z --timeout 5m", "paused"),
      ("recover --state stale --timeout 5m", "resumed"),
      ("run plan.json --state plan.json/state --until 2099-01-01T05:00:00Z", "resumed"),
    )
    expect is_refusal(run_command(command), word)
    expect run_command("groups plan.json") == CommandResult {
      stdout: "tables journal uploads: web api db\ninboxes: mail\narchive: (none)\n",
    }

    expect read_file("state/record.json") == record
    expect read_file_bytes("plan.json") == copy example_plan
  })
}

test "with no settings, a record that's cut short is warned of and left as it is" {
  record = `{"stet_version":2,"stuck":[{"service":"db"`
  without_settings([("state/record.json", record)], () => {
    expect is_refusal(run_command(recover_command), "paused")
    expect read_file("state/record.json") == record
  })
}

// ## Whatever fails
// The fakes check the snapshots, the order and the copy limits at each call.

// A run that wasn't killed has resumed everything, and its report is true.
fn check_ended_run(result: CommandResult) {
  if result.stdout.is_empty() { return }
  expect Peers.pauses.is_empty()
  for volume in all_volumes {
    if result.stdout.contains("{volume}: backed up") { expect Peers.copied.has(volume) }
  }
}

// With the faults over, one more run finishes the backup, and no late request undoes that.
fn check_next_run(command: Str) {
  expect run_command(command).exit_code == 0
  wait(1m)
  expect Peers.is_tidy() and Peers.copied.size == 5
}

// The same for a later window, in which the earlier snapshots and copies don't count.
fn check_new_backup() {
  Peers.copied = Set()
  Peers.events = []
  check_next_run("run plan.json --state state --until 2027-04-01T00:00:00Z")
  expect Set.of(Peers.names_in("snapshot")).size == 5
}

test "whatever fails, a restart leaves nothing paused and finishes the backup" {
  set_time_limit(120s)
  with_site(() => {
    check_ended_run(simulate(() => run_command(backup_command)))
    check_new_backup()
  })
}

test "wherever a run crashes, the same backup is finished, with the resumes in order" {
  set_time_limit(120s)
  with_site(() => {
    check_ended_run(simulate(only: [:crash, :power_loss], () => run_command(backup_command)))
    check_next_run(backup_command)
  })
}

test "whatever fails in a recovery, the next one resumes everything" {
  set_time_limit(120s)
  with_site(() => {
    kill_run_while_pausing()
    _ = simulate(() => run_command(recover_command))
    expect run_command(recover_command).exit_code == 0 and Peers.is_tidy()
  })
}

test "two runs that start together make one backup" {
  set_time_limit(120s)
  with_site(() => {
    results = simulate(only: [], () => tasks.map_index(2, _ => run_command(backup_command)))
    expect results.any(result => result.exit_code == 0) and Peers.is_tidy()
    expect Peers.names_in("snapshot").sorted() == all_volumes
  })
}

data Interruption { after_seconds: u8, is_kill: Bool, is_new_window: Bool }

type Interruptions = List<Interruption> where it.size <= 4

test "runs on flaky services may be stopped again and again" (interruptions: Interruptions) {
  set_time_limit(120s)
  with_site(() => {
    Peers.copy_time = 40s
    for peer in ["control", "storage"] { set_peer(peer, :flaky(30), optional: true) }
    var copied_by_window = Map<Bool, Set<Text>>()
    for stop in interruptions {
      // A report has to be true of its own window's copies.
      Peers.copied = copied_by_window.get(stop.is_new_window) else Set()
      process = start_command(if stop.is_new_window { next_backup_command } else { backup_command })
      wait(1s * stop.after_seconds)
      process.signal(if stop.is_kill { :kill } else { :term })
      expect process.wait_for_exit(30m) is not none
      check_ended_run(CommandResult { stdout: process.stdout() })
      copied_by_window[stop.is_new_window] = Peers.copied
    }

    for peer in ["control", "storage"] { set_peer(peer, :ok) }
    check_new_backup()
  })
}
