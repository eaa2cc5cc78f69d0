// Resumes that fail, hang or are slow, in the order of the stages that one goes through.
import server/scenarios {
  Behavior, Checkpoint, CommandResult, HostProcess, Peers, becomes_true, checkpoint, power_loss,
  read_file, run_command, set_disk_fault, set_peer, set_peer_behavior, start_command, wait,
  write_file,
}
import /src/fakes { Site }
import /src/main { with_site }
import ./helpers/commands {
  backup_command, kill_all, kill_run_after, kill_run_while_pausing, leave_stuck,
  next_backup_command, recover_command, report_without, run_with_window, url_setting,
}
import ./helpers/plans { example_plan, join_mail_to_stack }
import ./helpers/records {
  RecordFile, ResumeEntry, hung_resumes, leave_services_paused, recorded_resumes, write_record,
}
import ./helpers/site { Step, all_volumes, break_calls_about, by_group, stack_events, with_needed }

with scenarios, Peers = Site {}

// ## In its first two minutes, it keeps its place in the order

test "a short outage doesn't change the order of the resumes" {
  with_site(() => {
    leave_services_paused()
    set_peer_behavior("control", Behavior { path: "/services/db", response: :stall })
    process = start_command(recover_command)
    wait(90s)
    set_peer_behavior("control", Behavior {})
    expect process.wait_for_exit(1m) == 0
    expect Peers.events == ["resume db", "resume api", "resume web"]
  })
}

test "an outage of under two minutes keeps the order, wherever it begins" {
  set_time_limit(120s)
  with_site(() => {
    leave_services_paused()

    // Each resume takes a second to confirm, so the outage can begin at any of them.
    Peers.slow_calls = [("DELETE services", 1s)]
    process = start_command(recover_command)
    wait(500ms + 1s * each(0..3))
    set_peer("control", each(:down, :stall, :drop, :status(500), :status(403), :late(20s)))
    wait(each(2s, 15s, 115s))
    set_peer("control", :ok)
    expect process.wait_for_exit(1m) == 0
    expect Peers.events == ["resume db", "resume api", "resume web"]
  })
}

test "each service may hold up the others for two minutes of its own" {
  with_site(() => {
    leave_services_paused()
    Peers.stuck_resumes = ["db", "api"]
    process = start_command(recover_command)
    wait(119s)
    expect Peers.events.is_empty()

    Peers.stuck_resumes = ["api"]
    wait(119s)
    expect Peers.events == ["resume db"]

    Peers.stuck_resumes = []
    expect process.wait_for_exit(1m) == 0
    expect Peers.events == ["resume db", "resume api", "resume web"]
  })
}

// ## It's then passed over, and repeated beside the other work

test "a service that won't resume doesn't keep the others paused, and isn't given up on" {
  with_site(() => {
    leave_services_paused()
    set_peer_behavior("control", Behavior {
      path: "/services/db",
      response: :status(each(403, 500)),
    })

    process = start_command(recover_command)
    wait(3m)
    expect Peers.events == ["resume api", "resume web"]

    expect process.wait_for_exit(20m) is none
    set_peer_behavior("control", Behavior {})
    expect process.wait_for_exit(1m) == 0 and Peers.pauses.is_empty()
  })
}

test "a service that won't resume doesn't hold up the copies" {
  with_site(() => {
    Peers.slow_calls = [("DELETE services/mail", 1m)]
    process = start_command(backup_command)
    expect process.wait_for_exit(5m) is none and Peers.copied.size == 5

    Peers.slow_calls = []
    expect process.wait_for_exit(1m) == 0 and Peers.is_tidy()
  })
}

test "a service that won't resume doesn't upset the order of those that don't rely on it" {
  with_site(() => {
    join_mail_to_stack()
    Peers.stuck_resumes = ["mail", "db"]
    _ = start_command(backup_command)

    // mail has had its two minutes by now, but db hasn't.
    wait(150s)
    Peers.stuck_resumes = ["mail"]
    wait(15s)
    expect Peers.names_in("resume") == ["db", "api", "web"]
  })
}

test "services that hang don't each hold up those that don't rely on them" {
  with_site(() => {
    join_mail_to_stack(hung: 20)
    kill_run_while_pausing()
    Peers.slow_calls = [("DELETE services/hung", 1m)]
    _ = start_command(recover_command)
    wait(150s)
    expect Peers.names_in("resume") == ["db", "api", "web"]
  })
}

type Trouble = healthy | brief | stuck

test "whichever resumes fail, only a stuck one is passed over, and the rest aren't kept long" {
  set_time_limit(120s)
  with_site(() => {
    if each(false, true) { join_mail_to_stack() }
    for service in fakes.services {
      match each(Trouble.all) {
        :healthy => {}
        :brief => Peers.resume_errors.extend([service, service])
        :stuck => Peers.stuck_resumes.push(service)
      }
    }

    if each(false, true) { kill_run_after(200ms) }
    _ = start_command(backup_command)
    wait(30s + 130s * Peers.stuck_resumes.size)

    resumed = Peers.names_in("resume")
    expect fakes.services.all(service => resumed.has(service) or Peers.stuck_resumes.has(service))
    for (user, needed) in fakes.reliances {
      if resumed.find(user) is some(at) and not Peers.stuck_resumes.has(needed) {
        expect resumed[..at].has(needed)
      }
    }
  })
}

test "a signal doesn't stop the retries of a service that won't resume" {
  with_site(() => {
    Peers.slow_calls = [("PUT services/db", 1m)]
    process = start_command(backup_command)
    wait(1s)
    set_peer("control", :down)
    process.signal(:term)
    expect process.wait_for_exit(5m) is none

    set_peer("control", :ok)
    expect process.wait_for_exit(1m) == 1 and Peers.is_tidy()
  })
}

// ## It's passed over in time, however long the timeout is

test "with a long timeout, an unanswered resume still only holds up its group for two minutes" {
  with_site(() => {
    Peers.stuck_resumes = ["db"]
    Peers.slow_calls = [("DELETE services/db", 1h)]
    process = start_command("{run_with_window(280s)} --timeout 5m")
    wait(125s)
    expect by_group("resume") == ["api", "web", "mail"] and Peers.copies_on("east") == 2

    wait(155s)
    Peers.stuck_resumes = []
    Peers.slow_calls = []
    expect process.wait_for_exit(6m) == 0 and process.stdout() == report_without([])
    expect Peers.is_tidy()
  })
}

test "a resume that takes over two minutes is passed over, and confirmed in the end" {
  with_site(() => {
    Peers.slow_calls = [("PUT volumes/tables", 1s)]
    process = start_command("{run_with_window(10m)} --timeout 5m")
    wait(500ms)
    Peers.slow_calls = []
    set_peer_behavior("control", Behavior { path: "/services/db", response: :slow(200s) })
    wait(120s)
    expect Peers.names_in("resume") == ["mail"] and Peers.copied.size == 2

    wait(5s)
    expect stack_events()[6..] == ["resume api", "resume web", "copy tables", "copy journal"]
    expect process.wait_for_exit(5m) == 0 and process.stdout() == report_without([])
    expect process.stderr().contains("resumed db") and Peers.is_tidy()
  })
}

// How long after the checkpoint the first request to resume this service was sent.
fn first_resume(since: Checkpoint, service: Str) -> Duration {
  call = since.outgoing_calls("DELETE /services/{service}/").first()
    else panic("no resume of {service} was sent")
  Duration.from_ms(call.at - since.at)
}

type Owed = by_this_run | by_a_killed_run | as_stuck

test "whatever the timeout, and whoever owes it, a stuck resume is passed over in time" {
  set_time_limit(120s)
  with_site(() => {
    owed = each(Owed.all)
    if owed is :by_a_killed_run { kill_run_while_pausing() }
    if owed is :as_stuck { leave_stuck(["db", "api", "web"]) }

    // Both answer that they're still resuming, after this long.
    Peers.stuck_resumes = ["db", "api"]
    delay = each(0s, 50s, 110s, 1h)
    Peers.slow_calls = [("DELETE services/db", delay), ("DELETE services/api", delay)]
    timeout = each(1s, 10s, 100s, 5m, 24h)
    since = checkpoint()
    process = start_command("{next_backup_command} --timeout {timeout}")
    wait(251s)
    expect 2m <= first_resume(since, "api") - first_resume(since, "db") <= 125s
    expect 2m <= first_resume(since, "web") - first_resume(since, "api") <= 125s

    // Neither is given up on, and an answer that comes within the timeout counts.
    Peers.stuck_resumes = []
    answer_time = min(timeout - 500ms, 200s)
    Peers.slow_calls = [("DELETE services/db", answer_time), ("DELETE services/api", answer_time)]
    expect process.wait_for_exit(2h) is 0 | 1 and Peers.is_tidy()
    expect process.stderr().lines().filter(line => line.starts_with("passing over")).join(",")
      == ["db", "api"].map(name => "passing over {name}, which has had two minutes").join(",")
  })
}

test "with a long timeout, more stuck resumes than can go at once don't hold up the rest for long" {
  set_time_limit(120s)
  with_site(() => {
    // They were all held up by the first, and db, api and web come last.
    leave_services_paused()
    stack: List<ResumeEntry> = [
      ResumeEntry { id: "old", service: "db", relies_on: [] },
      ResumeEntry { id: "old", service: "api", relies_on: ["db"] },
      ResumeEntry { id: "old", service: "web", relies_on: ["api"] },
    ]
    write_record(RecordFile { stuck: hung_resumes("old", 40) + stack })

    // Db's own two minutes only begin when it's first tried.
    Peers.resume_errors = ["db", "db", "db"]
    Peers.slow_calls = [("DELETE services/hung", 1h)]
    _ = start_command("{recover_command} --timeout 30m")
    wait(260s)
    expect Peers.events == ["resume db", "resume api", "resume web"]
  })
}

// ## When the work ends, it's heard out, in case it's only slow

// Without control's token, a command takes the state folder, and then stops.
fn is_folder_in_use() -> Bool {
  run_command("CONTROL_TOKEN= {recover_command}").stderr.contains("another run is using")
}

fn expect_whole_backup(command: Str) {
  Peers.copied = Set()
  process = start_command(command)
  expect process.wait_for_exit(10m) == 0 and process.stdout() == report_without([])
  expect Peers.copied.size == 5 and Peers.is_tidy() and recorded_resumes().is_empty()
}

test "a service that takes 130 s to confirm each resume is backed up every night" {
  with_site(() => {
    Peers.slow_calls = [("DELETE services/db", 130s)]
    expect_whole_backup("{backup_command} --timeout 5m")
    expect_whole_backup("{next_backup_command} --timeout 5m")
  })
}

test "after a kill, recover clears a resume that takes 130 s to confirm" {
  with_site(() => {
    Peers.slow_calls = [("DELETE services/db", 130s)]
    kill_run_after(125s, "--timeout 5m")
    expect recorded_resumes().has("db")
    expect start_command("{recover_command} --timeout 5m").wait_for_exit(10m) == 0
    expect recorded_resumes().is_empty()
    expect_whole_backup("{next_backup_command} --timeout 5m")
  })
}

test "a dead service keeps the folder in use for one timeout more, and holds up nothing else" {
  with_site(() => {
    Peers.copy_time = 0s
    Peers.stuck_resumes = ["db"]
    Peers.slow_calls = [("DELETE services/db", 1h)]
    (timeout, in_use_at, free_at) = each((10s, 130s, 150s), (5m, 7m, 8m))
    process = start_command("{backup_command} --timeout {timeout}")
    wait(125s)
    expect by_group("resume") == ["api", "web", "mail"] and Peers.copied.size == 5

    wait(in_use_at - 125s)
    expect is_folder_in_use()
    wait(free_at - in_use_at)
    expect not is_folder_in_use() and recorded_resumes() == ["db"]

    since = checkpoint()
    expect process.wait_for_exit(6m) is none
    expect not since.outgoing_calls("DELETE /services/db").is_empty()
  })
}

type Ending = finishes | recovers | has_wrong_plan | gets_signal | runs_out_of_time

// Starts a command that will come to its end in this way.
fn start_command_that(ending: Ending, timeout: Duration) -> HostProcess {
  command: Text = match ending {
    :finishes | :gets_signal => next_backup_command
    :recovers => recover_command
    :has_wrong_plan => next_backup_command.replace("plan.json", "missing.json")
    :runs_out_of_time => run_with_window(150s)
  }

  process = start_command("{command} --timeout {timeout}")
  wait(1s)
  if ending is :gets_signal { process.signal(:term) }
  process
}

data SlowNight { owed: Owed, ending: Ending, timeout: Step, copy_time: Step }

test "however a command ends, the record lists no service that confirms within the timeout" (
  night: SlowNight,
  answer_times: [Step; 4],
) {
  set_time_limit(120s)
  with_site(() => {
    match night.owed {
      :by_this_run => write_file("state/record.json", "\{}")
      :by_a_killed_run => kill_run_while_pausing()
      :as_stuck => leave_stuck(["db", "mail"])
    }

    timeout = 110s + 1m * night.timeout
    Peers.stuck_resumes = []
    Peers.copy_time = 20s * night.copy_time
    for at, ninths in answer_times {
      Peers.slow_calls.push(("DELETE services/{fakes.services[at]}/", (timeout - 1s) * ninths / 9))
    }

    expect start_command_that(night.ending, timeout).wait_for_exit(2h) is 0 | 1 | 2
    expect Peers.is_tidy() and recorded_resumes().is_empty()
  })
}

test "more slow resumes than can go at once all leave the record, though others are dead" {
  set_time_limit(120s)
  with_site(() => {
    join_mail_to_stack(hung: 70)
    kill_run_while_pausing()
    Peers.stuck_resumes = ["hung-0", "hung-69"]
    Peers.slow_calls = [("DELETE services/hung-0/", 1h), ("DELETE services/hung", 130s)]
    expect start_command("{recover_command} --timeout 5m").wait_for_exit(30m) is none
    expect not is_folder_in_use() and recorded_resumes().sorted() == ["hung-0", "hung-69"]
  })
}

test "a resume that has been sent again, and answered or timed out, keeps the folder no longer" {
  with_site(() => {
    // Either way that's by 423 s, and the copies end at about 480 s.
    Peers.stuck_resumes = ["mail"]
    Peers.slow_calls = [("DELETE services/mail", each(200s, 1h))]
    Peers.copy_times["tables"] = 8m
    _ = start_command("{backup_command} --timeout 5m")
    wait(490s)
    expect not is_folder_in_use() and recorded_resumes() == ["mail"]
  })
}

test "while the folder is kept for one resume, the backup is saved, and other resumes go on" {
  with_site(() => {
    Peers.copy_time = 0s
    Peers.stuck_resumes = ["db", "mail"]
    Peers.slow_calls = [("DELETE services/db", 1h)]
    process = start_command("{backup_command} --timeout 5m")
    wait(200s)
    Peers.stuck_resumes = ["db"]
    expect becomes_true(11s, () => Peers.events.has("resume mail")) and is_folder_in_use()

    if each(false, true) {
      kill_all([process])
      Peers.stuck_resumes = []
      Peers.slow_calls = []
      Peers.events = []
      expect run_command(backup_command).exit_code == 0 and Peers.events == ["resume db"]
    } else {
      process.signal(:term)
      wait(200s)
      expect is_folder_in_use()
      wait(30s)
      expect not is_folder_in_use() and recorded_resumes() == ["db"]
    }
  })
}

test "if a slow resume can't be struck off, the exit code says so" {
  with_site(() => {
    Peers.slow_calls = [("DELETE services/db", 130s)]
    process = start_command("{backup_command} --timeout 5m")
    wait(200s)
    set_disk_fault(:full)
    expect process.wait_for_exit(2m) == 3 and process.stdout() == report_without([])
    expect Peers.is_tidy() and recorded_resumes() == ["db"]
  })
}

// ## The state folder is then freed, and later commands owe it too

test "the folder is freed once each resume has had its two minutes, and is never written again" {
  with_site(() => {
    kill_run_while_pausing()
    Peers.stuck_resumes = ["db", "api"]
    (command, exit_code) = each(
      (Text(recover_command), 0),
      (Text(backup_command), 1),
      ("run missing.json --state state --until 2027-03-01T09:20:00Z", 2),
    )
    first = start_command(command)
    wait(239s)
    expect run_command(recover_command).stderr.contains("another run is using the state folder")

    wait(1m)
    expect first.stdout().is_empty() and Peers.names_in("resume").has("web")
    write_file("state/record.json", "\{}")
    expect run_command(recover_command) == CommandResult {}

    saved = read_file("state/record.json")
    Peers.stuck_resumes = []
    expect first.wait_for_exit(1m) == exit_code and Peers.is_tidy()
    expect first.stderr().contains("only stuck resumes are left: db, api")
    expect read_file("state/record.json") == saved
    expect first.stdout().is_empty() == (command != backup_command)
  })
}

test "a service whose resume is stuck is still owed one after a kill during the copies" {
  with_site(() => {
    Peers.stuck_resumes = ["db"]
    Peers.copy_time = 1m

    // The copies begin after two minutes, and have ended by five.
    kill_run_after(each(150s, 210s, 5m))
    expect Peers.pauses.map(pause => pause.service) == ["db"]
      and not Peers.names_in("copy").is_empty()
    if each(false, true) { power_loss() }

    Peers.stuck_resumes = []
    expect run_command(each(recover_command, backup_command)).exit_code == 0 and Peers.is_tidy()
  })
}

test "a service whose calls always fail doesn't stop the next backup" {
  with_site(() => {
    all_but_inboxes = all_volumes.filter(name => name != "inboxes")
    break_calls_about("mail")
    since_first = checkpoint()
    first = start_command(backup_command)
    expect first.wait_for_exit(5m) is none and Peers.copied.keys().sorted() == all_but_inboxes
    first_pause = since_first.outgoing_calls("PUT /services/mail")[0].text.words().list()[1]
    is_killed = each(false, true)
    if is_killed { kill_all([first]) }

    Peers.copied = Set()
    since_second = checkpoint()
    second = start_command(next_backup_command)
    expect second.wait_for_exit(5m) is none and Peers.copied.keys().sorted() == all_but_inboxes
    expect since_second.outgoing_calls("PUT /services/mail").is_empty()

    kill_all(if is_killed { [second][..] } else { [first, second][..] })
    set_peer_behavior("control", Behavior {})
    since_recovery = checkpoint()
    expect run_command(recover_command).exit_code == 0 and Peers.is_tidy()
    expect since_recovery.outgoing_calls("DELETE {first_pause}").size == 1
  })
}

test "whichever services get stuck, night after night, the rest are backed up" {
  set_time_limit(120s)
  with_site(() => {
    is_killed = each(false, true)
    var left_out = List<Text>(), running = List<HostProcess>()
    for night, stuck in [each(fakes.services), each(fakes.services), "mail"] {
      Peers.stuck_resumes.push(stuck)
      Peers.events = []
      Peers.copied = Set()
      process = start_command("run plan.json --state state --until 2027-04-0{night + 1}T00:00:00Z")
      expect process.wait_for_exit(8m) is none
      if is_killed { kill_all([process]) } else { running.push(process) }

      // Each volume that needs web also needs api.
      if left_out.has("api") { left_out.push("web") }
      expect Set.of(Peers.names_in("pause"))
        == Set.of(fakes.services.filter(service => not left_out.has(service)))
      expect Peers.pauses.all(pause => Peers.stuck_resumes.has(pause.service))
      for volume in fakes.volumes {
        is_left_out = volume.writers.words().any(writer => left_out.has(writer))
        expect Peers.copied.has(volume.name) == not is_left_out
      }

      left_out += with_needed(stuck)
    }

    Peers.stuck_resumes = []
    if is_killed { expect run_command(recover_command).exit_code == 0 }
    expect running.all(process => process.wait_for_exit(1m) is 0 | 1) and Peers.is_tidy()
  })
}

test "a later run keeps trying a stuck resume, and pauses the service only if that came in time" {
  with_site(() => {
    leave_stuck(["mail"])
    Peers.slow_calls = [("PUT services", 9s)]
    Peers.copy_time = 1m
    process = start_command(next_backup_command)

    // It recovers within its two minutes, during the pauses, or during the copies.
    delay = each(100s, 132s, 200s)
    wait(delay)
    Peers.stuck_resumes = []
    expect becomes_true(11s, () => Peers.events.has("resume mail"))
    expect process.wait_for_exit(5m) == if delay < 2m { 0 } else { 1 }
    expect Peers.events.has("pause mail") == (delay < 2m) and Peers.is_tidy()
    expect run_command(recover_command) == CommandResult {}
  })
}

test "an earlier run's stuck resumes don't lengthen a later run's pause" {
  with_site(() => {
    join_mail_to_stack(hung: 100)
    kill_run_while_pausing()
    Peers.slow_calls = [("DELETE services/hung", 1m)]
    write_file("plan.json", example_plan)
    Peers.events = []
    _ = start_command(next_backup_command)
    expect becomes_true(6m, () => Peers.events.has("pause web"))
    wait(1s)
    expect Peers.pauses.is_empty() and Peers.names_in("snapshot").sorted() == all_volumes
  })
}

test "resumes that were stuck are made in order by a later command, and only at their own site" {
  with_site(() => {
    leave_stuck(["web", "api", "db"])
    Peers.stuck_resumes = []
    Peers.resume_errors = ["db", "db", "api"]
    result = run_command("{url_setting("other", "control")} {recover_command}")
    expect result.exit_code == 2 and result.stderr.contains("services may still be paused")

    expect run_command(each(recover_command, next_backup_command)).exit_code == 0
    expect Peers.events[..3] == ["resume db", "resume api", "resume web"] and Peers.is_tidy()
  })
}

test "wherever a later run crashes, both its pauses and the stuck ones are resumed" {
  set_time_limit(120s)
  with_site(() => {
    leave_stuck(["mail"])
    simulate(only: [:crash, :power_loss], () => {
      process = start_command(next_backup_command)
      if process.wait_for_exit(3m) is none { kill_all([process]) }
    })

    Peers.stuck_resumes = []
    expect run_command(recover_command).exit_code == 0 and Peers.is_tidy()
  })
}
