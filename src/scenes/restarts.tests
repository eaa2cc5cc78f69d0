// What `recover` and a restarted `run` do with what an earlier run left.
import server/scenarios {
  Behavior, CommandResult, Peers, becomes_true, move_clock, power_loss, read_file, run_command,
  set_disk_fault, set_peer, set_peer_behavior, start_command, wait, write_file,
}
import /src/fakes { Site }
import /src/main { with_site }
import ./helpers/commands {
  backup_command, kill_run_after, kill_run_while_pausing, next_backup_command, recover_command,
  report_without,
}
import ./helpers/plans { hung_services, set_max_pause }
import ./helpers/records {
  PauseEntry, RecordFile, ResumeEntry, SnapshotEntry, edit_record, hung_resumes,
  leave_services_paused, list_pause_of_web, write_record,
}
import ./helpers/site { all_volumes, stack_events }

with scenarios, Peers = Site {}

// ## Recover

test "recover resumes what the record lists, in reverse order" {
  with_site(() => {
    leave_services_paused()
    expect run_command(recover_command).exit_code == 0
    expect Peers.events == ["resume db", "resume api", "resume web"]
    expect run_command(recover_command) == CommandResult {}
  })
}

test "a recorded group waits for no other group's lease or resumes" {
  set_time_limit(120s)
  with_site(() => {
    leave_services_paused()
    stack = PauseEntry { id: "old", services: ["web", "api", "db"] }
    other = PauseEntry { id: "other", services: hung_services(100) }
    stuck_stack = stack.services.reversed().map(service => ResumeEntry { id: "old", service })
    write_record(
      each(
        RecordFile { pauses: [PauseEntry { ..other, lease_left: 60s }, stack] },
        RecordFile { pauses: [other, stack] },
        RecordFile { stuck: hung_resumes("other", 100) + stuck_stack },
      )
    )

    Peers.slow_calls = [("DELETE services/hung", 1h), ("DELETE leases", 1h)]
    _ = start_command(each(recover_command, backup_command))
    wait(1s)
    expect Peers.events == ["resume db", "resume api", "resume web"]
  })
}

test "a full disk doesn't stop the resumes" {
  with_site(() => {
    leave_services_paused()
    set_disk_fault(:full)
    expect run_command(recover_command).exit_code == 3 and Peers.pauses.is_empty()
  })
}

test "a damaged record is reported, and left as it is" {
  with_site(() => {
    write_file("state/record.json", "damaged")
    result = run_command(recover_command)
    expect result.exit_code == 2 and result.stderr.contains("services may still be paused")
    expect read_file("state/record.json") == "damaged"
  })
}

test "recover doesn't take a mistyped folder for a clean one" {
  with_site(() => { expect run_command("recover --state stale").exit_code == 2 })
}

// ## Running again

test "after a kill or a power cut in a pause, a restart resumes and then backs up" {
  with_site(() => {
    kill_run_while_pausing()
    if each(false, true) { power_loss() }
    expect run_command(backup_command).exit_code == 0 and Peers.is_tidy()
    expect Peers.events[3..6] == ["resume db", "resume api", "resume web"]
    expect stack_events()[6] == "pause web"
  })
}

test "a restart resumes, even if the window has closed or the plan is wrong" {
  with_site(() => {
    kill_run_while_pausing()
    is_late = each(false, true)
    if is_late { move_clock(1h) } else { write_file("plan.json", "wrong") }
    expect run_command(backup_command).exit_code == if is_late { 1 } else { 2 }
    expect Peers.events[3..] == ["resume db", "resume api", "resume web"]
  })
}

test "a wrong plan is reported before the resumes, which may never end" {
  with_site(() => {
    kill_run_while_pausing()
    write_file("plan.json", "wrong")
    expect run_command(backup_command).stderr.starts_with("backup-window: the plan is wrong")
  })
}

test "a restart that's stopped during its resumes doesn't go on to ask for a lease" {
  with_site(() => {
    kill_run_while_pausing()
    Peers.slow_calls = [("DELETE services", 5s)]
    process = start_command(backup_command)
    wait(1s)
    if each(false, true) { move_clock(1h) } else { process.signal(:term) }
    expect process.wait_for_exit(1m) == 1 and Peers.is_tidy()
    expect not process.stderr().contains("lease")
  })
}

test "a restart resumes, even if the disk can't sync" {
  with_site(() => {
    kill_run_while_pausing()
    set_disk_fault(:error)
    expect run_command(backup_command).exit_code == 3 and Peers.pauses.is_empty()
  })
}

test "a restart resumes, even if the plan never arrives" {
  with_site(() => {
    kill_run_while_pausing()
    set_disk_fault(:stalled("plan.json"))
    process = start_command(backup_command)
    is_interrupted = each(false, true)
    wait(1s)
    if is_interrupted { process.signal(:int) }
    expect process.wait_for_exit(if is_interrupted { 1s } else { 10s }) == 2 and Peers.is_tidy()
  })
}

test "a slow plan is waited for, if nothing is paused" {
  with_site(() => {
    set_disk_fault(:stalled("plan.json"))
    process = start_command(backup_command)
    wait(25s)  // This is past --timeout, and short of the simulator's own limit on a read.
    set_disk_fault(:ok)
    expect process.wait_for_exit(1m) == 0
  })
}

test "whatever is wrong with the disk, any command that can read the record resumes promptly" {
  with_site(() => {
    kill_run_while_pausing()
    set_disk_fault(
      each(:full, :error, :error_after(1), :slow(1m), :stalled("plan.json")),
      optional: true,
    )

    _ = start_command(
      each(
        recover_command,
        backup_command,
        next_backup_command,
        "run missing.json --state state --until 2027-03-01T09:20:00Z",
      )
    )
    expect becomes_true(15s, () => Peers.names_in("resume").first_items(3) == ["db", "api", "web"])
  })
}

test "a restart with storage down waits out the lease before it resumes" {
  with_site(() => {
    kill_run_while_pausing()
    set_peer("storage", :down)
    _ = start_command(backup_command)
    wait(119s)
    expect Peers.pauses.size == 3
    wait(3s)
    expect Peers.pauses.is_empty()
  })
}

test "a restart carries on with the running copies, and pauses nothing" {
  with_site(() => {
    kill_run_after(1s)
    Peers.events = []
    expect run_command(backup_command).exit_code == 0 and Peers.is_tidy()
    expect Peers.events.sorted() == ["copy inboxes", "copy uploads"]
  })
}

test "a restart starts afresh on what's missing, if the record names a host outside the plan" {
  with_site(() => {
    kill_run_after(1s)
    edit_record(record => {
      for edit snapshot in record.snapshots {
        if snapshot.host == "west" { snapshot.host = "wets" }
      }
    })

    list_pause_of_web()
    expect run_command(backup_command).stdout == report_without([]) and Peers.is_tidy()
  })
}

test "running again does only what's missing, until the window or the plan changes" {
  with_site(() => {
    Peers.failing_copies = ["tables"]
    expect run_command(backup_command).exit_code == 1

    Peers.failing_copies = []
    Peers.events = []
    expect run_command(backup_command).exit_code == 0 and Peers.names_in("snapshot") == ["tables"]

    Peers.events = []
    expect run_command(backup_command) == CommandResult { stdout: report_without([]) }
    expect Peers.events.is_empty()

    is_new_window = each(false, true)
    if not is_new_window { set_max_pause(121) }
    Peers.failing_copies = ["journal"]
    result = run_command(if is_new_window { next_backup_command } else { backup_command })
    expect result.stdout == report_without(["journal"])
    expect Peers.names_in("snapshot").sorted() == all_volumes
  })
}

test "an earlier backup's copy counts against the limit until it's confirmed stopped" {
  with_site(() => {
    Peers.copy_time = 30m
    kill_run_after(1s)
    old_copy =
      Peers.snapshots.first_where(snapshot => snapshot.volume.name == "archive")?.id else ""
    path = "/volumes/archive/snapshots/{old_copy}"
    set_peer_behavior("storage", Behavior { path, response: :status(500) })

    Peers.copy_time = 12s
    Peers.events = []
    process = start_command(next_backup_command)
    wait(3m)
    expect Peers.names_in("copy").sorted() == ["journal", "tables", "uploads"]

    set_peer_behavior("storage", Behavior {})
    expect process.wait_for_exit(1m) == 0 and Peers.is_tidy()
  })
}

test "the cleanup stops running copies first, however many other snapshots there are" {
  with_site(() => {
    Peers.copy_time = 30m
    kill_run_after(1s)
    idle = SnapshotEntry { volume: "idle", host: "east", id: "old", stage: "unwanted" }
    edit_record(record => record.snapshots = List.filled(40, idle) + record.snapshots)

    Peers.slow_calls = [("DELETE volumes/idle", 1m)]
    _ = start_command(recover_command)
    wait(1s)
    expect Peers.names_in("stop").sorted() == ["archive", "journal", "tables"]
  })
}

test "a second command is refused while one is running" {
  with_site(() => {
    Peers.slow_calls = [("PUT volumes", 2s)]
    first = start_command(backup_command)
    wait(1s)
    expect run_command(each(backup_command, recover_command)) == CommandResult {
      exit_code: 2,
      stderr: "backup-window: another run is using the state folder\n",
    }

    expect Peers.pauses.size == 4 and first.wait_for_exit(2m) == 0
  })
}

test "the largest pause and the latest window can be saved and read back" {
  with_site(() => {
    set_max_pause(Int.max_value())
    kill_run_while_pausing()
    command = "run plan.json --state state --until 9999-12-31T23:59:59.999999Z"
    expect run_command(command).exit_code == 0 and Peers.is_tidy()
    expect run_command(command) == CommandResult { stdout: report_without([]) }
  })
}
