// The window's end, and signals.
import time
import unix
import server/scenarios {
  Peers, checkpoint, move_clock, run_command, set_disk_fault, set_peer, start_command, wait,
}
import /src/fakes { Site }
import /src/main { with_site }
import ./helpers/commands { backup_command, recover_command, report_without, run_with_window }
import ./helpers/site { by_group, resume_order, stack_events }

with scenarios, Peers = Site {}

test "when the window closes, unfinished backups are abandoned" {
  with_site(() => {
    Peers.copy_time = 15m
    process = start_command(backup_command)
    expect process.wait_for_exit(1199s) is none
    expect process.wait_for_exit(2s) == 1 and Peers.is_tidy()
    expect Peers.names_in("stop").sorted() == ["inboxes", "uploads"]
    expect process.stdout() == report_without(["uploads", "inboxes"])
  })
}

test "a copy counts if storage said that it was done, though the window closes before that's saved" {
  with_site(() => {
    // Archive's end begins a save at about 5 s, and storage says that tables is done at about 6 s.
    Peers.copy_time = 1h
    Peers.copy_times = Map.of_pairs([("archive", 0s), ("tables", 0s)])
    Peers.slow_calls = [("PUT copies/archive/", 5s), ("PUT copies/tables/", 6s)]
    command = run_with_window(6500ms)
    process = start_command(command)

    // A `:slow` disk would block the whole simulated program, so this save hangs for 2 s instead.
    wait(5s)
    set_disk_fault(:stalled("state"))
    wait(2s)
    set_disk_fault(:ok)

    report = report_without(["journal", "uploads", "inboxes"])
    expect process.wait_for_exit(1m) == 1 and process.stdout() == report and Peers.is_tidy()
    expect run_command(command).stdout == report
  })
}

test "a window that has already closed starts nothing, and blames nothing else" {
  with_site(() => {
    move_clock(1h)
    since = checkpoint()
    result = run_command(backup_command)
    expect result.exit_code == 1 and since.outgoing_calls("PUT").is_empty()
    expect result.stderr == "the window has closed\n"
  })
}

test "a window that closes during a pause resumes what was asked to pause" {
  with_site(() => {
    move_clock(1195s)
    Peers.slow_calls = [("PUT services/api", 1m)]
    process = start_command(backup_command)
    expect process.wait_for_exit(6s) == 1
    expect Peers.is_tidy()
      and stack_events() == ["pause web", "pause api", "resume api", "resume web"]
  })
}

test "nothing is started after a save that outlasts the window" {
  with_site(() => {
    // The window closes during one of the run's saves, or between two.
    move_clock(20m - 500ms - 1s * each(0..16))
    set_disk_fault(:slow(1s))
    Peers.copy_time = 1s
    Peers.window_closes = time.parse("2027-03-01T09:20:00Z")
    _ = run_command("{backup_command} --poll 1s")
    expect Peers.is_tidy()
  })
}

test "the window follows the date, if that jumps" {
  with_site(() => {
    Peers.copy_time = 15m
    process = start_command(backup_command)
    wait(1s)
    move_clock(1h)
    expect process.wait_for_exit(11s) == 1 and Peers.is_tidy()
  })
}

test "signals don't stop the resumes, however many there are" {
  with_site(() => {
    signal = each(unix.SignalKind.int, :term, :hup, :quit)
    Peers.slow_calls = [("PUT services/db", 1m), ("DELETE services", 2s)]
    process = start_command(backup_command)
    for _ in 0..3 {
      wait(1s)
      process.signal(signal)
    }

    expect process.wait_for_exit(10s) == 1 and Peers.is_tidy()
    expect by_group("resume") == resume_order
      and Peers.names_in("snapshot").sorted() == ["archive", "inboxes"]
  })
}

test "a signal stops the copies, or else the run says that it couldn't" {
  with_site(() => {
    Peers.copy_time = 15m
    process = start_command(backup_command)
    wait(1s)
    set_peer("storage", :down)
    process.signal(:int)
    expect process.wait_for_exit(1m) == 3
    expect process.stderr().contains("a copy of tables may still be running")

    set_peer("storage", :ok)
    expect run_command(recover_command).exit_code == 0 and Peers.is_tidy()
    expect Peers.names_in("stop").sorted() == ["archive", "journal", "tables"]
  })
}
