// Whole runs under simulated faults. The fakes check the snapshots, the order and the copy limits
// at each call.
import tasks
import server/scenarios { CommandResult, Peers, run_command, set_peer, start_command, wait }
import /src/fakes { Site }
import /src/main { with_site }
import ./helpers/commands {
  backup_command, kill_run_while_pausing, next_backup_command, recover_command,
}
import ./helpers/site { all_volumes }

with scenarios, Peers = Site {}

// A run that wasn't killed has resumed everything, and its report is true.
fn check_ended_run(result: CommandResult) {
  if result.stdout.is_empty() { return }
  expect Peers.pauses.is_empty()
  for volume in all_volumes {
    if result.stdout.contains("{volume}: backed up") { expect Peers.copied.has(volume) }
  }
}

// With the faults over, one more run finishes the backup, and no late request undoes that.
fn check_next_run(command: Str) {
  expect run_command(command).exit_code == 0
  wait(1m)
  expect Peers.is_tidy() and Peers.copied.size == 5
}

// The same for a later window, in which the earlier snapshots and copies don't count.
fn check_new_backup() {
  Peers.copied = Set()
  Peers.events = []
  check_next_run("run plan.json --state state --until 2027-04-01T00:00:00Z")
  expect Set.of(Peers.names_in("snapshot")).size == 5
}

test "whatever fails, a restart leaves nothing paused and finishes the backup" {
  set_time_limit(120s)
  with_site(() => {
    check_ended_run(simulate(() => run_command(backup_command)))
    check_new_backup()
  })
}

test "wherever a run crashes, the same backup is finished, with the resumes in order" {
  set_time_limit(120s)
  with_site(() => {
    check_ended_run(simulate(only: [:crash, :power_loss], () => run_command(backup_command)))
    check_next_run(backup_command)
  })
}

test "whatever fails in a recovery, the next one resumes everything" {
  set_time_limit(120s)
  with_site(() => {
    kill_run_while_pausing()
    _ = simulate(() => run_command(recover_command))
    expect run_command(recover_command).exit_code == 0 and Peers.is_tidy()
  })
}

test "two runs that start together make one backup" {
  set_time_limit(120s)
  with_site(() => {
    results = simulate(only: [], () => tasks.map_index(2, _ => run_command(backup_command)))
    expect results.any(result => result.exit_code == 0) and Peers.is_tidy()
    expect Peers.names_in("snapshot").sorted() == all_volumes
  })
}

data Interruption { after_seconds: u8, is_kill: Bool, is_new_window: Bool }

type Interruptions = List<Interruption> where it.size <= 4

test "runs on flaky services may be stopped again and again" (interruptions: Interruptions) {
  set_time_limit(120s)
  with_site(() => {
    Peers.copy_time = 40s
    for peer in ["control", "storage"] { set_peer(peer, :flaky(30), optional: true) }
    var copied_by_window = Map<Bool, Set<Text>>()
    for stop in interruptions {
      // A report has to be true of its own window's copies.
      Peers.copied = copied_by_window.get(stop.is_new_window) else Set()
      process = start_command(if stop.is_new_window { next_backup_command } else { backup_command })
      wait(1s * stop.after_seconds)
      process.signal(if stop.is_kill { :kill } else { :term })
      expect process.wait_for_exit(30m) is not none
      check_ended_run(CommandResult { stdout: process.stdout() })
      copied_by_window[stop.is_new_window] = Peers.copied
    }

    for peer in ["control", "storage"] { set_peer(peer, :ok) }
    check_new_backup()
  })
}
