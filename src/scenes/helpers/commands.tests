// The commands that scenes run, the ways in which they are killed, and what they print.
import server/scenarios {
  CommandResult, HostProcess, Peers, checkpoint, peer_address, start_command, wait,
}
import /src/fakes { Site }

with scenarios, Peers = Site {}

// ## Command lines

// Each test begins at 09:00, so this window is 20 minutes long.
pub const backup_command: Str = "run plan.json --state state --until 2027-03-01T09:20:00Z"

// A later window, which begins a new backup.
pub const next_backup_command: Str = "run plan.json --state state --until 2027-03-01T09:40:00Z"

pub const recover_command: Str = "recover --state state"

pub fn run_with_window(length: Duration) -> Text {
  "run plan.json --state state --until {Moment.from_ms(checkpoint().at) + length}"
}

// Adds --keep-running for each of the services.
pub fn keeping(command: Str, services: [Str]) -> Text {
  command + services.map(name => " --keep-running {name}").join("")
}

// The setting that gives this web service the address of a peer such as "other-control".
pub fn url_setting(site: Str, service: Str) -> Text {
  "{service.upper_ascii()}_URL={peer_address("{site}-{service}")}"
}

// ## Kills

pub fn kill_all(processes: [HostProcess]) {
  for process in processes {
    process.signal(:kill)
    expect process.wait_for_exit(1s) is not none
  }
}

pub fn kill_run_after(time: Duration, options: Str = "") {
  process = start_command("{backup_command} {options}")
  wait(time)
  kill_all([process])
}

// Kills a run that has paused web, api and db, and taken no snapshot.
pub fn kill_run_while_pausing() {
  Peers.slow_calls = [("PUT services/db", 1m)]
  kill_run_after(1s, "--at-once 1")
  Peers.slow_calls = []
  expect Peers.pauses.size == 3
}

// Kills a run that has paused all four services and taken all five snapshots.
pub fn kill_run_while_all_are_paused() {
  Peers.slow_calls = [("PUT volumes", 1m)]
  kill_run_after(1s)
  Peers.slow_calls = []
  expect Peers.pauses.size == 4 and Peers.snapshots.size == 5
}

// Leaves things as a run would that was killed after it had freed the folder.
pub fn leave_stuck(services: [Text]) {
  Peers.stuck_resumes = services
  kill_run_after(1m + 130s * services.size)
  Peers.events = []
  Peers.copied = Set()
}

// ## Output

// The report of a run that backed up all but these volumes.
pub fn report_without(missing: [Str], left_out: [Str] = []) -> Text {
  volumes: [Str] = ["tables", "journal", "uploads", "inboxes", "archive"]
  volumes
    .map(name => {
      if left_out.has(name) { return "{name}: left out\n" }
      if missing.has(name) { "{name}: NOT backed up\n" } else { "{name}: backed up\n" }
    })
    .join("")
}

pub fn is_refusal(result: CommandResult, words: Str) -> Bool {
  result.exit_code == 2 and result.stdout.is_empty() and result.stderr.contains(words)
}
