// The command line, and the exit codes.
must only panic explicitly

import cli
import client
import cores
import io
import sockets
import system
import tasks
import unix
import ./control { Control }
import ./copying
import ./errands { Desk }
import ./freezing
import ./groups
import ./ledger { Book, Ledger }
import ./log_queue { LogQueue, Unwritten }
import ./plan { Name, Plan }
import ./progress { Milestones, Progress }
import ./record { Record, Store, Writer, new_writer }
import ./rota { AtOnce }
import ./runner { Runner }
import ./storage { Storage }
import ./throttle { DatedStreak, LongestStreak }

// Pauses services, snapshots their volumes, resumes them, and copies the snapshots.
data Options { command: Command }

type Command =
  | check(plan: cli.File)                  // check a plan, and print the order of its pauses
  | groups(plan: cli.File, GroupsOptions)  // print what will go down together in a fresh backup
  | run(plan: cli.File, RunOptions)        // make a backup
  | recover(RecoverOptions)                // undo whatever a run left behind, and start nothing

data GroupsOptions {
  keep_running: List<Text>,  // don't pause this service, and leave out the volumes that need it
}

data RunOptions {
  until: Moment,             // when the window closes, such as 2027-03-02T05:00:00Z
  state: cli.File,           // the folder for the recovery record
  timeout: Interval = 10s,   // how long to wait for each call
  poll: Interval = 5s,       // how often to ask about running copies
  at_once: AtOnce = 4,       // how many groups may be down at once
  keep_running: List<Text>,  // don't pause this service, and leave out the volumes that need it
  moved: Bool,               // the same web services have new addresses
}

data RecoverOptions {
  state: cli.File,          // the folder for the recovery record
  timeout: Interval = 10s,  // how long to wait for each call
  moved: Bool,              // the same web services have new addresses
}

type Interval = Duration where it > 0s, "must be more than 0s"

Options is cli.Cli { command as "COMMAND" }
GroupsOptions is cli.Cli { keep_running as "--keep-running NAME" }

RunOptions is cli.Cli {
  until as "--until TIME",
  state as "--state DIR",
  at_once as "--at-once N",
  keep_running as "--keep-running NAME"
}

RecoverOptions is cli.Cli { state as "--state DIR" }

// The command can't do what it was asked to, and has started no backup.
data CannotStart { message: Text }

// How a command ended. `report` has the lines for standard output.
data Outcome { exit_code: u8, report: List<Text> = [] }

// The claims on these functions can't be bypassed by calling what they guard from somewhere else.
claim never uses Control.pause except [freezing.freeze]

claim never uses Control.resume except [
  Runner.resume_and_hand_over,
  Runner.retry_beside_work,
  Runner.retry_stuck_during,
  Runner.finish,
]

claim never uses Storage.snapshot except [freezing.freeze]
claim never uses Storage.run_copy except [errands.run]
claim never uses Desk.report except [errands.run]
claim never uses errands.run except [errands.run_all]
claim never uses errands.run_all except [copying.copy_all]
claim never uses Desk.add except [errands.send]
claim never uses errands.send except [copying.send_errands]
claim never uses Desk.collect except [copying.apply_reports]
claim never uses freezing.freeze except [Runner.back_up]
claim never uses Store.save except [Runner.back_up, Runner.recover]
claim never uses Store.save_group except [freezing.freeze]
claim never uses Ledger.set_record except [Store.save]
claim never uses Ledger.enter except [Store.save_group]
claim never uses Ledger.take_unsaved except [Store.write]
claim never uses Ledger.hand_over except [Runner.resume_and_hand_over]
claim never uses Ledger.collect except [copying.collect]
claim never uses Ledger.end_groups except [Runner.take_over, Runner.back_up_groups]

claim never uses files except [files.read, Store.create, Store.open, Store.sync_folder, Store.write]

// For when a command stops before it can look at the record.
const nothing_resumed: Str =
  "nothing was resumed, and an earlier run's services may still be paused"

const exit_incomplete: u8 = 1
const exit_cannot_start: u8 = 2
const exit_needs_recovery: u8 = 3

fn read_plan(file: cli.File, time_limit: Duration = forever) -> Plan {
  path = file.path()
  source = tasks.limit_waits(
    time_limit,
    () => cores.without_blocking(() => io.read(path)),
  ) catch e {
    fail CannotStart {
      message: match e {
        io.Error(error) => "can't read the plan: {error}"
        cores.Interrupted(_) => "gave up waiting for the plan"
      },
    }
  }

  plan.parse(source) catch e {
    fail CannotStart { message: "the plan is wrong: {e.message}" }
  }
}

// The services that --keep-running names.
fn find_kept(plan: Plan, names: [Text]) -> Set<Name> {
  claim succeeds == every name in names {
    any service in plan.pause_order { service.name == name }
  }

  claim if succeeds {
    every name in names {
      any found in result { found == name }
    }
  }

  var kept = Set<Name>()
  for name in names {
    service = plan.pause_order.first_where(listed => listed.name == name) else fail CannotStart {
      message: "can't keep {name} running, since it isn't one of the plan's services",
    }

    kept.add(service.name)
  }

  kept
}

fn complain(message: Str) { Log.line("backup-window: {system.unquoted_line(message)}") }

// The resumes only need control. So if storage can't be used, this says so and returns none for it.
fn open(state: Path, timeout: Duration, have_moved: Bool) -> (Runner, Storage?, Record) {
  // Without --moved, what the record lists is only taken to the URLs that it was recorded with.
  claim if succeeds and not have_moved {
    every Store.load(_) returned saved {
      if (any pause in saved.pauses { pause.services.size > 0 })
          or saved.stuck.size > 0
          or saved.snapshots.size > 0 {
        (if saved.control_url is some(url) { result.0.control.url == url })
          and (if saved.storage_url is some(url) and result.1 is some(used) { used.url == url })
      }
    }
  }

  // The record that will be saved has the URLs in use.
  claim if succeeds {
    result.2.control_url == result.0.control.url
      and if result.1 is some(used) { result.2.storage_url == used.url }
  }

  var given_control: Control? = Control.from_env(timeout) catch e {
    complain("{e}")
    none
  }

  var storage: Storage? = Storage.from_env(timeout) catch e {
    complain("{e}")
    none
  }

  (store, saved) = open_record(state)
  var record = saved

  // Any site confirms any resume or deletion, so another's answers mustn't be heard.
  if not have_moved and not record.is_tidy() {
    if not accepts("CONTROL_URL", record.control_url, given_control?.url) { given_control = none }
    if not accepts("STORAGE_URL", record.storage_url, storage?.url) { storage = none }
  }

  warning: Str = if record.owes_resumes() { ", and services may still be paused" } else { "" }
  control = given_control else fail CannotStart { message: "control can't be used{warning}" }
  if storage is none {
    complain("storage can't be used, so nothing will be started{warning}")
  }

  record.take_urls(control.url, storage?.url, have_moved)
  (Runner { control, store }, storage, record)
}

// Returns false, and says why, if the setting's URL isn't the record's.
fn accepts(setting: Str, recorded: Text?, given: Text?) -> Bool {
  (some(ours), some(other)) = (recorded, given) else return true
  if ours == other { return true }
  complain("{setting} is {other}, but the record is for {ours} (pass --moved if that has moved)")
  false
}

fn open_record(state: Path) -> (Store, Record) {
  store = Store.open(state) catch e {
    if e.reason is :busy {
      fail CannotStart { message: "another run is using the state folder" }
    }

    fail CannotStart { message: "can't open the state folder, so {nothing_resumed}: {e}" }
  }

  record = store.load() catch e {
    fail CannotStart { message: "can't read the record, so services may still be paused: {e}" }
  }

  (store, record)
}

fn check(file: cli.File) -> Outcome {
  Outcome { exit_code: 0, report: read_plan(file).pause_order.map(service => Text(service.name)) }
}

fn list_groups(file: cli.File, options: GroupsOptions) -> Outcome {
  plan = read_plan(file)
  left_out = groups.volumes_needing(plan, find_kept(plan, options.keep_running))
  formed =
    groups.form(plan.pause_order, plan.volumes.filter(volume => not left_out.has(volume.name)))
  paused = Set.of(formed.flat_map(group => group.services.map(service => service.name)))
  others = plan.pause_order.map(service => service.name).filter(name => not paused.has(name))
  var report = formed.map(group => group.describe())
  if not left_out.is_empty() { report.push("(left out): {left_out.keys().join(" ")}") }
  if not others.is_empty() { report.push("(never paused): {others.join(" ")}") }
  Outcome { exit_code: 0, report }
}

fn run(file: cli.File, options: RunOptions) -> Outcome {
  // A service that's named by --keep-running gets no pause.
  claim before Control.pause(_, service, _) {
    every name in options.keep_running { name != service }
  }

  Store.create(options.state.path()) catch e {
    fail CannotStart { message: "can't make the state folder, so {nothing_resumed}: {e}" }
  }

  (runner, storage, saved) = open(options.state.path(), options.timeout, options.moved)
  var record = saved
  until_interrupted(runner, given => match storage {
    some(usable) => back_up(given, usable, file, options, edit record)
    none => undo(given, none, edit record)
  })
}

fn back_up(
  take runner: Runner,
  storage: Storage,
  file: cli.File,
  options: RunOptions,
  edit record: Record,
) -> Outcome {
  // A wrong plan or name, or a plan that never arrives, mustn't keep an earlier run's services
  // paused.
  time_limit = if record.owes_resumes() { options.timeout } else { forever }
  (plan, kept) = {
    given = read_plan(file, time_limit)
    (given, find_kept(given, options.keep_running))
  } catch e {
    complain(e.message)  // This comes first, since a stuck resume may never end.
    _ = undo(runner, storage, edit record)
    return Outcome { exit_code: exit_cannot_start }
  }

  left_out = groups.volumes_needing(plan, kept)
  for name in kept { Log.line("keeping {name} running") }
  is_tidy =
    runner.back_up(storage, plan, kept, options.until, options.poll, options.at_once, edit record)
  names = plan.volumes.map(volume => volume.name)
  report = names.map(name => "{name}: {status(record.backed_up.has(name), left_out.has(name))}")

  if not is_tidy { return Outcome { exit_code: exit_needs_recovery, report } }
  is_complete = names.all(name => record.backed_up.has(name) or left_out.has(name))
  Outcome { exit_code: if is_complete { 0 } else { exit_incomplete }, report }
}

table status(is_backed_up: Bool, is_left_out: Bool) -> Str {
  true  | _     => "backed up"
  false | true  => "left out"
  false | false => "NOT backed up"
}

fn recover(options: RecoverOptions) -> Outcome {
  (runner, storage, saved) = open(options.state.path(), options.timeout, options.moved)
  var record = saved
  until_interrupted(runner, given => undo(given, storage, edit record))
}

fn undo(take runner: Runner, storage: Storage?, edit record: Record) -> Outcome {
  is_tidy = runner.recover(storage, edit record)
  if storage is none { return Outcome { exit_code: exit_cannot_start } }
  Outcome { exit_code: if is_tidy { 0 } else { exit_needs_recovery } }
}

// Every signal that would end or suspend the program, and can be caught.
const caught_signals: List<unix.SignalKind> =
  unix.SignalKind.all.filter(kind => kind.can_be_received and kind is not :chld | :cont | :winch)

// Cancels `work` at the first signal that would end the program. Later ones are ignored, so that a
// second Ctrl-C can't leave services paused. So is Ctrl-Z, which isn't meant to give the backup up.
fn until_interrupted<R: Owned, E>(take runner: Runner, work: fn(take Runner) -> R fails E) -> R {
  var unused: Runner? = runner
  sockets.receive_signals(
    caught_signals,
    signals => tasks.cancel_when(
      () => work(unused.take() else panic("the work is only run once")),
      () => {
        while signals.next() is some(signal) {
          if signal is not :tstp { return Log.line("interrupted, so cleaning up") }
          Log.line("not suspending, since that could keep services paused")
        }
      },
    ),
  )
}

fn carry_out(command: Command) -> Outcome {
  // A print blocks while nobody is reading, so the report is left to the caller.
  claim never uses Stdout
  claim never uses Stderr

  // The callers log their own failures, with the name of the service or the volume.
  with Http = client.new_pool(quiet: true),
      Ledger = Book(),
      Writer = new_writer(),
      Progress = Milestones(),
      LongestStreak = DatedStreak() {
    match command {
      :check(file) => check(file)
      :groups(file, options) => list_groups(file, options)
      :run(file, options) => run(file, options)
      :recover(options) => recover(options)
    } catch e {
      complain(e.message)
      Outcome { exit_code: exit_cannot_start }
    }
  }
}

// Whether a command line that was refused was meant to be `run`'s or `recover`'s. The error doesn't
// name the command if an option comes before it.
fn would_have_resumed(error: cli.Error) -> Bool {
  if error.reason is :help | :unknown_command { return false }
  words = Env.args().map(word => "{word}")
  words.first_where(word => word is "check" | "groups" | "run" | "recover")
    is some("run" | "recover")
}

fn main() -> u8 {
  options = cli.read<Options>("backup-window") catch e {
    exit_code = cli.report(e)
    if would_have_resumed(e) { complain(nothing_resumed) }
    return exit_code
  }

  outcome = with Log, Unwritten = LogQueue.new() {
    log_queue.write_during(() => carry_out(options.command))
  }

  for line in outcome.report { Console.print(line) }
  outcome.exit_code
}
