// Puts the steps of a night in order, and keeps the record in step with them.
// 1. `continue_earlier_run` resumes whatever the record lists, and copies the snapshots that it
//    has.
// 2. `back_up_groups` gives each group of missing volumes a turn to be paused, snapshotted and
//    resumed. A group's snapshots are copied while later groups take their turns.
// 3. `finish` waits for resumes that may only be slow, and frees the state folder.
//
// The window's end or a signal cancels steps 1 and 2, apart from their resumes and cleanups. In
// `recover`, `undo_earlier_run` takes the place of both.
import clock
import io
import system
import tasks
import ./beside { Work, WorkState }
import ./control { Control }
import ./copying
import ./errands
import ./freezing
import ./groups { Group }
import ./ledger { Entry, Ledger }
import ./plan { Name, Plan, Volume }
import ./progress
import ./record { Backup, Pause, Record, Resume, Snapshot, Store, lists_resume }
import ./resuming
import ./rota { AtOnce, Rota, Tally }
import ./storage { Storage }

// It has the state folder. Its public methods use it up, and return whether they left nothing for a
// later command to clean up. The others fail only if the record can't be saved.
pub data Runner { control: Control, store: Store }

// ## The commands

// Goes through all three steps. The `kept` services stay running, so no snapshot is taken of a
// volume that needs one.
pub fn Runner.back_up(
  take self,
  storage: Storage,
  plan: Plan,
  kept: Set<Name>,
  until: Moment,
  poll: Duration,
  at_once: AtOnce,
  edit record: Record,
) -> Bool {
  // It doesn't end until each pause that may have worked has a confirmed resume.
  claim not any Control.pause(_, service, id) returned _ {
    not Control.resume(_, service, id) returned _
  }

  claim not any Control.pause(_, service, id) failed e {
    e.may_have_worked and not Control.resume(_, service, id) returned _
  }

  // The same goes for an earlier run's pauses.
  claim are_all_resumed(old record)

  // No save strikes a service off before its resume is confirmed, so a restart still owes it one.
  claim before Store.save(_, saved) { keeps_earlier_pauses(saved, old record) }
  claim before Ledger.end_groups(given) { keeps_earlier_pauses(given, old record) }
  claim before Runner.finish(_, given) { keeps_new_pauses(given.stuck) }

  // Nor does one drop a copy that an earlier run left running, even for another backup.
  claim before Store.save(_, saved) { copying.keeps_slots(saved.snapshots, old record.snapshots) }

  // A kept service gets no pause, and nothing that it writes is snapshotted while it runs.
  claim before Control.pause(_, service, _) {
    every name in kept { name != service }
  }

  claim before Storage.snapshot(_, volume, _) {
    every writer in volume.writers { not kept.has(writer) }
  }

  // A volume counts as backed up only if storage said that its copy was done, or if the record
  // already had it for this window and plan.
  spec is_continued = old record.backup == Backup { until_ms: until.ms(), plan_digest: plan.digest }
  claim every volume in record.backed_up {
    copying.was_copied(volume) or (is_continued and (old record.backed_up).has(volume))
  }

  // That copy is never of another backup's snapshot, or of one that no group has handed over.
  claim before errands.send(snapshot) {
    snapshot.stage is not :copying
      or copying.was_collected(snapshot.volume, snapshot.id)
      or (is_continued and copying.is_wanted(old record.snapshots, snapshot.volume, snapshot.id))
  }

  // And no group hands one over to be copied unless storage has confirmed it.
  claim before Ledger.hand_over(_, _, snapshots) {
    every snapshot in snapshots {
      snapshot.stage is :unwanted or freezing.was_taken(snapshot.volume, snapshot.id)
    }
  }

  record.begin(Backup { until_ms: until.ms(), plan_digest: plan.digest })
  if record.snapshots.any(snapshot => is_stray(snapshot, plan)) {
    Log.line("giving up the record's snapshots, since one's host isn't in the plan")
    record.give_up_snapshots()
  }

  is_saved = @keep_to_window(storage, plan, kept, until, poll, at_once, edit record)
  @finish(edit record) and is_saved
}

// Whether it's to be copied, but has no limit to go by. Only a damaged record has one like that.
fn is_stray(snapshot: Snapshot, plan: Plan) -> Bool {
  snapshot.stage is :waiting | :copying and not plan.copy_limits.has(snapshot.host)
}

// Runs steps 1 and 2, and cancels them when the window closes. Returns false if the record
// couldn't be saved.
fn Runner.keep_to_window(
  self,
  storage: Storage,
  plan: Plan,
  kept: Set<Name>,
  until: Moment,
  poll: Duration,
  at_once: AtOnce,
  edit record: Record,
) -> Bool {
  claim record.pauses.is_empty()
  claim keeps_earlier_pauses(record, old record)
  claim before Store.save(_, saved) { keeps_earlier_pauses(saved, old record) }
  claim copying.keeps_slots(record.snapshots, old record.snapshots)
  claim before Store.save(_, saved) { copying.keeps_slots(saved.snapshots, old record.snapshots) }

  saves_succeed(
    () => tasks.cancel_when(
      () => with Rota = Tally(at_once) { @complete_backup(storage, plan, kept, poll, edit record) },
      () => {
        if clock.sleep_until(until, check_every: 10s) is :woke { Log.line("the window has closed") }
      },
    )
  )
}

// First sees through what an earlier run began, and then backs up the volumes that are still
// missing.
fn Runner.complete_backup(
  self,
  storage: Storage,
  plan: Plan,
  kept: Set<Name>,
  poll: Duration,
  edit record: Record,
) {
  claim record.pauses.is_empty()
  claim keeps_earlier_pauses(record, old record)
  claim before Store.save(_, saved) { keeps_earlier_pauses(saved, old record) }

  // This run's pauses are all made by `back_up_groups`, and only one save here comes after that.
  claim never uses freezing.freeze except [Runner.back_up_groups]
  claim keeps_new_pauses(record.stuck)
  claim if succeeds {
    last Store.save(_, saved) returned _ and identical(saved, record)
  }

  // A save that fails may still reach the disk.
  claim if Runner.back_up_groups returned _ {
    not any Store.save(_, saved) failed _ { not identical(saved, record) }
  }

  claim copying.keeps_slots(record.snapshots, old record.snapshots)
  claim before Store.save(_, saved) { copying.keeps_slots(saved.snapshots, old record.snapshots) }
  claim copying.adds_only_copied(record.backed_up, old record.backed_up)

  claim before Control.pause(_, _, _) { Store.sync_folder returned _ }
  claim before Control.pause(_, service, _) {
    every name in kept { name != service }
  }

  @continue_earlier_run(storage, plan, poll, edit record)
  missing = plan.volumes.filter(volume => not record.backed_up.has(volume.name))
  if missing.is_empty() or tasks.is_canceled() { return }

  @store.sync_folder()
  @retry_stuck_during(
    edit record,
    current => @back_up_groups(storage, plan, kept, missing, poll, edit current),
  )

  // Each step keeps the slots that it was given, so together they keep the earlier run's.
  prove copying.keeps_slots(record.snapshots, old record.snapshots)
  @store.save(record)
}

// Undoes whatever the record lists. Without storage, it only resumes, and keeps the snapshots.
pub fn Runner.recover(take self, storage: Storage?, edit record: Record) -> Bool {
  claim are_all_resumed(old record)

  claim before Store.save(_, saved) { keeps_earlier_pauses(saved, old record) }
  claim before Ledger.end_groups(given) { keeps_earlier_pauses(given, old record) }
  claim before Store.save(_, saved) { copying.keeps_slots(saved.snapshots, old record.snapshots) }

  is_saved = saves_succeed(() => @undo_earlier_run(storage, edit record))
  @finish(edit record) and is_saved
}

// Runs `work`, which stops at a save that fails. Such a failure is logged, and the command goes on
// to its end, since resumes may still be owed.
fn saves_succeed(work: fn() fails io.Error) -> Bool {
  work() catch e {
    Log.line("can't save the record: {e}")
    return false
  }

  true
}

// ## 1. What an earlier run left

// Resumes what an earlier run left paused, and copies the snapshots that it took for this backup.
fn Runner.continue_earlier_run(
  self,
  storage: Storage,
  plan: Plan,
  poll: Duration,
  edit record: Record,
) {
  claim record.pauses.is_empty()
  claim keeps_earlier_pauses(record, old record)
  claim before Store.save(_, saved) { keeps_earlier_pauses(saved, old record) }
  claim if succeeds { Store.save never failed }
  claim if succeeds {
    last Store.save(_, saved) returned _ and identical(saved, record)
  }

  claim copying.keeps_slots(record.snapshots, old record.snapshots)
  claim before Store.save(_, saved) { copying.keeps_slots(saved.snapshots, old record.snapshots) }
  claim copying.adds_only_copied(record.backed_up, old record.backed_up)
  claim copying.is_given_up(record.snapshots)
  claim before errands.send(snapshot) { copying.may_be_sent(snapshot, old record.snapshots) }

  @take_over(storage, edit record, current => @copy_and_clean_up(storage, plan, poll, edit current))
}

// Resumes what an earlier run left paused, and deletes its snapshots.
fn Runner.undo_earlier_run(self, storage: Storage?, edit record: Record) {
  claim record.pauses.is_empty()
  claim keeps_earlier_pauses(record, old record)
  claim copying.keeps_slots(record.snapshots, old record.snapshots)

  @take_over(storage, edit record, current => clean_up(storage, edit current))
}

// Runs `work` on the record's snapshots, while it makes every resume that the record is owed, and
// then saves the record. The resumes wait for no save, so a failing disk can't hold them up.
fn Runner.take_over(
  self,
  storage: Storage?,
  edit record: Record,
  work: fn(edit Record) fails io.Error,
) {
  @retry_stuck_during(edit record, current => {
    pauses = copy current.pauses
    Ledger.begin_groups(pauses.size)
    with Work = WorkState() {
      beside.run(
        edit current,
        work,
        resumes: () => @resume_earlier_groups(storage, pauses),
        afterward: end_groups,
      )
    }
  })

  @store.save(record)
}

// Resumes the groups side by side, and returns the resumes that are still stuck when the work ends.
fn Runner.resume_earlier_groups(self, storage: Storage?, pauses: [Pause]) -> List<Resume> {
  claim every pause in pauses {
    every service in pause.services { is_stuck_or_resumed(result, service, pause.id) }
  }

  tasks
    .map(pauses, pause => @retry_beside_work(@resume_and_hand_over(storage, Entry { pause })))
    .flat_map(stuck => stuck)
}

// ## 2. This run's groups

// Each group has a task, while this one makes the copies. A save that fails in any of them cancels
// them all.
fn Runner.back_up_groups(
  self,
  storage: Storage,
  plan: Plan,
  kept: Set<Name>,
  missing: [Volume],
  poll: Duration,
  edit record: Record,
) {
  proved require record.pauses.is_empty()

  claim keeps_new_pauses(record.stuck)
  claim before Ledger.end_groups(given) { keeps_new_pauses(given.stuck) }
  claim if succeeds { Store.save never failed }

  claim record.pauses.is_empty()
  claim keeps_earlier_pauses(record, old record)
  claim before Store.save(_, saved) { keeps_earlier_pauses(saved, old record) }

  claim copying.keeps_slots(record.snapshots, old record.snapshots)
  claim before Store.save(_, saved) { copying.keeps_slots(saved.snapshots, old record.snapshots) }
  claim not any Store.save(_, earlier) returned _ {
    not copying.keeps_slots(record.snapshots, earlier.snapshots)
  }

  claim copying.adds_only_copied(record.backed_up, old record.backed_up)
  claim before errands.send(snapshot) { copying.may_be_sent(snapshot, old record.snapshots) }

  // A service whose earlier resume is stuck gets no pause, so those resumes never concern a
  // snapshot's writer.
  claim before Control.pause(_, service, _) {
    every resume in old record.stuck { resume.service != service }
  }

  // Nor does one that's kept running, or that wasn't found to be needed by a missing volume.
  claim before Control.pause(_, service, _) {
    every name in kept { name != service }
  }

  claim before Control.pause(_, service, _) { freezing.was_found_needed(service, missing) }

  // Nothing that a kept service writes is snapshotted.
  claim before Storage.snapshot(_, volume, _) {
    every writer in volume.writers { not kept.has(writer) }
  }

  formed = form_groups(plan, kept, missing, record.stuck)
  Ledger.begin_groups(formed.size)
  with Work = WorkState() {
    tasks.cancel_when(
      () => beside.run(
        edit record,
        work: current => @copy_and_clean_up(storage, plan, poll, edit current),
        resumes: () => @run_groups(storage, plan, formed),
        afterward: end_groups,
      ),
      () => ledger.wait_for_failure(),
    )
  }

  if Ledger.failure() is some(e) { fail e }
}

// Leaves out the volumes that need a service that's kept running or stuck.
fn form_groups(plan: Plan, kept: Set<Name>, volumes: [Volume], stuck: [Resume]) -> List<Group> {
  claim every group in result {
    every service in group.services {
      not kept.has(service.name) and every resume in stuck { resume.service != service.name }
    }
  }

  claim every group in result {
    every volume in group.volumes {
      volumes.has(volume) and every writer in volume.writers { not kept.has(writer) }
    }
  }

  lost = kept.union(Set.of(stuck.map(resume => resume.service)))
  possible = Group { volumes, services: plan.pause_order }.without(lost)
  groups.form(possible.services, possible.volumes)
}

// Gives each group a task, and returns the resumes that are still stuck when the work ends.
fn Runner.run_groups(self, storage: Storage, plan: Plan, formed: [Group]) -> List<Resume> {
  claim keeps_new_pauses(result)

  tasks
    .map_index(formed.size, at => @take_turn(storage, plan, formed[at], at))
    .flat_map(stuck => stuck)
}

// Waits for the group's turn, and then pauses, snapshots and resumes it. The turn ends once each
// resume is confirmed or has had its two minutes. Returns those that are still stuck when the work
// ends.
fn Runner.take_turn(self, storage: Storage, plan: Plan, group: Group, at: Int) -> List<Resume> {
  claim keeps_new_pauses(result)

  // No pause follows a resume, so each resume that's counted here came after its pause.
  claim before Control.pause(_, _, _) { Runner.resume_and_hand_over never called }

  // What takes the saved entry's place lists each pause that may have worked, and only has a
  // snapshot copied if storage has confirmed it.
  claim before Runner.resume_and_hand_over(_, _, given) {
    every Control.pause(_, service, id) returned _ { given.pause.lists(service, id) }
      and every Control.pause(_, service, id) failed e {
        if e.may_have_worked { given.pause.lists(service, id) }
      }
  }

  claim before Runner.resume_and_hand_over(_, _, given) {
    every snapshot in given.snapshots {
      snapshot.stage is :unwanted or freezing.was_taken(snapshot.volume, snapshot.id)
    }
  }

  // So a group only takes its own entry out of the ledger, and leaves all that it still owes.
  claim before Ledger.hand_over(id, stuck, _) {
    keeps_new_pauses(stuck) and every Store.save_group(_, saved) returned _ { saved.pause.id == id }
  }

  if not rota.wait_for_turn(at) or Ledger.failure() is not none {
    Ledger.skip()
    return []
  }

  Log.line("starting the group {system.unquoted_line(group.describe())}")
  left = @resume_and_hand_over(storage, freezing.freeze(@control, storage, @store, plan, group))
  (stuck, _) = tasks.all(
    () => @retry_beside_work(left),
    () => {
      tasks.uncanceled(forever, () => progress.wait_for(:had_its_time, left))
      Rota.end_turn()
    },
  )

  stuck
}

// ## The resumes in steps 1 and 2

// Resumes a group, and hands it over to be copied. Returns the resumes that are left, since a
// service that won't resume doesn't hold up the copies.
fn Runner.resume_and_hand_over(self, storage: Storage?, entry: Entry) -> List<Resume> {
  claim every service in entry.pause.services {
    is_stuck_or_resumed(result, service, entry.pause.id)
  }

  // No service leaves the ledger before its resume is confirmed.
  claim before Ledger.hand_over(id, stuck, snapshots) {
    id == entry.pause.id
      and snapshots == entry.snapshots
      and every service in entry.pause.services { is_stuck_or_resumed(stuck, service, id) }
  }

  left = resuming.in_order(@control, storage, entry.pause)
  Ledger.hand_over(entry.pause.id, left, entry.snapshots)
  left
}

// Keeps at one group's stuck resumes, and returns those that are left when the work ends.
fn Runner.retry_beside_work(self, stuck: [Resume]) -> List<Resume> {
  claim every resume in stuck { is_stuck_or_resumed(result, resume.service, resume.id) }

  resumed = resuming.beside_work(@control, stuck)
  stuck.filter(resume => not resumed.has(resume))
}

// Once the groups' tasks have ended, their stuck resumes are all that's left of their pauses.
fn end_groups(edit record: Record, stuck: [Resume]) {
  claim record.pauses.is_empty()
  claim every resume in stuck { record.stuck.has(resume) }
  claim every resume in old record.stuck { record.stuck.has(resume) }

  record.pauses = []
  record.stuck.extend(stuck)
  Ledger.end_groups(record)
}

// Runs `work` while it tries the resumes that were already stuck. Those that are confirmed are
// struck off, even if the work fails.
fn Runner.retry_stuck_during(self, edit record: Record, work: fn(edit Record) fails io.Error) {
  stuck = copy record.stuck
  with Work = WorkState() {
    beside.run(
      edit record,
      work,
      resumes: () => resuming.beside_work(@control, stuck),
      afterward: (current, resumed) => current.strike_off(resumed),
    )
  }
}

// ## The copies in steps 1 and 2

// The work that goes on beside the groups' tasks. It cleans up even if a save fails.
fn Runner.copy_and_clean_up(
  self,
  storage: Storage,
  plan: Plan,
  poll: Duration,
  edit record: Record,
) {
  claim if succeeds { Store.save never failed }
  claim copying.is_given_up(record.snapshots)
  claim copying.keeps_slots(record.snapshots, old record.snapshots)
  claim copying.adds_only_copied(record.backed_up, old record.backed_up)
  claim identical(record.pauses, old record.pauses) and identical(record.stuck, old record.stuck)

  // The cleanup doesn't drop a copy that may still be running.
  claim not any Store.save(_, earlier) returned _ {
    not copying.keeps_slots(record.snapshots, earlier.snapshots)
  }

  // Nor does any save drop one that an earlier save counted.
  claim before Store.save(_, saved) {
    every Store.save(_, earlier) returned _ {
      copying.keeps_slots(saved.snapshots, earlier.snapshots)
    }
  }

  var failure: io.Error? = none
  copying.copy_all(storage, @store, plan.copy_limits, poll, edit record) catch e { failure = e }
  clean_up(storage, edit record)
  if failure is some(e) { fail e }
}

// Returns once every group is back, and storage has been asked to delete what's left.
fn clean_up(storage: Storage?, edit record: Record) {
  claim if storage is not none { copying.is_given_up(record.snapshots) }
  claim copying.keeps_slots(record.snapshots, old record.snapshots)
  claim copying.adds_only_copied(record.backed_up, old record.backed_up)
  claim identical(record.pauses, old record.pauses) and identical(record.stuck, old record.stuck)

  // Copies that are given up mustn't run on while some group is slow to resume.
  has_copies = record.snapshots.any(snapshot => snapshot.stage.holds_slot)
  if has_copies and not Ledger.are_all_back() { abandon_all(storage, edit record) }

  ledger.wait_for_all_groups()
  copying.collect(edit record)
  abandon_all(storage, edit record)
}

fn abandon_all(storage: Storage?, edit record: Record) {
  if storage is some(usable) { copying.abandon_all(usable, edit record) }
}

// ## 3. The end

// Ends a command. It says what's left at storage, and keeps the state folder while it waits to hear
// whether the stuck resumes are only slow. Then it frees the folder, and repeats the rest for as
// long as they take. Returns false if snapshots are left, or its own save fails.
fn Runner.finish(take self, edit record: Record) -> Bool {
  claim every resume in old record.stuck { Control.resume(_, resume.service, resume.id) returned _ }
  claim before Control.resume(_, service, id) { lists_resume(old record.stuck, service, id) }

  log_leftovers(record.snapshots)
  is_saved = saves_succeed(() => @strike_off_slow_resumes(edit record))
  control = @free_folder(record.stuck)
  resuming.until_confirmed(control, record.stuck)
  is_saved and record.snapshots.is_empty()
}

fn log_leftovers(snapshots: [Snapshot]) {
  for snapshot in snapshots {
    if snapshot.stage.holds_slot {
      Log.line("a copy of {snapshot.volume} may still be running")
    } else {
      Log.line("a snapshot of {snapshot.volume} may still exist")
    }
  }
}

// A resume that was passed over may only be slow. This is the last chance to take it out of the
// record, where it would have later runs skip its volumes.
fn Runner.strike_off_slow_resumes(self, edit record: Record) {
  claim identical(record, Record { ..old record, stuck: record.stuck })
  claim every resume in record.stuck { (old record.stuck).has(resume) }
  claim keeps_earlier_pauses(record, old record)

  // What it saves has only lost resumes that are confirmed.
  claim before Store.save(_, saved) {
    identical(saved, Record { ..old record, stuck: saved.stuck })
      and keeps_earlier_pauses(saved, old record)
  }

  resumed = resuming.hear_out(@control, record.stuck)
  if resumed.is_empty() { return }
  record.strike_off(resumed)
  @store.save(record)
}

// Gives up the store, so the record can't be written again. Only control is left, for the resumes.
fn Runner.free_folder(take self, stuck: [Resume]) -> Control {
  Runner { control, store } = take self
  _ = take store
  if not stuck.is_empty() {
    names = stuck.map(resume => resume.service).join(", ")
    Log.line(
      "freed the state folder, since only stuck resumes are left: {system.unquoted_line(names)}"
    )
  }

  control
}

// ## Terms for the claims

spec fn is_stuck_or_resumed(stuck: [Resume], service: Str, id: Str) -> Bool {
  lists_resume(stuck, service, id) or Control.resume(_, service, id) returned _
}

spec fn keeps_earlier_pauses(saved: Record, earlier: Record) -> Bool {
  (every pause in earlier.pauses {
    every service in pause.services {
      identical(saved.pauses, earlier.pauses) or is_stuck_or_resumed(saved.stuck, service, pause.id)
    }
  })
    and every resume in earlier.stuck {
      is_stuck_or_resumed(saved.stuck, resume.service, resume.id)
    }
}

// Whether each pause that may have worked is listed as stuck, or resumed.
spec fn keeps_new_pauses(stuck: [Resume]) -> Bool {
  not (any Control.pause(_, service, id) returned _ { not is_stuck_or_resumed(stuck, service, id) })
    and not any Control.pause(_, service, id) failed e {
      e.may_have_worked and not is_stuck_or_resumed(stuck, service, id)
    }
}

spec fn are_all_resumed(earlier: Record) -> Bool {
  (every pause in earlier.pauses {
    every service in pause.services { Control.resume(_, service, pause.id) returned _ }
  }) and every resume in earlier.stuck { Control.resume(_, resume.service, resume.id) returned _ }
}
