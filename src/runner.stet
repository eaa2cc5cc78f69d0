// Puts the steps of a backup in order, and keeps the record in step with them.
import clock
import io
import system
import tasks
import ./control { Control }
import ./copying
import ./freezing
import ./plan { Plan, Volume }
import ./record { Backup, Pause, Record, Store, lists_resume }
import ./resuming
import ./storage { Storage }

// It has the state folder. Its public methods use it up, and return whether they left nothing for a
// later command to clean up. The others fail only if the record can't be saved.
pub data Runner { control: Control, store: Store }

spec fn is_listed_or_resumed(saved: Record, service: Str, id: Str) -> Bool {
  saved.lists_pause(service, id)
    or lists_resume(saved.stuck, service, id)
    or Control.resume(_, service, id) returned _
}

spec fn keeps_earlier_pauses(saved: Record, earlier: Record) -> Bool {
  (if earlier.pause is some(pause) {
    every service in pause.services { is_listed_or_resumed(saved, service, pause.id) }
  }) and every resume in earlier.stuck { is_listed_or_resumed(saved, resume.service, resume.id) }
}

// Whether each pause that may have worked is listed or resumed.
spec fn keeps_new_pauses(saved: Record) -> Bool {
  not (any Control.pause(_, service, id) returned _ {
    not is_listed_or_resumed(saved, service, id)
  })
    and not any Control.pause(_, service, id) failed e {
      e.may_have_worked and not is_listed_or_resumed(saved, service, id)
    }
}

spec fn are_all_resumed(earlier: Record) -> Bool {
  (if earlier.pause is some(pause) {
    every service in pause.services { Control.resume(_, service, pause.id) returned _ }
  }) and every resume in earlier.stuck { Control.resume(_, resume.service, resume.id) returned _ }
}

// When the window closes, the work is canceled, and only resumes and cleanups go on.
pub fn Runner.back_up(
  take self,
  storage: Storage,
  plan: Plan,
  until: Moment,
  poll: Duration,
  edit record: Record,
) -> Bool {
  // It doesn't end until each pause that may have worked has a confirmed resume.
  claim not any Control.pause(_, service, id) returned _ {
    not Control.resume(_, service, id) returned _
  }

  claim not any Control.pause(_, service, id) failed e {
    e.may_have_worked and not Control.resume(_, service, id) returned _
  }

  // The same goes for an earlier run's pauses.
  claim are_all_resumed(old record)

  // No save strikes a service off before its resume is confirmed, so a restart still owes it one.
  claim before Store.save(_, saved) { keeps_earlier_pauses(saved, old record) }

  // Nor does one drop a copy that an earlier run left running, even for another backup.
  claim before Store.save(_, saved) { copying.keeps_slots(saved.snapshots, old record.snapshots) }

  // A volume counts as backed up only if storage said that its copy was done, or if the record
  // already had it for this window and plan.
  spec is_continued = old record.backup == Backup { until_ms: until.ms(), plan_digest: plan.digest }
  claim every volume in record.backed_up {
    Storage.run_copy(_, volume) returned :done
      or (is_continued and (old record.backed_up).has(volume))
  }

  // That copy is never of another backup's snapshot, or of one that wasn't confirmed.
  claim before Storage.run_copy(_, volume, id) {
    freezing.was_taken(volume, id)
      or (is_continued and copying.is_wanted(old record.snapshots, volume, id))
  }

  record.begin(Backup { until_ms: until.ms(), plan_digest: plan.digest })
  var is_saved = true
  tasks.cancel_when(
    () => @back_up_until_canceled(storage, plan, poll, edit record),
    () => {
      if clock.sleep_until(until, check_every: 10s) is :woke { Log.line("the window has closed") }
    },
  ) catch e {
    Log.line("can't save the record: {e}")
    is_saved = false
  }

  @finish(record)
  is_saved and record.snapshots.is_empty()
}

fn Runner.back_up_until_canceled(
  self,
  storage: Storage,
  plan: Plan,
  poll: Duration,
  edit record: Record,
) {
  claim record.pause is none
  claim keeps_earlier_pauses(record, old record)
  claim before Store.save(_, saved) { keeps_earlier_pauses(saved, old record) }

  // This run's pauses are all made by `freeze_and_copy`, and only the last save comes after that.
  claim never uses freezing.freeze except [Runner.freeze_and_copy]
  claim keeps_new_pauses(record)
  claim if succeeds {
    last Store.save(_, saved) returned _ and identical(saved, record)
  }

  // A save that fails may still reach the disk.
  claim if Runner.freeze_and_copy returned _ {
    not any Store.save(_, saved) failed _ { not identical(saved, record) }
  }

  claim copying.keeps_slots(record.snapshots, old record.snapshots)
  claim before Store.save(_, saved) { copying.keeps_slots(saved.snapshots, old record.snapshots) }
  claim copying.adds_only_copied(record.backed_up, old record.backed_up)

  // First see through what an earlier run left.
  @retry_stuck_during(edit record, current => @resume_and_copy(storage, plan, poll, edit current))

  prove keeps_earlier_pauses(record, old record)
  missing = plan.volumes.filter(volume => not record.backed_up.has(volume.name))
  if missing.is_empty() or tasks.is_canceled() { return }

  @retry_stuck_during(
    edit record,
    current => @freeze_and_copy(storage, plan, missing, poll, edit current),
  )
}

// Runs `work` while it tries the resumes that were already stuck, and then saves the record.
fn Runner.retry_stuck_during(self, edit record: Record, work: fn(edit Record) fails io.Error) {
  resuming.resume_during(@control, copy record.stuck, edit record, work)
  @store.save(record)
}

fn Runner.freeze_and_copy(
  self,
  storage: Storage,
  plan: Plan,
  volumes: [Volume],
  poll: Duration,
  edit record: Record,
) {
  proved require record.pause is none

  // No save strikes off a service that this run may have paused. `freeze` only saves before its
  // pauses, and `resume_and_copy` keeps those that it's given.
  claim never uses Store.save except [freezing.freeze, Runner.resume_and_copy]
  claim before Runner.resume_and_copy(_, _, _, _, given) {
    every Control.pause(_, service, id) returned _ { given.lists_pause(service, id) }
      and every Control.pause(_, service, id) failed e {
        if e.may_have_worked { given.lists_pause(service, id) }
      }
  }

  // No pause follows a resume, so each resume that's counted here came after its pause.
  claim before Control.pause(_, _, _) { Runner.resume_and_copy never called }
  claim keeps_new_pauses(record)
  claim if succeeds { Store.save never failed }

  claim record.pause is none and keeps_earlier_pauses(record, old record)
  claim before Store.save(_, saved) { keeps_earlier_pauses(saved, old record) }

  claim copying.keeps_slots(record.snapshots, old record.snapshots)
  claim before Store.save(_, saved) { copying.keeps_slots(saved.snapshots, old record.snapshots) }
  claim copying.adds_only_copied(record.backed_up, old record.backed_up)

  freezing.freeze(@control, storage, @store, plan, volumes, edit record)
  @resume_and_copy(storage, plan, poll, edit record)
}

fn Runner.resume_and_copy(self, storage: Storage, plan: Plan, poll: Duration, edit record: Record) {
  claim record.pause is none and keeps_earlier_pauses(record, old record)
  claim before Store.save(_, saved) { keeps_earlier_pauses(saved, old record) }
  claim if succeeds { Store.save never failed }

  // The cleanup doesn't drop a copy that may still be running.
  claim copying.keeps_slots(record.snapshots, old record.snapshots)
  claim before Store.save(_, saved) { copying.keeps_slots(saved.snapshots, old record.snapshots) }
  claim not any Store.save(_, earlier) returned _ {
    not copying.keeps_slots(record.snapshots, earlier.snapshots)
  }

  claim before Store.save(_, saved) {
    every Store.save(_, earlier) returned _ {
      copying.keeps_slots(saved.snapshots, earlier.snapshots)
    }
  }

  claim copying.adds_only_copied(record.backed_up, old record.backed_up)

  @settle(
    storage,
    edit record,
    current => copying.copy_all(storage, @store, plan.copy_limits, poll, edit current),
  )
}

// Undoes whatever the record lists. Without storage, it only resumes, and keeps the snapshots.
pub fn Runner.recover(take self, storage: Storage?, edit record: Record) -> Bool {
  claim are_all_resumed(old record)

  claim before Store.save(_, saved) { keeps_earlier_pauses(saved, old record) }
  claim before Store.save(_, saved) { copying.keeps_slots(saved.snapshots, old record.snapshots) }

  var is_saved = true
  @retry_stuck_during(edit record, current => @settle(storage, edit current, _ => {})) catch e {
    Log.line("can't save the record: {e}")
    is_saved = false
  }

  @finish(record)
  is_saved and record.snapshots.is_empty()
}

// Frees the state folder, and then tries the stuck resumes for as long as they take. The store is
// gone by then, so the record can't be written again.
fn Runner.finish(take self, record: Record) {
  claim every resume in record.stuck { Control.resume(_, resume.service, resume.id) returned _ }
  claim before Control.resume(_, service, id) { lists_resume(record.stuck, service, id) }

  for snapshot in record.snapshots {
    if snapshot.stage.holds_slot {
      Log.line("a copy of {snapshot.volume} may still be running")
    } else {
      Log.line("a snapshot of {snapshot.volume} may still exist")
    }
  }

  Runner { control, store } = take self
  _ = take store
  if record.stuck.is_empty() { return }

  names = record.stuck.map(resume => resume.service).join(", ")
  Log.line(
    "freed the state folder, since only stuck resumes are left: {system.unquoted_line(names)}"
  )
  tasks.uncanceled(forever, () => resuming.resume_all(control, record.stuck))
}

// Resumes the services of the record's pause, runs `make_copies`, and cleans up in storage. Nothing
// is saved before the resumes, so a failing disk can't hold them up. The caller saves afterward.
fn Runner.settle(
  self,
  storage: Storage?,
  edit record: Record,
  make_copies: fn(edit Record) fails io.Error,
) {
  // Even if it fails, each service that the record listed is confirmed resumed, or is left as
  // stuck.
  claim record.pause is none and keeps_earlier_pauses(record, old record)

  // The resumes are in the reverse of the record's order, until one has been stuck for two minutes.
  claim before Control.resume(_, service, id) {
    resuming.resume_patiently returned false
      or (old record.pause is some(listed) and resuming.is_next_to_resume(listed, service, id))
  }

  // If a snapshot request could still take effect, none is sent until its lease is closed.
  claim before resuming.close_lease(_, given) { old record.pause == given }
  claim before Control.resume(_, _, _) { resuming.close_lease returned _ }

  if edit record.pause is some(pause) {
    tasks.uncanceled(forever, () => {
      resuming.close_lease(storage, edit pause)
      resuming.resume_in_order(@control, edit pause)
    })
  }

  // A service that won't resume doesn't hold up the copies.
  left = record.end_pause()
  resuming.resume_during(@control, left, edit record, current => {
    usable = storage else return
    make_copies(edit current) catch e {
      copying.abandon_all(usable, edit current)
      fail e
    }

    copying.abandon_all(usable, edit current)
  })
}
