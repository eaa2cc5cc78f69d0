// Puts the steps of a backup in order, and keeps the record in step with them.
import clock
import io
import tasks
import ./calls
import ./control { Control }
import ./copying
import ./freezing
import ./plan { Plan }
import ./record { Backup, Pause, Record, Store }
import ./resuming
import ./storage { Storage }

// Its methods fail only if the record can't be saved.
pub data Runner { control: Control, store: Store }

spec fn is_listed_or_resumed(saved: Record, service: Str, id: Str) -> Bool {
  saved.lists_pause(service, id) or Control.resume(_, service, id) returned _
}

spec fn keeps_earlier_pauses(saved: Record, earlier: Pause?) -> Bool {
  if earlier is some(pause) {
    every service in pause.services { is_listed_or_resumed(saved, service, pause.id) }
  }
}

// When the window closes, the work is canceled, and only resumes and cleanups go on.
pub fn Runner.back_up(
  self,
  storage: Storage,
  plan: Plan,
  until: Moment,
  poll: Duration,
  edit record: Record,
) {
  // It doesn't end, even by failing, until each pause that may have worked has a confirmed resume.
  claim after Control.pause(_, service, id) returned _ { Control.resume(_, service, id) returned _ }
  claim after Control.pause(_, service, id) failed calls.Failure { may_have_worked: true, .. } {
    Control.resume(_, service, id) returned _
  }

  // The same goes for an earlier run's pauses.
  claim if old record.pause is some(listed) {
    every service in listed.services { Control.resume(_, service, listed.id) returned _ }
  }

  // No save strikes a service off before its resume is confirmed, so a restart still owes it one.
  claim before Store.save(_, saved) { keeps_earlier_pauses(saved, old record.pause) }

  // Nor does one drop a copy that an earlier run left running, even for another backup.
  claim before Store.save(_, saved) { copying.keeps_slots(saved.snapshots, old record.snapshots) }

  // A volume counts as backed up only if storage said that its copy was done, or if the record
  // already had it for this window and plan.
  spec is_continued = old record.backup == Backup { until_ms: until.ms(), plan_digest: plan.digest }
  claim every volume in record.backed_up {
    Storage.run_copy(_, volume) returned :done
      or (is_continued and (old record.backed_up).has(volume))
  }

  // That copy is never of another backup's snapshot, or of one that wasn't confirmed.
  claim before Storage.run_copy(_, volume, id) {
    freezing.was_taken(volume, id)
      or (is_continued and copying.is_wanted(old record.snapshots, volume, id))
  }

  record.begin(Backup { until_ms: until.ms(), plan_digest: plan.digest })
  tasks.cancel_when(
    () => @back_up_until_canceled(storage, plan, poll, edit record),
    () => {
      if clock.sleep_until(until, check_every: 10s) is :woke { Log.line("the window has closed") }
    },
  )
}

fn Runner.back_up_until_canceled(
  self,
  storage: Storage,
  plan: Plan,
  poll: Duration,
  edit record: Record,
) {
  // Nor does a save strike off a service that this run may have paused. `freeze` only saves before
  // its pauses, and `resume_and_copy` keeps those that it's given.
  claim never uses Store.save except [freezing.freeze, Runner.resume_and_copy]
  claim before Runner.resume_and_copy(_, _, _, _, given) {
    every Control.pause(_, service, id) returned _ { given.lists_pause(service, id) }
      and every Control.pause(_, service, id) failed e {
        if e.may_have_worked { given.lists_pause(service, id) }
      }
  }

  claim copying.adds_only_copied(record.backed_up, old record.backed_up)

  // First see through what an earlier run left.
  @resume_and_copy(storage, plan, poll, edit record)

  missing = plan.volumes.filter(volume => not record.backed_up.has(volume.name))
  if missing.is_empty() or tasks.is_canceled() { return }

  freezing.freeze(@control, storage, @store, plan, missing, edit record)
  @resume_and_copy(storage, plan, poll, edit record)
}

fn Runner.resume_and_copy(self, storage: Storage, plan: Plan, poll: Duration, edit record: Record) {
  claim before Store.save(_, saved) { keeps_earlier_pauses(saved, old record.pause) }

  // The cleanup doesn't drop a copy that may still be running.
  claim copying.keeps_slots(record.snapshots, old record.snapshots)
  claim before Store.save(_, saved) { copying.keeps_slots(saved.snapshots, old record.snapshots) }
  claim before Store.save(_, saved) {
    every Store.save(_, earlier) returned _ {
      copying.keeps_slots(saved.snapshots, earlier.snapshots)
    }
  }

  claim copying.adds_only_copied(record.backed_up, old record.backed_up)

  @settle(
    storage,
    edit record,
    current => copying.copy_all(storage, @store, plan.copy_limits, poll, edit current),
  )
}

// Undoes whatever the record lists. Without storage, it only resumes, and keeps the snapshots.
pub fn Runner.recover(self, storage: Storage?, edit record: Record) {
  claim if old record.pause is some(listed) {
    every service in listed.services { Control.resume(_, service, listed.id) returned _ }
  }

  claim before Store.save(_, saved) { keeps_earlier_pauses(saved, old record.pause) }
  claim before Store.save(_, saved) { copying.keeps_slots(saved.snapshots, old record.snapshots) }

  @settle(storage, edit record, _ => {})
}

// Resumes the services that the record lists, runs `make_copies`, and cleans up in storage. Nothing
// is saved before the resumes, so a failing disk can't hold them up.
fn Runner.settle(
  self,
  storage: Storage?,
  edit record: Record,
  make_copies: fn(edit Record) fails io.Error,
) {
  // It doesn't end, even by failing, until each service that the record listed is confirmed
  // resumed.
  claim if old record.pause is some(listed) {
    every service in listed.services { Control.resume(_, service, listed.id) returned _ }
  }

  // The resumes are in the reverse of the record's order, until one has been stuck for two minutes.
  claim before Control.resume(_, service, id) {
    resuming.resume_patiently returned false
      or (old record.pause is some(listed) and resuming.is_next_to_resume(listed, service, id))
  }

  // If a snapshot request could still take effect, none is sent until its lease is closed.
  claim before resuming.close_lease(_, given) { old record.pause == given }
  claim before Control.resume(_, _, _) { resuming.close_lease returned _ }

  if edit record.pause is some(pause) {
    tasks.uncanceled(forever, () => {
      resuming.close_lease(storage, edit pause)
      resuming.resume_in_order(@control, edit pause)
    })
  }

  // A service that won't resume is tried for as long as it takes, and doesn't hold up the copies.
  stuck = copy record.pause
  _ = tasks.all(
    () => if storage is some(usable) {
      make_copies(edit record) catch e {
        copying.abandon_all(usable, edit record)
        fail e
      }

      copying.abandon_all(usable, edit record)
    },
    () => if stuck is some(pause) {
      tasks.uncanceled(forever, () => resuming.resume_all(@control, pause))
    },
  )

  record.pause = none
  @store.save(record)
}
