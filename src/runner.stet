// Puts the steps of a backup in order, and keeps the record in step with them.
import clock
import io
import tasks
import ./calls
import ./control { Control }
import ./copying
import ./freezing
import ./plan { Plan }
import ./record { Backup, Record, Store }
import ./resuming
import ./storage { Storage }

// Its methods fail only if the record can't be saved.
pub data Runner { control: Control, storage: Storage, store: Store }

// When the window closes, the work is canceled, and only resumes and cleanups go on.
pub fn Runner.back_up(self, plan: Plan, until: Moment, poll: Duration, edit record: Record) {
  // It doesn't end, even by failing, until each pause that may have worked has a confirmed resume.
  claim after Control.pause(_, service, id) returned _ { Control.resume(_, service, id) returned _ }
  claim after Control.pause(_, service, id) failed calls.Failure { may_have_worked: true, .. } {
    Control.resume(_, service, id) returned _
  }

  // The same goes for an earlier run's pauses.
  claim if old record.pause is some(listed) {
    every service in listed.services { Control.resume(_, service, listed.id) returned _ }
  }

  record.begin(Backup { until_ms: until.ms(), plan_digest: plan.digest })
  tasks.cancel_when(
    () => @back_up_until_canceled(plan, poll, edit record),
    () => {
      if clock.sleep_until(until, check_every: 10s) is :woke { Log.line("the window has closed") }
    },
  )
}

fn Runner.back_up_until_canceled(self, plan: Plan, poll: Duration, edit record: Record) {
  // First see through what an earlier run left.
  @resume_and_copy(plan, poll, edit record)

  missing = plan.volumes.filter(volume => not record.backed_up.has(volume.name))
  if missing.is_empty() or tasks.is_canceled() { return }

  freezing.freeze(@control, @storage, @store, plan, missing, edit record)
  @resume_and_copy(plan, poll, edit record)
}

fn Runner.resume_and_copy(self, plan: Plan, poll: Duration, edit record: Record) {
  @settle(
    edit record,
    current => copying.copy_all(@storage, @store, plan.copy_limits, poll, edit current),
  )
}

// Undoes whatever the record lists.
pub fn Runner.recover(self, edit record: Record) {
  claim if old record.pause is some(listed) {
    every service in listed.services { Control.resume(_, service, listed.id) returned _ }
  }

  @settle(edit record, _ => {})
}

// Resumes the services that the record lists, runs `make_copies`, and cleans up in storage. Nothing
// is saved before the resumes, so a failing disk can't hold them up.
fn Runner.settle(self, edit record: Record, make_copies: fn(edit Record) fails io.Error) {
  // It doesn't end, even by failing, until each service that the record listed is confirmed
  // resumed.
  claim if old record.pause is some(listed) {
    every service in listed.services { Control.resume(_, service, listed.id) returned _ }
  }

  if edit record.pause is some(pause) {
    tasks.uncanceled(forever, () => {
      resuming.close_lease(@storage, edit pause)
      resuming.resume_in_order(@control, edit pause)
    })
  }

  // A service that won't resume is tried for as long as it takes, and doesn't hold up the copies.
  stuck = copy record.pause
  _ = tasks.all(
    () => {
      make_copies(edit record) catch e {
        copying.abandon_all(@storage, edit record)
        fail e
      }

      copying.abandon_all(@storage, edit record)
    },
    () => if stuck is some(pause) {
      tasks.uncanceled(forever, () => resuming.resume_all(@control, pause))
    },
  )

  record.pause = none
  @store.save(record)
}
