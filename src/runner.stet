// Puts the steps of a backup in order, and keeps the record in step with them.
import tasks
import ./control { Control }
import ./freezing
import ./plan { Plan }
import ./record { Record, Store }
import ./resuming
import ./storage { Storage }

pub data Runner { control: Control, storage: Storage, store: Store }

pub fn Runner.back_up(self, plan: Plan, edit record: Record) {
  @settle(edit record)
  freezing.freeze(@control, @storage, @store, plan, plan.volumes, edit record)
  @settle(edit record)
}

// Sees through whatever the record lists, whether this command or an earlier one put it there.
// Nothing is saved before the resumes, so a failing disk can't hold them up.
pub fn Runner.settle(self, edit record: Record) {
  if edit record.pause is some(pause) {
    tasks.uncanceled(forever, () => {
      resuming.close_lease(@storage, edit pause)
      resuming.resume_in_order(@control, edit pause)
      resuming.resume_all(@control, pause)
    })
  }

  record.pause = none
  @store.save(record)
}
