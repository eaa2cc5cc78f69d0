// Runs a step of the night with resumes beside it, so that neither holds up the other.
import io
import tasks
import ./record { Record, Resume }

// Whether the step's work has ended. Provide a new one around each call of `run`.
pub shared port Work = WorkState { finish, is_finished }

pub type WorkState { is_over: Bool = false }

pub fn WorkState.new() -> WorkState { WorkState {} }

const finished = tasks.Notify.new()

fn WorkState.finish(edit self) {
  @is_over = true
  finished.wake_all()
}

fn WorkState.is_finished(self) -> Bool { @is_over }

// Runs `work` in this task and `resumes` in another. Once both have ended, `afterward` brings the
// record up to date with what `resumes` returned.
//
// A failure of the work is held back until then, since it would otherwise cancel the resumes and
// lose their result.
pub fn run(
  edit record: Record,
  work: fn(edit Record) fails io.Error,
  resumes: concurrent fn() -> List<Resume>,
  afterward: fn(edit Record, [Resume]),
) {
  var failure: io.Error? = none
  (_, outcome) = tasks.all(() => {
    work(edit record) catch e { failure = e }
    Work.finish()
  }, resumes)

  afterward(edit record, outcome)
  if failure is some(e) { fail e }
}

// For the resumes, which go on for at least as long as the work does.
pub fn wait_for_work() { _ = finished.wait_until(forever, () => Work.is_finished()) }
