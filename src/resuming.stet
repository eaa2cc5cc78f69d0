// Resumes services. Apart from `resume_during`, call these functions where they can't be canceled.
import backoff
import io
import semaphore
import tasks
import ./calls
import ./control { Control }
import ./plan { Name }
import ./record { Pause, Record, Resume, lists_resume }
import ./storage { Storage }

// How long one service's resume may hold up the others.
const patience = 2m

// This allows for storage's clock running a little slower than ours.
const lease_margin = 1s

// This limits how many resumes are sent at once.
pub shared port Senders = semaphore.Semaphore

pub fn new_senders() -> semaphore.Semaphore { semaphore.Semaphore.new(calls.max_at_once) }

// Returns once storage can take no more snapshots for this pause, because it has confirmed that the
// lease is over, or because the lease has run out.
pub fn close_lease(storage: Storage?, edit pause: Pause) {
  claim pause.id == old pause.id and pause.services == old pause.services

  lease_left = pause.lease_left else return
  tasks.limit_waits(lease_left + lease_margin, () => {
    usable = storage else {
      Log.line("the resumes are waiting {lease_left} for the snapshot lease to run out")
      _ = tasks.sleep(forever)
      return
    }

    var retries = backoff.Backoff.new(first_delay: 1s)
    while not tasks.is_canceled() {
      return usable.end_lease(pause.id) catch e {
        Log.line("the resumes are waiting for the snapshot lease to end: {e.reason}")
        _ = tasks.sleep(retries.next_delay())
        continue
      }
    }
  })

  pause.lease_left = none
}

// Resumes the services in the reverse order of their pauses, and removes them from `pause`. It
// stops at one whose resume isn't confirmed in time.
pub fn resume_in_order(control: Control, edit pause: Pause) {
  // A service is only struck off once it's confirmed resumed.
  claim pause.id == old pause.id
  claim every service in old pause.services {
    pause.services.has(service) or Control.resume(_, service, pause.id) returned _
  }

  // The order is kept, and it only stops early at a resume that has had its two minutes.
  claim before Control.resume(_, service, id) { is_next_to_resume(old pause, service, id) }
  claim pause.services.is_empty() or resume_patiently returned false

  while pause.services.last() is some(service) {
    // What's left is the start of the list, and the rest are confirmed.
    invariant pause.services == (old pause.services)[..pause.services.size]
    invariant every later in pause.services.size..(old pause.services).size {
      Control.resume(_, (old pause.services)[later], pause.id) returned _
    }

    if not resume_patiently(control, service, pause.id) { return Turns.end(service, pause.id) }
    _ = pause.services.pop()
  }
}

// Whether every service that was paused after this one is confirmed resumed.
pub spec fn is_next_to_resume(pause: Pause, service: Str, id: Str) -> Bool {
  id == pause.id and any at, listed in pause.services {
    listed == service and every later, other in pause.services {
      if later > at { Control.resume(_, other, id) returned _ }
    }
  }
}

fn resume_patiently(control: Control, service: Name, id: Name) -> Bool {
  claim if result { Control.resume(_, service, id) returned _ }
  claim if not result {
    any Clock.monotonic() returned began {
      any Clock.monotonic() returned now { now >= began + 2m }
    }
  }

  give_up_at = Clock.monotonic() + patience
  var retries = backoff.Backoff.new(first_delay: 1s)
  while not try_resume(control, service, id) {
    if Clock.monotonic() >= give_up_at { return false }
    _ = tasks.sleep(retries.next_delay())
  }

  true
}

// The resumes whose turn in this command is over, because they're confirmed or have had their two
// minutes.
pub shared port Turns = EndedTurns { end, have_ended }

pub type EndedTurns { resumes: Set<(Text, Text)> = Set() }

pub fn EndedTurns.new() -> EndedTurns { EndedTurns {} }

const turn_ended = tasks.Notify.new()

fn EndedTurns.end(edit self, service: Name, id: Name) {
  @resumes.add((service, id))
  turn_ended.wake_all()
}

fn EndedTurns.have_ended(self, resumes: [Resume]) -> Bool {
  resumes.all(resume => @resumes.has((resume.service, resume.id)))
}

// Whether the work that some resumes are being tried beside has ended.
shared port Work = WorkState { finish, is_finished }

type WorkState { is_over: Bool = false }

const work_finished = tasks.Notify.new()

fn WorkState.finish(edit self) {
  @is_over = true
  work_finished.wake_all()
}

fn WorkState.is_finished(self) -> Bool { @is_over }

// Keeps trying `owed`, which are some of the record's stuck resumes, until `work` has ended and all
// of the record's have had their turns. Those that are confirmed are struck off, even if it fails.
pub fn resume_during(
  control: Control,
  owed: [Resume],
  edit record: Record,
  work: fn(edit Record) fails io.Error,
) {
  stuck = copy record.stuck
  var failure: io.Error? = none
  (_, resumed) = with Work = WorkState {} {
    tasks.all(
      () => {
        work(edit record) catch e { failure = e }
        Work.finish()
      },
      () => tasks.uncanceled(forever, () => resume_until_finished(control, owed, stuck)),
    )
  }

  record.strike_off(resumed)
  if failure is some(e) { fail e }
}

// Returns those that were confirmed.
fn resume_until_finished(control: Control, owed: [Resume], stuck: [Resume]) -> List<Resume> {
  claim every resume in result { Control.resume(_, resume.service, resume.id) returned _ }
  claim before Control.resume(_, service, id) { lists_resume(owed, service, id) }

  // These have senders of their own, so that those that hang can't hold up the work's resumes.
  resumed = with Senders = new_senders() {
    tasks.cancel_when(
      () => tasks.map(owed, resume => {
        is_resumed = take_turn(control, resume, stuck) or keep_trying(control, resume)
        if is_resumed { copy resume } else { none }
      }),
      () => {
        _ = work_finished.wait_until(forever, () => Work.is_finished())
        _ = turn_ended.wait_until(forever, () => Turns.have_ended(stuck))
      },
    )
  }

  resumed.filter_map(resume => resume)
}

// Gives it two minutes, unless it has had them, after the turns of those that it relies on.
fn take_turn(control: Control, resume: Resume, stuck: [Resume]) -> Bool {
  claim if result { Control.resume(_, resume.service, resume.id) returned _ }

  if Turns.have_ended([resume]) { return false }
  needed = goes_before(resume, stuck)
  _ = turn_ended.wait_until(forever, () => Turns.have_ended(needed))
  is_resumed = resume_patiently(control, resume.service, resume.id)
  Turns.end(resume.service, resume.id)
  is_resumed
}

// The resumes that this one waits for. They're all listed before it, so whatever the record says,
// no two wait for each other.
fn goes_before(resume: Resume, stuck: [Resume]) -> List<Resume> {
  at = stuck.find(resume) else return []
  needed = resume.relies_on else return copy stuck[..at]
  stuck[..at].filter(other => needed.has(other.service))
}

// Returns false if it's canceled first.
fn keep_trying(control: Control, resume: Resume) -> Bool {
  claim if result { Control.resume(_, resume.service, resume.id) returned _ }

  var retries = backoff.Backoff.new(first_delay: 1s)
  while tasks.sleep(retries.next_delay()) is :woke {
    if try_resume(control, resume.service, resume.id) { return true }
  }

  false
}

// Tries resumes that have had their turns. It never gives up.
pub fn resume_all(control: Control, stuck: [Resume]) {
  claim every resume in stuck { Control.resume(_, resume.service, resume.id) returned _ }

  _ = tasks.map(stuck, resume => {
    while not keep_trying(control, resume) {}
  })
}

fn try_resume(control: Control, service: Name, id: Name) -> Bool {
  claim result == (Control.resume(_, service, id) returned _)

  semaphore.with_permit(Senders, () => control.resume(service, id)) catch e {
    if e is calls.Failure(failure) {
      Log.line("still trying to resume {service}: {failure.reason}")
    }

    return false
  }

  Log.line("resumed {service}")
  true
}
