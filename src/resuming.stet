// Resumes services, whatever has been canceled. No group waits for another.
import backoff
import semaphore
import tasks
import ./beside
import ./calls
import ./control { Control }
import ./plan { Name }
import ./progress { Progress }
import ./record { Pause, Resume, lists_resume }
import ./storage { Storage }

// How long one service's resume may hold up the others.
const patience = 2m

// As that runs out, it's sent afresh in case an outage has just ended, and has this much longer.
const last_chance = 2s

// This allows for storage's clock running a little slower than ours.
const lease_margin = 1s

// This limits how many of a group's resumes are sent at once. Each group has its own, so that those
// that hang can't hold up another's.
shared port Senders = semaphore.Semaphore

fn new_senders() -> semaphore.Semaphore { semaphore.Semaphore.new(calls.max_at_once) }

// Resumes that have been passed over may each hang for a whole timeout, so they need one of these
// as well. That leaves some of the Senders to those that are yet to have their turns.
shared port Stragglers = semaphore.Semaphore

const max_stragglers = calls.max_at_once / 2

// Resumes a group's services until one is stuck, and returns the resumes that are left.
pub fn resume_group(control: Control, storage: Storage?, take pause: Pause) -> List<Resume> {
  claim every service in old pause.services {
    lists_resume(result, service, old pause.id)
      or Control.resume(_, service, old pause.id) returned _
  }

  // The resumes are in the reverse of the pauses' order, until one has been stuck for two minutes.
  claim before Control.resume(_, service, id) { is_next_to_resume(old pause, service, id) }
  claim result.is_empty() or resume_patiently returned false

  // If a snapshot request could still take effect, none is sent until its lease is closed.
  claim before close_lease(_, given) { old pause == given }
  claim before Control.resume(_, _, _) { close_lease returned _ }

  with Senders = new_senders() {
    tasks.uncanceled(forever, () => {
      close_lease(storage, edit pause)
      resume_in_order(control, edit pause)
    })
  }

  pause.resumes()
}

// Returns once storage can take no more snapshots for this pause, because it has confirmed that the
// lease is over, or because the lease has run out.
fn close_lease(storage: Storage?, edit pause: Pause) {
  claim pause.id == old pause.id and pause.services == old pause.services

  lease_left = pause.lease_left else return
  tasks.limit_waits(lease_left + lease_margin, () => {
    usable = storage else {
      Log.line("the resumes are waiting {lease_left} for the snapshot lease to run out")
      _ = tasks.sleep(forever)
      return
    }

    var retries = backoff.Backoff.new(first_delay: 1s)
    while not tasks.is_canceled() {
      return usable.end_lease(pause.id) catch e {
        Log.line("the resumes are waiting for the snapshot lease to end: {e.reason}")
        _ = tasks.sleep(retries.next_delay())
        continue
      }
    }
  })

  pause.lease_left = none
}

// Resumes the services in the reverse order of their pauses, and removes them from `pause`. It
// stops at one whose resume isn't confirmed in time.
fn resume_in_order(control: Control, edit pause: Pause) {
  // A service is only struck off once it's confirmed resumed.
  claim pause.id == old pause.id
  claim every service in old pause.services {
    pause.services.has(service) or Control.resume(_, service, pause.id) returned _
  }

  // The order is kept, and it only stops early at a resume that has had its two minutes.
  claim before Control.resume(_, service, id) { is_next_to_resume(old pause, service, id) }
  claim pause.services.is_empty() or resume_patiently returned false

  while pause.services.last() is some(service) {
    // What's left is the start of the list, and the rest are confirmed.
    invariant pause.services == (old pause.services)[..pause.services.size]
    invariant every later in pause.services.size..(old pause.services).size {
      Control.resume(_, (old pause.services)[later], pause.id) returned _
    }

    if not resume_patiently(control, service, pause.id) {
      return Progress.note(:had_its_time, service, pause.id)
    }

    _ = pause.services.pop()
  }
}

// Whether every service that was paused after this one is confirmed resumed.
spec fn is_next_to_resume(pause: Pause, service: Str, id: Str) -> Bool {
  id == pause.id and any at, listed in pause.services {
    listed == service and every later, other in pause.services {
      if later > at { Control.resume(_, other, id) returned _ }
    }
  }
}

// Tries for two minutes, and cuts short any attempt that would outlast them.
fn resume_patiently(control: Control, service: Name, id: Name) -> Bool {
  claim if result { Control.resume(_, service, id) returned _ }
  claim if not result {
    any Clock.monotonic() returned began {
      any Clock.monotonic() returned now { now >= began + 2m }
    }
  }

  // Its two minutes begin with its first attempt, which may have to wait for the group's others.
  (began, was_prompt) = semaphore.with_permit(
    Senders,
    () => (Clock.monotonic(), tasks.limit_waits(patience, () => send(control, service, id))),
  ) catch _ {
    (Clock.monotonic(), false)
  }

  is_resumed = was_prompt
    or retry_until(control, service, id, began + patience)
    or tasks.limit_waits(last_chance, () => try_resume(control, service, id))
    or retry_until(control, service, id, began + patience + last_chance)
  if not is_resumed {
    Log.line("passing over {service}, which has had two minutes")
  }

  is_resumed
}

fn retry_until(control: Control, service: Name, id: Name, deadline: MonotonicTime) -> Bool {
  claim if result { Control.resume(_, service, id) returned _ }
  claim if not result {
    any Clock.monotonic() returned now { now >= deadline }
  }

  var retries = backoff.Backoff.new(first_delay: 1s)
  loop {
    now = Clock.monotonic()
    if now >= deadline { return false }
    is_resumed = tasks.limit_waits(
      deadline - now,
      () => tasks.sleep(retries.next_delay()) is :woke and try_resume(control, service, id),
    )
    if is_resumed { return true }
  }
}

pub fn resume_groups_until_finished(control: Control, stuck: [Resume]) -> List<Resume> {
  claim every resume in result { Control.resume(_, resume.service, resume.id) returned _ }
  claim before Control.resume(_, service, id) { lists_resume(stuck, service, id) }

  tasks
    .map(by_group(stuck), group => resume_until_finished(control, group))
    .flat_map(resumed => resumed)
}

fn by_group(resumes: [Resume]) -> List<List<Resume>> {
  claim every resume in resumes {
    any group in result { group.has(resume) }
  }

  claim every group in result {
    every resume in group { resumes.has(resume) }
  }

  Set.of(resumes.map(resume => resume.id))
    .keys()
    .map(id => resumes.filter(resume => resume.id == id))
}

// Tries one group's stuck resumes, until the work has ended and each has had its turn. Returns
// those that were confirmed.
pub fn resume_until_finished(control: Control, stuck: [Resume]) -> List<Resume> {
  claim every resume in result { Control.resume(_, resume.service, resume.id) returned _ }
  claim before Control.resume(_, service, id) { lists_resume(stuck, service, id) }

  resumed = with Senders = new_senders(), Stragglers = semaphore.Semaphore.new(max_stragglers) {
    tasks.uncanceled(
      forever,
      () => tasks.cancel_when(
        () => tasks.map(stuck, resume => {
          is_resumed = take_turn(control, resume, stuck) or keep_trying(control, resume)
          if is_resumed { copy resume } else { none }
        }),
        () => {
          beside.wait_for_work()
          progress.wait_for(:had_its_time, stuck)
        },
      ),
    )
  }

  resumed.filter_map(resume => resume)
}

// Gives it two minutes, unless it has had them, after the turns of those that it relies on.
fn take_turn(control: Control, resume: Resume, stuck: [Resume]) -> Bool {
  claim if result { Control.resume(_, resume.service, resume.id) returned _ }

  if Progress.have_reached(:had_its_time, [resume]) { return false }
  progress.wait_for(:had_its_time, goes_before(resume, stuck))
  is_resumed = resume_patiently(control, resume.service, resume.id)
  Progress.note(:had_its_time, resume.service, resume.id)
  is_resumed
}

// The resumes that this one waits for. They're all listed before it, so whatever the record says,
// no two wait for each other.
fn goes_before(resume: Resume, stuck: [Resume]) -> List<Resume> {
  at = stuck.find(resume) else return []
  needed = resume.relies_on else return copy stuck[..at]
  stuck[..at].filter(other => needed.has(other.service))
}

// Returns false if it's canceled first.
fn keep_trying(control: Control, resume: Resume) -> Bool {
  claim if result { Control.resume(_, resume.service, resume.id) returned _ }

  var retries = backoff.Backoff.new(first_delay: 1s)
  while tasks.sleep(retries.next_delay()) is :woke {
    is_resumed = semaphore.with_permit(
      Stragglers,
      () => try_resume(control, resume.service, resume.id),
    ) catch _ {
      false
    }

    if not tasks.is_canceled() { Progress.note(:heard_out, resume.service, resume.id) }
    if is_resumed { return true }
  }

  false
}

// Tries resumes that have had their turns, until each has been sent again, and has been answered or
// had the whole timeout. Returns those that were confirmed.
pub fn resume_until_heard_out(control: Control, stuck: [Resume]) -> List<Resume> {
  claim every resume in result { Control.resume(_, resume.service, resume.id) returned _ }
  claim before Control.resume(_, service, id) { lists_resume(stuck, service, id) }

  resumed = tasks.uncanceled(
    forever,
    () => tasks.cancel_when(
      () => tasks.map(by_group(stuck), group => keep_trying_group(control, group)),
      () => progress.wait_for(:heard_out, stuck),
    ),
  )

  resumed.flat_map(group => group)
}

// Returns those that were confirmed before it was canceled.
fn keep_trying_group(control: Control, stuck: [Resume]) -> List<Resume> {
  claim every resume in result { Control.resume(_, resume.service, resume.id) returned _ }
  claim before Control.resume(_, service, id) { lists_resume(stuck, service, id) }

  resumed = with Senders = new_senders(), Stragglers = new_senders() {
    tasks.map(stuck, resume => if keep_trying(control, resume) { copy resume } else { none })
  }

  resumed.filter_map(resume => resume)
}

// Tries resumes that have had their turns. It never gives up, so call it where it can't be
// canceled.
pub fn resume_all(control: Control, stuck: [Resume]) {
  claim every resume in stuck { Control.resume(_, resume.service, resume.id) returned _ }

  groups = by_group(stuck)
  _ = tasks.map(groups, group => resume_all_of_group(control, group))
  prove every group in groups {
    every resume in group { Control.resume(_, resume.service, resume.id) returned _ }
  }
}

fn resume_all_of_group(control: Control, stuck: [Resume]) {
  claim every resume in stuck { Control.resume(_, resume.service, resume.id) returned _ }

  with Senders = new_senders(), Stragglers = new_senders() {
    _ = tasks.map(stuck, resume => {
      while not keep_trying(control, resume) {}
    })
  }
}

fn try_resume(control: Control, service: Name, id: Name) -> Bool {
  claim result == (Control.resume(_, service, id) returned _)

  semaphore.with_permit(Senders, () => send(control, service, id)) catch _ { false }
}

fn send(control: Control, service: Name, id: Name) -> Bool {
  claim result == (Control.resume(_, service, id) returned _)

  control.resume(service, id) catch e {
    Log.line("still trying to resume {service}: {e.reason}")
    return false
  }

  Log.line("resumed {service}")
  true
}
