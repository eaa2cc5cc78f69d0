// Resumes services, whatever has been canceled. No group waits for another.
//
// A resume goes through up to four stages, and stops at the one in which it's confirmed:
// 1. `in_order`: a group's resumes go one at a time, until one has had two minutes. That one is
//    passed over, and it and those behind it are now *stuck*.
// 2. `beside_work`: the backup goes on. Each stuck resume gets two minutes of its own, after those
//    that it relies on, and is then repeated. An earlier command's stuck resumes begin here.
// 3. `hear_out`: the work is over, but the state folder is kept until a repeat has been answered or
//    had all of --timeout. So a resume that's only slow can still be taken out of the record.
// 4. `until_confirmed`: the folder is free, and the repeats go on for as long as they take.
import backoff
import semaphore
import tasks
import ./beside
import ./control { Control }
import ./plan { Name }
import ./progress { Progress }
import ./record { Pause, Resume, lists_resume }
import ./storage { Storage }

// How long one service's resume may hold up the others.
const longest_hold_up = 2m

// As that runs out, it's sent afresh in case an outage has just ended, and has this much longer.
const last_chance = 2s

// This allows for storage's clock running a little slower than ours.
const lease_margin = 1s

// How many of a group's resumes may be under way, so that a large group can't use up the sockets.
const max_senders = 32

// A resume needs one of these to be sent. Each group has its own, so that those that hang can't
// hold up another's.
shared port Senders = semaphore.Semaphore

fn new_senders() -> semaphore.Semaphore { semaphore.Semaphore.new(max_senders) }

// A repeat may hang for a whole timeout, so it needs one of these as well.
shared port Repeaters = semaphore.Semaphore

// Stages 2 to 4. Beside the work, half of the Senders are left to resumes that are yet to have
// their two minutes.
table StuckStage  | max_repeaters: Int {
  beside_work     | max_senders / 2
  hear_out        | max_senders
  until_confirmed | max_senders
}

// ## Stage 1

// Resumes a group's services until one is stuck, and returns the resumes that are left.
pub fn in_order(control: Control, storage: Storage?, take pause: Pause) -> List<Resume> {
  claim every service in old pause.services {
    lists_resume(result, service, old pause.id)
      or Control.resume(_, service, old pause.id) returned _
  }

  // The resumes are in the reverse of the pauses' order, until one has been stuck for two minutes.
  claim before Control.resume(_, service, id) { is_next_to_resume(old pause, service, id) }
  claim result.is_empty() or give_two_minutes returned false

  // If a snapshot request could still take effect, none is sent until its lease is closed.
  claim before close_lease(_, given) { old pause == given }
  claim before Control.resume(_, _, _) { close_lease returned _ }

  with Senders = new_senders() {
    tasks.uncanceled(forever, () => {
      close_lease(storage, edit pause)
      one_at_a_time(control, edit pause)
    })
  }

  pause.resumes()
}

// Returns once storage can take no more snapshots for this pause, because it has confirmed that the
// lease is over, or because the lease has run out.
fn close_lease(storage: Storage?, edit pause: Pause) {
  claim pause.id == old pause.id and pause.services == old pause.services

  lease_left = pause.lease_left else return
  tasks.limit_waits(lease_left + lease_margin, () => {
    usable = storage else {
      Log.line("the resumes are waiting {lease_left} for the snapshot lease to run out")
      _ = tasks.sleep(forever)
      return
    }

    var retries = backoff.Backoff.new(first_delay: 1s)
    while not tasks.is_canceled() {
      return usable.end_lease(pause.id) catch e {
        Log.line("the resumes are waiting for the snapshot lease to end: {e.reason}")
        _ = tasks.sleep(retries.next_delay())
        continue
      }
    }
  })

  pause.lease_left = none
}

// Resumes the services in the reverse order of their pauses, and removes them from `pause`. It
// stops at one whose resume isn't confirmed in time.
fn one_at_a_time(control: Control, edit pause: Pause) {
  // A service is only struck off once it's confirmed resumed.
  claim pause.id == old pause.id
  claim every service in old pause.services {
    pause.services.has(service) or Control.resume(_, service, pause.id) returned _
  }

  // The order is kept, and it only stops early at a resume that has had its two minutes.
  claim before Control.resume(_, service, id) { is_next_to_resume(old pause, service, id) }
  claim pause.services.is_empty() or give_two_minutes returned false

  while pause.services.last() is some(service) {
    // What's left is the start of the list, and the rest are confirmed.
    invariant pause.services == (old pause.services)[..pause.services.size]
    invariant every later in pause.services.size..(old pause.services).size {
      Control.resume(_, (old pause.services)[later], pause.id) returned _
    }

    if not give_two_minutes(control, service, pause.id) {
      return Progress.note(:had_its_time, service, pause.id)
    }

    _ = pause.services.pop()
  }
}

// Whether every service that was paused after this one is confirmed resumed.
spec fn is_next_to_resume(pause: Pause, service: Str, id: Str) -> Bool {
  id == pause.id and any at, listed in pause.services {
    listed == service and every later, other in pause.services {
      if later > at { Control.resume(_, other, id) returned _ }
    }
  }
}

// ## Stages 2 to 4

// Keeps at each group's stuck resumes until the work has ended, and each of the group's has had its
// two minutes. Returns those that were confirmed.
pub fn beside_work(control: Control, stuck: [Resume]) -> List<Resume> {
  claim every resume in result { Control.resume(_, resume.service, resume.id) returned _ }
  claim before Control.resume(_, service, id) { lists_resume(stuck, service, id) }

  resumed = tasks.map(
    by_group(stuck),
    group => tasks.uncanceled(
      forever,
      () => tasks.cancel_when(
        () => side_by_side(control, group, :beside_work),
        () => {
          beside.wait_for_work()
          progress.wait_for(:had_its_time, group)
        },
      ),
    ),
  )

  resumed.flat_map(group => group)
}

// Repeats resumes that have had their two minutes, until each has been heard out. Returns those
// that were confirmed.
pub fn hear_out(control: Control, stuck: [Resume]) -> List<Resume> {
  claim every resume in result { Control.resume(_, resume.service, resume.id) returned _ }
  claim before Control.resume(_, service, id) { lists_resume(stuck, service, id) }

  resumed = tasks.uncanceled(
    forever,
    () => tasks.cancel_when(
      () => tasks.map(by_group(stuck), group => side_by_side(control, group, :hear_out)),
      () => progress.wait_for(:heard_out, stuck),
    ),
  )

  resumed.flat_map(group => group)
}

// Repeats resumes that have had their two minutes, and never gives up.
pub fn until_confirmed(control: Control, stuck: [Resume]) {
  claim every resume in stuck { Control.resume(_, resume.service, resume.id) returned _ }

  groups = by_group(stuck)
  _ = tasks.uncanceled(
    forever,
    () => tasks.map(groups, group => side_by_side(control, group, :until_confirmed)),
  )
  prove every group in groups {
    every resume in group { Control.resume(_, resume.service, resume.id) returned _ }
  }
}

fn by_group(resumes: [Resume]) -> List<List<Resume>> {
  claim every resume in resumes {
    any group in result { group.has(resume) }
  }

  claim every group in result {
    every resume in group { resumes.has(resume) }
  }

  Set.of(resumes.map(resume => resume.id))
    .keys()
    .map(id => resumes.filter(resume => resume.id == id))
}

// Gives each of one group's stuck resumes a task. Returns those that were confirmed before it was
// canceled.
fn side_by_side(control: Control, stuck: [Resume], stage: StuckStage) -> List<Resume> {
  claim every resume in result { Control.resume(_, resume.service, resume.id) returned _ }
  claim before Control.resume(_, service, id) { lists_resume(stuck, service, id) }
  claim if stage is :until_confirmed {
    every resume in stuck { Control.resume(_, resume.service, resume.id) returned _ }
  }

  resumed = with Senders = new_senders(), Repeaters = semaphore.Semaphore.new(stage.max_repeaters) {
    tasks.map(stuck, resume => if go_through(stage, control, resume, stuck) {
      copy resume
    } else {
      none
    })
  }

  resumed.filter_map(resume => resume)
}

// Takes one resume through a stage, and returns whether it was confirmed.
fn go_through(stage: StuckStage, control: Control, resume: Resume, group: [Resume]) -> Bool {
  claim if result { Control.resume(_, resume.service, resume.id) returned _ }
  claim if stage is :until_confirmed { result }

  match stage {
    :beside_work => catch_up(control, resume, group) or repeat(control, resume)
    :hear_out => repeat(control, resume)
    :until_confirmed => {
      while not repeat(control, resume) {}
      true
    }
  }
}

// Gives it two minutes, unless it has had them, once those that it relies on have had theirs.
fn catch_up(control: Control, resume: Resume, stuck: [Resume]) -> Bool {
  claim if result { Control.resume(_, resume.service, resume.id) returned _ }

  if Progress.have_reached(:had_its_time, [resume]) { return false }
  progress.wait_for(:had_its_time, goes_before(resume, stuck))
  is_resumed = give_two_minutes(control, resume.service, resume.id)
  Progress.note(:had_its_time, resume.service, resume.id)
  is_resumed
}

// The resumes that this one waits for. They're all listed before it, so whatever the record says,
// no two wait for each other.
fn goes_before(resume: Resume, stuck: [Resume]) -> List<Resume> {
  at = stuck.find(resume) else return []
  needed = resume.relies_on else return copy stuck[..at]
  stuck[..at].filter(other => needed.has(other.service))
}

// ## One resume
// Each of these returns whether it was confirmed.

// Tries for two minutes, and cuts short any attempt that would outlast them.
fn give_two_minutes(control: Control, service: Name, id: Name) -> Bool {
  claim if result { Control.resume(_, service, id) returned _ }
  claim if not result {
    any Clock.monotonic() returned began {
      any Clock.monotonic() returned now { now >= began + 2m }
    }
  }

  // Its two minutes begin with its first attempt, which may have to wait for the group's others.
  (began, was_prompt) = semaphore.with_permit(
    Senders,
    () => (
      Clock.monotonic(),
      tasks.limit_waits(longest_hold_up, () => send_now(control, service, id)),
    ),
  ) catch _ {
    (Clock.monotonic(), false)
  }

  is_resumed = was_prompt
    or send_until(control, service, id, began + longest_hold_up)
    or tasks.limit_waits(last_chance, () => send(control, service, id))
    or send_until(control, service, id, began + longest_hold_up + last_chance)
  if not is_resumed {
    Log.line("passing over {service}, which has had two minutes")
  }

  is_resumed
}

fn send_until(control: Control, service: Name, id: Name, deadline: MonotonicTime) -> Bool {
  claim if result { Control.resume(_, service, id) returned _ }
  claim if not result {
    any Clock.monotonic() returned now { now >= deadline }
  }

  var retries = backoff.Backoff.new(first_delay: 1s)
  loop {
    now = Clock.monotonic()
    if now >= deadline { return false }
    is_resumed = tasks.limit_waits(
      deadline - now,
      () => tasks.sleep(retries.next_delay()) is :woke and send(control, service, id),
    )
    if is_resumed { return true }
  }
}

// Sends it less and less often, with all of --timeout each time, until it's confirmed or canceled.
fn repeat(control: Control, resume: Resume) -> Bool {
  claim if result { Control.resume(_, resume.service, resume.id) returned _ }

  var retries = backoff.Backoff.new(first_delay: 1s)
  while tasks.sleep(retries.next_delay()) is :woke {
    is_resumed = semaphore.with_permit(
      Repeaters,
      () => send(control, resume.service, resume.id),
    ) catch _ {
      false
    }

    if not tasks.is_canceled() { Progress.note(:heard_out, resume.service, resume.id) }
    if is_resumed { return true }
  }

  false
}

// Makes one attempt, once one of the Senders is free.
fn send(control: Control, service: Name, id: Name) -> Bool {
  claim result == (Control.resume(_, service, id) returned _)

  semaphore.with_permit(Senders, () => send_now(control, service, id)) catch _ { false }
}

// The caller holds one of the Senders.
fn send_now(control: Control, service: Name, id: Name) -> Bool {
  claim result == (Control.resume(_, service, id) returned _)

  control.resume(service, id) catch e {
    Log.line("still trying to resume {service}: {e.reason}")
    return false
  }

  Log.line("resumed {service}")
  true
}
