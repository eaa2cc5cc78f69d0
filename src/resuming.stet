// Resumes services. Call these functions where they can't be canceled.
import backoff
import semaphore
import tasks
import ./calls
import ./control { Control }
import ./plan { Name }
import ./record { Pause }
import ./storage { Storage }

// How long one service's resume may hold up the others.
const patience = 2m

// This allows for storage's clock running a little slower than ours.
const lease_margin = 1s

// This limits how many resumes are sent at once.
pub shared port Senders = semaphore.Semaphore

pub fn new_senders() -> semaphore.Semaphore { semaphore.Semaphore.new(calls.max_at_once) }

// Returns once storage can take no more snapshots for this pause, because it has confirmed that the
// lease is over, or because the lease has run out.
pub fn close_lease(storage: Storage?, edit pause: Pause) {
  claim pause.id == old pause.id and pause.services == old pause.services

  lease_left = pause.lease_left else return
  tasks.limit_waits(lease_left + lease_margin, () => {
    usable = storage else {
      Log.line("the resumes are waiting {lease_left} for the snapshot lease to run out")
      _ = tasks.sleep(forever)
      return
    }

    var retries = backoff.Backoff.new(first_delay: 1s)
    while not tasks.is_canceled() {
      return usable.end_lease(pause.id) catch e {
        Log.line("the resumes are waiting for the snapshot lease to end: {e.reason}")
        _ = tasks.sleep(retries.next_delay())
        continue
      }
    }
  })

  pause.lease_left = none
}

// Resumes the services in the reverse order of their pauses, and removes them from `pause`. It
// stops at one whose resume isn't confirmed in time.
pub fn resume_in_order(control: Control, edit pause: Pause) {
  // A service is only struck off once it's confirmed resumed.
  claim pause.id == old pause.id
  claim every service in old pause.services {
    pause.services.has(service) or Control.resume(_, service, pause.id) returned _
  }

  // The order is kept, and it only stops early at a resume that has had its two minutes.
  claim before Control.resume(_, service, id) { is_next_to_resume(old pause, service, id) }
  claim pause.services.is_empty() or resume_patiently returned false

  while pause.services.last() is some(service) {
    invariant pause.services == (old pause.services)[..pause.services.size]
    invariant every later in pause.services.size..(old pause.services).size {
      Control.resume(_, (old pause.services)[later], pause.id) returned _
    }

    if not resume_patiently(control, service, pause.id) { return }
    _ = pause.services.pop()
  }
}

// Whether every service that was paused after this one is confirmed resumed.
pub spec fn is_next_to_resume(pause: Pause, service: Str, id: Str) -> Bool {
  id == pause.id and any at, listed in pause.services {
    listed == service and every later, other in pause.services {
      if later > at { Control.resume(_, other, id) returned _ }
    }
  }
}

fn resume_patiently(control: Control, service: Name, id: Name) -> Bool {
  claim if result { Control.resume(_, service, id) returned _ }
  claim if not result {
    any Clock.monotonic() returned began {
      any Clock.monotonic() returned now { now >= began + 2m }
    }
  }

  give_up_at = Clock.monotonic() + patience
  var retries = backoff.Backoff.new(first_delay: 1s)
  while not try_resume(control, service, id) {
    if Clock.monotonic() >= give_up_at { return false }
    _ = tasks.sleep(retries.next_delay())
  }

  true
}

// The services whose turn is over, because they've been resumed or have had their two minutes.
shared port Turns = EndedTurns { end, have_ended }

type EndedTurns { services: Set<Name> = Set() }

const turn_ended = tasks.Notify.new()

fn EndedTurns.end(edit self, service: Name) {
  @services.add(service)
  turn_ended.wake_all()
}

fn EndedTurns.have_ended(self, services: [Name]) -> Bool {
  services.all(service => @services.has(service))
}

// Resumes what `resume_in_order` left, whose last service is stuck. Each now waits only for the
// turns of those that it relies on. It never gives up.
pub fn resume_all(control: Control, pause: Pause) {
  claim every service in pause.services { Control.resume(_, service, pause.id) returned _ }

  with Turns = EndedTurns {} {
    _ = tasks.map(pause.services, service => resume_in_turn(control, pause, service))
  }
}

fn resume_in_turn(control: Control, pause: Pause, service: Name) {
  claim Control.resume(_, service, pause.id) returned _

  needed = goes_before(pause, service)
  _ = turn_ended.wait_until(forever, () => Turns.have_ended(needed))
  has_had_turn = pause.services.last() == service
  var is_resumed = not has_had_turn and resume_patiently(control, service, pause.id)
  Turns.end(service)

  var retries = backoff.Backoff.new(first_delay: 1s)
  while not is_resumed {
    _ = tasks.sleep(retries.next_delay())
    is_resumed = try_resume(control, service, pause.id)
  }
}

// The services that this one waits for. They were all paused after it, so whatever the record says,
// no two wait for each other.
fn goes_before(pause: Pause, service: Name) -> List<Name> {
  at = pause.services.find_last_where(name => name == service) else return []
  later = pause.services[at + 1..]

  // If the record doesn't say, it may rely on any of them.
  needed = pause.relies_on.get(service) else return copy later
  needed.filter(name => later.has(name))
}

fn try_resume(control: Control, service: Name, id: Name) -> Bool {
  claim result == (Control.resume(_, service, id) returned _)

  semaphore.with_permit(Senders, () => control.resume(service, id)) catch e {
    if e is calls.Failure(failure) {
      Log.line("still trying to resume {service}: {failure.reason}")
    }

    return false
  }

  Log.line("resumed {service}")
  true
}
