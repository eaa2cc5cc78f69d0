// Resumes services. Call these functions where they can't be canceled.
import backoff
import tasks
import ./control { Control }
import ./plan { Name }
import ./record { Pause }
import ./storage { Storage }

// How long one service's resume may hold up the others.
const patience = 2m

// This allows for storage's clock running a little slower than ours.
const lease_margin = 1s

// Returns once storage can take no more snapshots for this pause, because it has confirmed that the
// lease is over, or because the lease has run out.
pub fn close_lease(storage: Storage, edit pause: Pause) {
  claim pause.id == old pause.id and pause.services == old pause.services

  lease_left = pause.lease_left else return
  tasks.limit_waits(lease_left + lease_margin, () => {
    var retries = backoff.Backoff.new(first_delay: 1s)
    while not tasks.is_canceled() {
      return storage.end_lease(pause.id) catch e {
        Log.line("the resumes are waiting for the snapshot lease to end: {e.reason}")
        _ = tasks.sleep(retries.next_delay())
        continue
      }
    }
  })

  pause.lease_left = none
}

// Resumes the services in the reverse order of their pauses, and removes them from `pause`. It
// stops at one whose resume isn't confirmed in time.
pub fn resume_in_order(control: Control, edit pause: Pause) {
  // A service is only struck off once it's confirmed resumed.
  claim pause.id == old pause.id
  claim every service in old pause.services {
    pause.services.has(service) or Control.resume(_, service, pause.id) returned _
  }

  // The order is kept, and it only stops early at a resume that has had its two minutes.
  claim before Control.resume(_, service, id) { is_next_to_resume(old pause, service, id) }
  claim pause.services.is_empty() or resume_patiently returned false

  while pause.services.last() is some(service) {
    invariant pause.services == (old pause.services)[..pause.services.size]
    invariant every later in pause.services.size..(old pause.services).size {
      Control.resume(_, (old pause.services)[later], pause.id) returned _
    }

    if not resume_patiently(control, service, pause.id) { return }
    _ = pause.services.pop()
  }
}

// Whether every service that was paused after this one is confirmed resumed.
pub spec fn is_next_to_resume(pause: Pause, service: Str, id: Str) -> Bool {
  id == pause.id and any at in 0..pause.services.size {
    pause.services[at] == service and every later in at + 1..pause.services.size {
      Control.resume(_, pause.services[later], id) returned _
    }
  }
}

fn resume_patiently(control: Control, service: Name, id: Name) -> Bool {
  claim if result { Control.resume(_, service, id) returned _ }
  claim if not result {
    any Clock.monotonic() returned began {
      any Clock.monotonic() returned now { now >= began + 2m }
    }
  }

  give_up_at = Clock.monotonic() + patience
  var retries = backoff.Backoff.new(first_delay: 1s)
  while not try_resume(control, service, id) {
    if Clock.monotonic() >= give_up_at { return false }
    _ = tasks.sleep(retries.next_delay())
  }

  true
}

// Resumes each service as soon as it can be, whatever the order. It never gives up.
pub fn resume_all(control: Control, pause: Pause) {
  claim every service in pause.services { Control.resume(_, service, pause.id) returned _ }

  var waiting = pause.services.reversed(), retries = backoff.Backoff.new(first_delay: 1s)
  while not waiting.is_empty() {
    _ = tasks.sleep(retries.next_delay())
    var unconfirmed = List<Name>()
    for at, service in waiting {
      invariant every other in pause.services {
        waiting[at..].has(other)
          or unconfirmed.has(other)
          or Control.resume(_, other, pause.id) returned _
      }

      if not try_resume(control, service, pause.id) { unconfirmed.push(service) }
    }

    waiting = unconfirmed
  }
}

fn try_resume(control: Control, service: Name, id: Name) -> Bool {
  claim result == (Control.resume(_, service, id) returned _)

  control.resume(service, id) catch e {
    Log.line("still trying to resume {service}: {e.reason}")
    return false
  }

  Log.line("resumed {service}")
  true
}
