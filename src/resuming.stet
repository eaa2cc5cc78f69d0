// Resumes services. Call these functions where they can't be canceled.
import backoff
import tasks
import ./control { Control }
import ./plan { Name }
import ./record { Pause }

// How long one service's resume may hold up the others.
const patience = 2m

// Resumes the services in the reverse order of their pauses, and removes them from `pause`. It
// stops at one whose resume isn't confirmed in time.
pub fn resume_in_order(control: Control, edit pause: Pause) {
  // A service is only struck off once it's confirmed resumed.
  claim pause.id == old pause.id
  claim every service in old pause.services {
    pause.services.has(service) or Control.resume(_, service, pause.id) returned _
  }

  while pause.services.last() is some(service) {
    if not resume_patiently(control, service, pause.id) { return }
    _ = pause.services.pop()
  }
}

fn resume_patiently(control: Control, service: Name, id: Name) -> Bool {
  claim if result { Control.resume(_, service, id) returned _ }

  give_up_at = Clock.monotonic() + patience
  var retries = backoff.Backoff.new(first_delay: 1s)
  while not try_resume(control, service, id) {
    if Clock.monotonic() >= give_up_at { return false }
    _ = tasks.sleep(retries.next_delay())
  }

  true
}

// Resumes each service as soon as it can be, whatever the order. It never gives up.
pub fn resume_all(control: Control, pause: Pause) {
  claim every service in pause.services { Control.resume(_, service, pause.id) returned _ }

  var waiting = pause.services.reversed(), retries = backoff.Backoff.new(first_delay: 1s)
  while not waiting.is_empty() {
    invariant every service in pause.services {
      waiting.has(service) or Control.resume(_, service, pause.id) returned _
    }

    _ = tasks.sleep(retries.next_delay())
    var unconfirmed = List<Name>()
    for at, service in waiting {
      invariant every other in pause.services {
        waiting[at..].has(other)
          or unconfirmed.has(other)
          or Control.resume(_, other, pause.id) returned _
      }

      if not try_resume(control, service, pause.id) { unconfirmed.push(service) }
    }

    waiting = unconfirmed
  }
}

fn try_resume(control: Control, service: Name, id: Name) -> Bool {
  claim result == (Control.resume(_, service, id) returned _)

  control.resume(service, id) catch e {
    Log.line("still trying to resume {service}: {e.reason}")
    return false
  }

  Log.line("resumed {service}")
  true
}
