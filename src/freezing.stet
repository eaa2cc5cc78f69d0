// Pauses the services, and takes the snapshots.
import tasks
import uuid
import ./calls
import ./control { Control }
import ./lanes { Lanes, Line, Ticket }
import ./plan { Name, Plan, Service, Volume }
import ./record { Pause, Record, Snapshot, Store }
import ./storage { Storage }

// Takes the snapshots that it can, and leaves `record.pause` for the caller to resume. It only
// fails if the record can't be saved, and then it has paused nothing.
pub fn freeze(
  control: Control,
  storage: Storage,
  store: Store,
  plan: Plan,
  volumes: [Volume],
  edit record: Record,
) {
  require record.pause is none

  // No service is asked to pause until a record that lists it has been saved.
  claim before Control.pause(_, service, id) {
    last Store.save(_, saved) returned _ and saved.lists_pause(service, id)
  }

  claim before Control.pause(_, _, _) { Store.sync_folder returned _ }
  claim before Store.save(_, _) { Control.pause never called }

  // Nor is one whose earlier resume is stuck, so those resumes never concern a snapshot's writer.
  claim before Control.pause(_, service, _) {
    every resume in old record.stuck { resume.service != service }
  }

  claim if fails { Control.pause never called and record.pause is none }
  claim identical(record.stuck, old record.stuck)
  claim before Store.save(_, saved) { identical(saved.stuck, old record.stuck) }

  // Any service that may have paused is left in the record for the caller.
  claim every Control.pause(_, service, id) returned _ { record.lists_pause(service, id) }
  claim every Control.pause(_, service, id) failed e {
    if e.may_have_worked { record.lists_pause(service, id) }
  }

  // A volume is only snapshotted after its writers are confirmed paused, with no resume in between.
  claim before Storage.snapshot(_, volume, id) {
    every writer in volume.writers { Control.pause(_, writer, id) returned _ }
  }

  claim Control.resume never called

  // A request that wasn't confirmed may still arrive, so the record then has the resumes wait.
  claim before Storage.snapshot(_, _, id) {
    Storage.open_lease(_, id, plan.max_pause_seconds) returned _
      and last Store.save(_, saved) returned _
      and waits_for_lease(saved, id)
  }

  claim every Storage.snapshot(_, volume, id) failed _ {
    waits_for_lease(record, id) or was_taken(volume.name, id)
  }

  // It backs nothing up.
  claim identical(record.backed_up, old record.backed_up)

  // The services are left in an order whose reverse is right for the resumes.
  claim if record.pause is some(pause) { is_after_dependents(pause.services, plan.pause_order) }

  // The snapshots that were there before stay in the record.
  claim every was in old record.snapshots { record.snapshots.has(was) }
  claim before Store.save(_, saved) {
    every was in old record.snapshots { saved.snapshots.has(was) }
  }

  // A new one is only to be copied if storage has confirmed it, even after a crash.
  claim before Store.save(_, saved) {
    every snapshot in saved.snapshots {
      (old record.snapshots).has(snapshot) or snapshot.stage is :unwanted
    }
  }

  claim every snapshot in record.snapshots {
    (old record.snapshots).has(snapshot)
      or snapshot.stage is :unwanted
      or was_taken(snapshot.volume, snapshot.id)
  }

  // allow(slow-guard): it checks 36 bytes, once.
  id: Name = "{uuid.v4(Random.bytes(16))}"

  store.sync_folder()

  // The lease comes first, so that no service is paused while storage is down.
  storage.open_lease(id, plan.max_pause_seconds) catch e {
    return Log.line("storage gave no lease, so nothing was paused: {e.reason}")
  }

  lease = Duration.from_seconds(plan.max_pause_seconds)
  lease_began_by = Clock.monotonic()

  // One save covers all that follows, so the disk isn't needed while any service is paused.
  stuck = Set.of(record.stuck.map(resume => resume.service))
  services = plan.pause_order.map(service => service.name).filter(name => not stuck.has(name))
  store.save(Record {
    ..record,
    pause: Pause { id, services, relies_on: plan.relies_on, lease_left: lease },
    snapshots: record.snapshots + volumes.map(volume => Snapshot.of(volume, id, :unwanted)),
  })

  pauses = tasks.limit_waits(lease, () => pause_services(control, plan.pause_order, stuck, id))
  ready = volumes.filter(volume => is_ready(volume, pauses.confirmed))
  snapshots = tasks.limit_waits(
    lease - (Clock.monotonic() - lease_began_by),
    () => take_snapshots(storage, ready, id),
  )

  // Once a snapshot exists, a late request for it changes nothing, so the lease can be left open.
  is_in_doubt = snapshots.any(snapshot => snapshot.stage is :unwanted)
  lease_left = max(lease - (Clock.monotonic() - lease_began_by), 0s)
  record.pause = Pause {
    id,
    services: pauses.possible,
    relies_on: plan.relies_on,
    lease_left: if is_in_doubt { lease_left } else { none },
  }

  record.snapshots.append(snapshots)
}

spec fn waits_for_lease(record: Record, id: Str) -> Bool {
  record.pause is some(pause) and pause.id == id and pause.lease_left is not none
}

pub spec fn was_taken(name: Str, id: Str) -> Bool {
  any Storage.snapshot(_, volume, sent_id) returned _ { volume.name == name and sent_id == id }
}

// `possible` has the confirmed pauses and the unanswered ones, in order.
data Pauses { confirmed: Set<Name> = Set(), possible: List<Name> = [] }

// If a service won't pause, those that it relies on are left running, and the rest go ahead. One
// that's `stuck` in an earlier pause counts as such a service, and isn't asked.
fn pause_services(control: Control, services: [Service], stuck: Set<Name>, id: Name) -> Pauses {
  // A service is only asked to pause once its dependents are confirmed paused.
  claim before Control.pause(_, name, _) {
    any service in services {
      service.name == name
        and every dependent in service.dependents { Control.pause(_, dependent, id) returned _ }
    }
  }

  // Only these services are asked, and the result is true to their answers.
  claim before Control.pause(_, name, sent_id) {
    sent_id == id and services.any(service => service.name == name)
  }

  claim every name in result.confirmed { Control.pause(_, name, id) returned _ }
  claim every Control.pause(_, name, _) returned _ { result.possible.has(name) }
  claim every Control.pause(_, name, _) failed e {
    if e.may_have_worked { result.possible.has(name) }
  }

  // Each comes after its dependents, so the reverse of this order is right for the resumes.
  claim is_after_dependents(result.possible, services)

  var pauses = Pauses {}
  for service in services {
    invariant every name in pauses.confirmed { pauses.possible.has(name) }
    invariant is_after_dependents(pauses.possible, services)

    if tasks.is_canceled() { break }
    if stuck.has(service.name) {
      Log.line("not pausing {service.name}, because its last resume is stuck")
      continue
    }

    if service.dependents.first_where(name => not pauses.confirmed.has(name)) is some(dependent) {
      Log.line("not pausing {service.name}, because {dependent} isn't confirmed paused")
      continue
    }

    control.pause(service.name, id) catch e {
      if e.may_have_worked { pauses.possible.push(service.name) }
      Log.line("couldn't pause {service.name}: {e.reason}")
      continue
    }

    pauses.possible.push(service.name)
    pauses.confirmed.add(service.name)
    Log.line("paused {service.name}")
  }

  pauses
}

spec fn is_after_dependents(names: [Name], services: [Service]) -> Bool {
  every at, name in names {
    any service in services {
      service.name == name and every dependent in service.dependents { names[..at].has(dependent) }
    }
  }
}

fn is_ready(volume: Volume, paused: Set<Name>) -> Bool {
  volume.writers.all(writer => paused.has(writer))
}

fn take_snapshots(storage: Storage, volumes: [Volume], id: Name) -> List<Snapshot> {
  claim before Storage.snapshot(_, volume, sent_id) { sent_id == id and volumes.has(volume) }
  claim every Storage.snapshot(_, volume, sent_id) failed _ {
    sent_id == id
      and (was_taken(volume.name, id) or any snapshot in result { snapshot.stage is :unwanted })
  }

  claim every snapshot in result {
    snapshot.stage is :unwanted or was_taken(snapshot.volume, snapshot.id)
  }

  if tasks.is_canceled() { return [] }
  snapshots = with Lanes = Line.new(volumes) {
    tasks.map_index(volumes.size, at => take_snapshot(storage, volumes[at], at, id))
  }

  snapshots.filter_map(snapshot => snapshot)
}

// Returns none if it was never asked for.
fn take_snapshot(storage: Storage, volume: Volume, at: Int, id: Name) -> Snapshot? {
  claim before Storage.snapshot(_, sent, sent_id) { sent == volume and sent_id == id }
  claim every Storage.snapshot(_, sent, sent_id) failed _ {
    sent.name == volume.name and sent_id == id and result is not none
  }

  claim if result is some(snapshot) {
    snapshot.volume == volume.name
      and snapshot.id == id
      and (snapshot.stage is :unwanted or was_taken(volume.name, id))
  }

  ticket = Ticket { host: volume.host, at }
  var attempts = 0
  calls.with_retries(() => {
    if attempts > 0 { Lanes.rejoin(ticket) }
    if not lanes.wait_for_lane(ticket) {
      reason: Text = if tasks.is_canceled() { "the pause is over" } else { "its host is silent" }
      fail calls.Failure { reason, is_refusal: true }
    }

    attempts += 1
    storage.snapshot(volume, id) catch e {
      Lanes.note_attempt(ticket, e.was_answered)
      fail e
    }

    Lanes.note_attempt(ticket, true)
  }) catch e {
    Log.line("couldn't snapshot {volume.name}: {e.reason}")
    if attempts == calls.max_attempts and Lanes.give_up_if_silent(volume.host) {
      Log.line("asking for no more of {volume.host}'s snapshots, since it has answered about none")
    }

    Lanes.leave(ticket)
    return if attempts > 0 { Snapshot.of(volume, id, :unwanted) } else { none }
  }

  Lanes.leave(ticket)
  Log.line("snapshotted {volume.name}")
  Snapshot.of(volume, id, :waiting)
}
