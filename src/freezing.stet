// Pauses a group's services, and takes its snapshots.
import tasks
import uuid
import ./calls
import ./control { Control }
import ./groups { Group }
import ./ledger { Entry }
import ./plan { Name, Plan, Service, Volume }
import ./record { Pause, Snapshot, Store }
import ./snapshot_lanes { SnapshotLanes, SnapshotLine, SnapshotTicket }
import ./storage { Storage }
import ./throttle { RepeatPermit, GroupStreak, Streak, new_repeat_permit }

// Takes the snapshots that it can, and returns them with the pause that the caller has to resume.
// If there's no lease, or the record can't be saved, both are empty.
pub fn freeze(control: Control, storage: Storage, store: Store, plan: Plan, group: Group) -> Entry {
  // No service is asked to pause until a record that lists it has been saved.
  claim before Control.pause(_, service, id) {
    last Store.save_group(_, saved) returned _ and saved.pause.lists(service, id)
  }

  claim before Store.save_group(_, _) { Control.pause never called }
  claim before Control.pause(_, name, _) {
    any service in group.services { service.name == name }
  }

  // Any service that may have paused is left for the caller.
  claim every Control.pause(_, service, id) returned _ { result.pause.lists(service, id) }
  claim every Control.pause(_, service, id) failed e {
    if e.may_have_worked { result.pause.lists(service, id) }
  }

  // A volume is only snapshotted after its writers are confirmed paused, with no resume in between.
  claim before Storage.snapshot(_, volume, id) {
    every writer in volume.writers { Control.pause(_, writer, id) returned _ }
  }

  claim Control.resume never called

  // A request that wasn't confirmed may still arrive, so the resumes then have to wait.
  claim before Storage.snapshot(_, _, id) {
    Storage.open_lease(_, id, plan.max_pause_seconds) returned _
      and last Store.save_group(_, saved) returned _
      and waits_for_lease(saved.pause, id)
  }

  claim every Storage.snapshot(_, volume, id) failed _ {
    waits_for_lease(result.pause, id) or was_taken(volume.name, id)
  }

  // The services are left in an order whose reverse is right for the resumes.
  claim is_after_dependents(result.pause.services, group.services)

  // A snapshot is only to be copied if storage has confirmed it, even after a crash.
  claim before Store.save_group(_, saved) {
    every snapshot in saved.snapshots { snapshot.stage is :unwanted }
  }

  claim every snapshot in result.snapshots {
    snapshot.stage is :unwanted or was_taken(snapshot.volume, snapshot.id)
  }

  // allow(slow-guard): it checks 36 bytes, once.
  id: Name = "{uuid.v4(Random.bytes(16))}"
  nothing = Entry { pause: Pause { id, services: [] } }
  lease = Duration.from_seconds(plan.max_pause_seconds)
  began = Clock.monotonic()

  // The lease comes first, so that no service is paused while storage is down.
  tasks.limit_waits(lease, () => open_lease(storage, id, plan.max_pause_seconds)) catch e {
    Log.line("storage gave no lease, so nothing was paused: {e.reason}")
    return nothing
  }

  lease_began_by = Clock.monotonic()

  // One save covers all that follows, so the group doesn't need the disk while it's down.
  services = group.services.map(service => service.name)
  relies_on = Map.of_pairs(
    services.filter_map(name => plan.relies_on.get(name).map(needed => (name, needed)))
  )
  store.save_group(Entry {
    pause: Pause { id, services, relies_on, lease_left: lease },
    snapshots: group.volumes.map(volume => Snapshot.of(volume, id, :unwanted)),
  }) catch _ {
    return nothing  // The ledger has the failure, which stops the run.
  }

  pauses = tasks.limit_waits(time_left(lease, began), () => pause_services(control, group, id))
  ready = group.volumes.filter(volume => is_ready(volume, pauses.confirmed))
  snapshots = tasks.limit_waits(time_left(lease, began), () => take_snapshots(storage, ready, id))

  // Once a snapshot exists, a late request for it changes nothing, so the lease can be left open.
  is_in_doubt = snapshots.any(snapshot => snapshot.stage is :unwanted)
  pause = Pause {
    id,
    services: pauses.possible,
    relies_on,
    lease_left: if is_in_doubt { time_left(lease, lease_began_by) } else { none },
  }

  Entry { pause, snapshots }
}

fn open_lease(storage: Storage, id: Name, seconds: Int) {
  claim if succeeds { Storage.open_lease(_, id, seconds) returned _ }

  with GroupStreak = Streak(), RepeatPermit = new_repeat_permit() {
    throttle.ride_out_429s(() => storage.open_lease(id, seconds))
  }
}

fn time_left(allowed: Duration, since: MonotonicTime) -> Duration {
  max(allowed - (Clock.monotonic() - since), 0s)
}

spec fn waits_for_lease(pause: Pause, id: Str) -> Bool {
  pause.id == id and pause.lease_left is not none
}

pub spec fn was_taken(name: Str, id: Str) -> Bool {
  any Storage.snapshot(_, volume, sent_id) returned _ { volume.name == name and sent_id == id }
}

pub spec fn was_found_needed(service: Str, volumes: [Volume]) -> Bool {
  any Group.needed(group) returned names {
    (any name in names { name == service })
      and every volume in group.volumes { volumes.has(volume) }
  }
}

// `possible` has the confirmed pauses and the unanswered ones, in order.
data Pauses { confirmed: Set<Name> = Set(), possible: List<Name> = [] }

// If a service won't pause, the volumes that need it are skipped, and those services that only they
// need are left running.
fn pause_services(control: Control, group: Group, id: Name) -> Pauses {
  // A service is only asked to pause once its dependents are confirmed paused.
  claim before Control.pause(_, name, _) {
    any service in group.services {
      service.name == name
        and every dependent in service.dependents { Control.pause(_, dependent, id) returned _ }
    }
  }

  claim before Control.pause(_, name, _) { was_found_needed(name, group.volumes) }

  // Only these services are asked, and the result is true to their answers.
  claim before Control.pause(_, name, sent_id) {
    sent_id == id and group.services.any(service => service.name == name)
  }

  claim every name in result.confirmed { Control.pause(_, name, id) returned _ }
  claim every Control.pause(_, name, _) returned _ { result.possible.has(name) }
  claim every Control.pause(_, name, _) failed e {
    if e.may_have_worked { result.possible.has(name) }
  }

  // Each comes after its dependents, so the reverse of this order is right for the resumes.
  claim is_after_dependents(result.possible, group.services)

  var pauses = Pauses {}, failed = Set<Name>(), needed = group.needed()
  for service in group.services {
    invariant every name in pauses.confirmed { pauses.possible.has(name) }
    invariant every name in needed { was_found_needed(name, group.volumes) }
    invariant is_after_dependents(pauses.possible, group.services)

    if tasks.is_canceled() { break }
    if service.dependents.first_where(name => not pauses.confirmed.has(name)) is some(dependent) {
      Log.line("not pausing {service.name}, because {dependent} isn't confirmed paused")
      continue
    }

    if not needed.has(service.name) {
      Log.line("not pausing {service.name}, because only skipped volumes need it")
      continue
    }

    control.pause(service.name, id) catch e {
      if e.may_have_worked { pauses.possible.push(service.name) }
      Log.line("couldn't pause {service.name}: {e.reason}")
      failed.add(service.name)
      needed = group.without(failed).needed()
      continue
    }

    pauses.possible.push(service.name)
    pauses.confirmed.add(service.name)
    Log.line("paused {service.name}")
  }

  pauses
}

spec fn is_after_dependents(names: [Name], services: [Service]) -> Bool {
  every at, name in names {
    any service in services {
      service.name == name and every dependent in service.dependents { names[..at].has(dependent) }
    }
  }
}

fn is_ready(volume: Volume, paused: Set<Name>) -> Bool {
  volume.writers.all(writer => paused.has(writer))
}

fn take_snapshots(storage: Storage, volumes: [Volume], id: Name) -> List<Snapshot> {
  claim before Storage.snapshot(_, volume, sent_id) { sent_id == id and volumes.has(volume) }
  claim every Storage.snapshot(_, volume, sent_id) failed _ {
    sent_id == id
      and (was_taken(volume.name, id) or any snapshot in result { snapshot.stage is :unwanted })
  }

  claim every snapshot in result {
    snapshot.stage is :unwanted or was_taken(snapshot.volume, snapshot.id)
  }

  if tasks.is_canceled() { return [] }
  snapshots = with SnapshotLanes = SnapshotLine.new(volumes),
      GroupStreak = Streak(),
      RepeatPermit = new_repeat_permit() {
    tasks.map_index(volumes.size, at => take_snapshot(storage, volumes[at], at, id))
  }

  snapshots.filter_map(snapshot => snapshot)
}

// Returns none if it was never asked for.
fn take_snapshot(storage: Storage, volume: Volume, at: Int, id: Name) -> Snapshot? {
  claim before Storage.snapshot(_, sent, sent_id) { sent == volume and sent_id == id }
  claim every Storage.snapshot(_, sent, sent_id) failed _ {
    sent.name == volume.name and sent_id == id and result is not none
  }

  claim if result is some(snapshot) {
    snapshot.volume == volume.name
      and snapshot.id == id
      and (snapshot.stage is :unwanted or was_taken(volume.name, id))
  }

  ticket = SnapshotTicket { host: volume.host, at }
  var last_failure: calls.Failure? = none
  var unanswered = 0
  throttle.ride_out_429s(() => {
    if last_failure is some(failure) { SnapshotLanes.rejoin(ticket, failure.is_rate_limited) }
    if not snapshot_lanes.wait_for_lane(ticket) {
      reason: Text = if tasks.is_canceled() { "the pause is over" } else { "its host is silent" }
      fail calls.Failure { reason, is_refusal: true, was_answered: false }
    }

    throttle.fail_if_shut_out()
    storage.snapshot(volume, id) catch e {
      last_failure = e
      if not e.was_answered { unanswered += 1 }
      SnapshotLanes.note_attempt(ticket, e.was_answered)
      fail e
    }

    SnapshotLanes.note_attempt(ticket, true)
  }) catch e {
    Log.line("couldn't snapshot {volume.name}: {e.reason}")
    if unanswered == calls.max_attempts and SnapshotLanes.give_up_if_silent(volume.host) {
      Log.line("asking for no more of {volume.host}'s snapshots, since it has answered about none")
    }

    SnapshotLanes.leave(ticket)
    return if last_failure is none { none } else { Snapshot.of(volume, id, :unwanted) }
  }

  SnapshotLanes.leave(ticket)
  Log.line("snapshotted {volume.name}")
  Snapshot.of(volume, id, :waiting)
}
