// Copies snapshots to backup storage, and deletes them afterward.
import backoff
import io
import tasks
import ./copy_lanes { CallLines, CopyLanes }
import ./errands { Desk, News, DeskState }
import ./ledger { Ledger }
import ./plan { CopyLimit, Name }
import ./record { Record, Snapshot, Store }
import ./slots
import ./storage { Storage }

// The longest that a command spends on stopping copies and deleting snapshots before it ends.
const cleanup_time = 5m
const cleanup_attempts = 6

// How many deletions the cleanup has under way. The errands have ended by then, so these take the
// place of their calls.
const cleanup_at_once = 32

// ## The copy loop

// Copies the record's snapshots, and those that groups hand over meanwhile. Returns when all groups
// are back, each copy has finished or failed and the deletions have caught up or stalled, or when
// it's canceled. It fails if the record can't be saved.
pub fn copy_all(
  storage: Storage,
  store: Store,
  limits: Map<Text, CopyLimit>,
  poll: Duration,
  edit record: Record,
) {
  with Desk = DeskState(), CopyLanes = CallLines() {
    var failure: io.Error? = none
    tasks.cancel_when(
      () => send_errands(store, limits, edit record) catch e { failure = e },
      () => errands.run_all(storage, poll),
    )

    // A copy counts if storage said that it was done, however the loop ended.
    apply_reports(edit record)
    if failure is some(e) { fail e }
  }
}

// Fills the free slots, saves the record and sends what errands it calls for, whenever a slot is
// freed or a group comes back.
fn send_errands(store: Store, limits: Map<Text, CopyLimit>, edit record: Record) {
  // No copy is asked for unless the record on disk counts it against its host.
  claim before errands.send(snapshot) {
    last Store.save(_, saved) returned _ and saved.snapshots.has(snapshot)
  }

  // No save counts more copies than a host may run, unless an earlier run left it with more.
  claim before Store.save(_, saved) {
    every host, limit in limits {
      slots.in_use(saved.snapshots, host) <= max(limit, slots.in_use(old record.snapshots, host))
    }
  }

  // A copy that was ever counted stays counted, on disk and here, until storage says that it's
  // over.
  claim keeps_slots(record.snapshots, old record.snapshots)
  claim not any Store.save(_, earlier) returned _ {
    not keeps_slots(record.snapshots, earlier.snapshots)
  }

  claim before Store.save(_, saved) {
    keeps_slots(saved.snapshots, old record.snapshots)
      and every Store.save(_, earlier) returned _ {
        keeps_slots(saved.snapshots, earlier.snapshots)
      }
  }

  // Only wanted snapshots are copied, and a volume is backed up only if storage says so.
  claim before errands.send(snapshot) { may_be_sent(snapshot, old record.snapshots) }
  claim adds_only_copied(record.backed_up, old record.backed_up)

  // Nor is any other saved for a restart to copy.
  claim before Store.save(_, saved) {
    every snapshot in saved.snapshots {
      if snapshot.stage is :waiting | :copying {
        is_wanted(old record.snapshots, snapshot.volume, snapshot.id)
          or was_collected(snapshot.volume, snapshot.id)
      }
    }
  }

  // A service that's stuck paused stays in the record throughout.
  claim before Store.save(_, saved) {
    identical(saved.pauses, old record.pauses) and identical(saved.stuck, old record.stuck)
  }

  while not tasks.is_canceled() {
    invariant keeps_slots(record.snapshots, old record.snapshots)
    invariant not any Store.save(_, earlier) returned _ {
      not keeps_slots(record.snapshots, earlier.snapshots)
    }

    invariant every snapshot in record.snapshots {
      if snapshot.stage is :waiting | :copying {
        is_wanted(old record.snapshots, snapshot.volume, snapshot.id)
          or was_collected(snapshot.volume, snapshot.id)
      }
    }

    are_all_back = Ledger.are_all_back()
    collect(edit record)
    apply_reports(edit record)
    slots.fill(edit record.snapshots, limits)
    began = Clock.monotonic()
    store.save(record)
    save_time = Clock.monotonic() - began
    has_copies = record.snapshots.any(snapshot => snapshot.stage is :waiting | :copying)
    is_ending = are_all_back and not has_copies

    // Under a rate limit, the cleanup may only delete one snapshot at each attempt.
    if is_ending and record.snapshots.size <= cleanup_attempts { return }

    for snapshot in record.snapshots {
      if snapshot.stage is not :waiting { errands.send(snapshot) }
    }

    if not wait_for_change(is_ending, save_time) { return }
  }
}

// Returns false if only deletions are left, and they've stalled.
fn wait_for_change(is_ending: Bool, save_time: Duration) -> Bool {
  if is_ending {
    if not errands.wait_for_deletion() { return false }
  } else {
    tasks.cancel_when(() => errands.wait_for_free_slot(), () => ledger.wait_for_news())
  }

  errands.wait_for_lull(save_time)
  true
}

fn apply_reports(edit record: Record) {
  claim keeps_slots(record.snapshots, old record.snapshots)
  claim adds_only_copied(record.backed_up, old record.backed_up)
  claim every now in record.snapshots {
    now.stage is :stopping | :unwanted or (old record.snapshots).has(now)
  }

  reports = errands.collect()
  apply(edit record, record.snapshots.map(snapshot => reports.get(snapshot) else News.nothing))
}

// Adds the snapshots that groups have handed over.
pub fn collect(edit record: Record) {
  claim every host: Text {
    slots.in_use(record.snapshots, host) == slots.in_use(old record.snapshots, host)
  }

  claim every was in old record.snapshots { record.snapshots.has(was) }
  claim every now in record.snapshots {
    (old record.snapshots).has(now) or now.stage is :unwanted or was_collected(now.volume, now.id)
  }

  arrived = Ledger.collect()
  if arrived.any(snapshot => snapshot.stage.holds_slot) { panic("a group starts no copies") }
  record.snapshots.append(arrived)
}

// ## The cleanup

// Stops every copy and deletes every snapshot. Those that storage doesn't confirm stay in the
// record.
pub fn abandon_all(storage: Storage, edit record: Record) {
  claim Storage.run_copy never called
  claim keeps_slots(record.snapshots, old record.snapshots)
  claim adds_only_copied(record.backed_up, old record.backed_up)
  claim is_given_up(record.snapshots)

  record.give_up_snapshots()

  // Running copies go first, in case there isn't time for everything.
  record.snapshots.sort_by(snapshot => not snapshot.stage.holds_slot)
  tasks.uncanceled(cleanup_time, () => delete_all(storage, edit record))
}

fn delete_all(storage: Storage, edit record: Record) {
  claim keeps_slots(record.snapshots, old record.snapshots)
  claim adds_only_copied(record.backed_up, old record.backed_up)
  claim if is_given_up(old record.snapshots) { is_given_up(record.snapshots) }

  var retries = backoff.Backoff.new(max_attempts: cleanup_attempts, first_delay: 1s)
  loop {
    invariant keeps_slots(record.snapshots, old record.snapshots)
    invariant adds_only_copied(record.backed_up, old record.backed_up)

    news = tasks.map(
      record.snapshots,
      max_tasks: cleanup_at_once,
      snapshot => delete_at_end(storage, snapshot),
    )
    prove every at, snapshot in record.snapshots {
      news[at] is :nothing | :rate_limited
        or (news[at] is :deleted and delete_at_end(_, snapshot) returned :deleted)
    }

    apply(edit record, news)
    if record.snapshots.is_empty() or not retries.wait() { break }
  }
}

// The cleanup's deletions, which claims tell apart from those that errands make in other tasks.
fn delete_at_end(storage: Storage, snapshot: Snapshot) -> News {
  claim (result is :deleted) == (Storage.delete(_, snapshot.volume, snapshot.id) returned _)
  claim result is :deleted | :nothing | :rate_limited

  errands.delete(storage, snapshot)
}

// ## What both do with storage's answers

// Moves each snapshot on by the news at its position.
fn apply(edit record: Record, news: [News]) {
  require news.size == record.snapshots.size

  // A copy keeps its slot until storage has said that it's over.
  claim every at, snapshot in old record.snapshots {
    if snapshot.stage is :copying | :stopping
        and news[at] is not :copied | :copy_failed | :deleted {
      any now in record.snapshots {
        now.stage is :copying | :stopping and now == Snapshot { ..snapshot, stage: now.stage }
      }
    }
  }

  // No slot is taken here.
  claim if every at, snapshot in old record.snapshots {
    news[at] is not :copy_refused or snapshot.stage is :copying
  } {
    every host: Text {
      slots.in_use(record.snapshots, host) <= slots.in_use(old record.snapshots, host)
    }
  }

  // Only the news of a finished copy adds a backup, and no snapshot becomes wanted again.
  claim every volume in record.backed_up {
    (old record.backed_up).has(volume) or any at, snapshot in old record.snapshots {
      snapshot.volume == volume and news[at] is :copied
    }
  }

  claim every now in record.snapshots {
    now.stage is :stopping | :unwanted or (old record.snapshots).has(now)
  }

  var kept = List<Snapshot>()
  for at, snapshot in record.snapshots {
    if news[at] is :copied { record.backed_up.add(snapshot.volume) }
    stage = match news[at] {
      :nothing | :rate_limited | :running => snapshot.stage
      :copied | :copy_failed => :unwanted
      :copy_refused => :stopping  // An earlier request may have started it.
      :deleted => continue
    }

    kept.push(Snapshot { ..snapshot, stage })
  }

  record.snapshots = kept
}

// ## Terms for the claims, here and in runner.stet

pub spec fn was_collected(volume: Str, id: Str) -> Bool {
  any Ledger.collect() returned snapshots { is_wanted(snapshots, volume, id) }
}

// Whether it's to be deleted, was wanted earlier, or has been handed over since.
pub spec fn may_be_sent(snapshot: Snapshot, earlier: [Snapshot]) -> Bool {
  snapshot.stage is not :copying
    or is_wanted(earlier, snapshot.volume, snapshot.id)
    or was_collected(snapshot.volume, snapshot.id)
}

pub spec fn is_wanted(snapshots: [Snapshot], volume: Str, id: Str) -> Bool {
  any snapshot in snapshots {
    snapshot.volume == volume and snapshot.id == id and snapshot.stage is :waiting | :copying
  }
}

pub spec fn is_given_up(snapshots: [Snapshot]) -> Bool {
  every snapshot in snapshots { snapshot.stage is :stopping | :unwanted }
}

pub spec fn adds_only_copied(now: Set<Name>, earlier: Set<Name>) -> Bool {
  every volume in now { earlier.has(volume) or was_copied(volume) }
}

// Whether an errand reported that storage said so.
pub spec fn was_copied(volume: Str) -> Bool {
  any errands.collect() returned reports {
    any snapshot, news in reports { snapshot.volume == volume and news is :copied }
  }
}

// Whether each copy that `earlier` counts against its host is still counted, or is confirmed over.
pub spec fn keeps_slots(now: [Snapshot], earlier: [Snapshot]) -> Bool {
  every was in earlier {
    if was.stage is :copying | :stopping { is_counted(now, was) or is_over(was) }
  }
}

spec fn is_counted(snapshots: [Snapshot], was: Snapshot) -> Bool {
  any now in snapshots {
    now.stage is :copying | :stopping
      and now.volume == was.volume
      and now.id == was.id
      and now.host == was.host
  }
}

spec fn is_over(was: Snapshot) -> Bool {
  (any delete_at_end(_, snapshot) returned :deleted {
    snapshot.volume == was.volume and snapshot.id == was.id
  })
    or any errands.collect() returned reports {
      any snapshot, news in reports {
        snapshot.volume == was.volume
          and snapshot.id == was.id
          and news is :copied | :copy_failed | :deleted
      }
    }
}
