// Copies snapshots to backup storage, and deletes them afterward.
import backoff
import tasks
import ./calls
import ./plan { CopyLimit }
import ./record { Record, Snapshot, Store }
import ./slots
import ./storage { Storage }

// The longest that a command spends on stopping copies and deleting snapshots before it ends.
const cleanup_time = 5m

// Returns when each copy has finished or failed, or when it's canceled. It fails if the record
// can't be saved.
pub fn copy_all(
  storage: Storage,
  store: Store,
  limits: Map<Text, CopyLimit>,
  poll: Duration,
  edit record: Record,
) {
  // No copy is asked for unless the record on disk counts it against its host.
  claim before Storage.run_copy(_, volume, id) {
    last Store.save(_, saved) returned _ and is_copying(saved.snapshots, volume, id)
  }

  // A service that's stuck paused stays in the record throughout.
  claim before Store.save(_, saved) { saved.pause == old record.pause }

  while not tasks.is_canceled() {
    slots.fill(edit record.snapshots, limits)
    store.save(record)
    if not record.snapshots.any(snapshot => snapshot.stage is :waiting | :copying) { return }

    if wait_for_progress(storage, record.snapshots, poll) is some(news) { apply(edit record, news) }
  }
}

spec fn is_copying(snapshots: [Snapshot], volume: Str, id: Str) -> Bool {
  any snapshot in snapshots {
    snapshot.volume == volume and snapshot.id == id and snapshot.stage is :copying
  }
}

// Stops every copy and deletes every snapshot. Those that storage doesn't confirm stay in the
// record.
pub fn abandon_all(storage: Storage, edit record: Record) {
  claim Storage.run_copy never called

  record.give_up_snapshots()

  // Running copies go first, in case there isn't time for everything.
  record.snapshots.sort_by(snapshot => not snapshot.stage.holds_slot)
  tasks.uncanceled(cleanup_time, () => {
    var retries = backoff.Backoff.new(max_attempts: 6, first_delay: 1s)
    loop {
      news = tasks.map(
        record.snapshots,
        max_tasks: calls.max_at_once,
        snapshot => delete(storage, snapshot),
      )
      apply(edit record, news)
      if record.snapshots.is_empty() or not retries.wait() { break }
    }
  })
}

// What one call found out about a snapshot.
type News = nothing | copied | copy_failed | copy_refused | deleted

// Returns each snapshot's news, once there is any. It returns none if it's canceled first.
fn wait_for_progress(storage: Storage, snapshots: [Snapshot], poll: Duration) -> List<News>? {
  claim if result is some(news) { news.size == snapshots.size }

  loop {
    news = ask_about_all(storage, snapshots)
    if news.any(item => item is not :nothing) { return news }
    if tasks.sleep(poll) is not :woke { return none }
  }
}

fn ask_about_all(storage: Storage, snapshots: [Snapshot]) -> List<News> {
  tasks.map(snapshots, max_tasks: calls.max_at_once, snapshot => match snapshot.stage {
    :waiting => News.nothing
    :copying => follow_copy(storage, snapshot)
    :stopping | :unwanted => delete(storage, snapshot)
  })
}

fn follow_copy(storage: Storage, snapshot: Snapshot) -> News {
  // Only storage's word makes a backup, or frees a slot.
  claim (result is :copied) == (Storage.run_copy(_, snapshot.volume, snapshot.id) returned :done)
  claim (result is :copy_failed)
    == (Storage.run_copy(_, snapshot.volume, snapshot.id) returned :failed)
  claim result is not :deleted

  state = storage.run_copy(snapshot.volume, snapshot.id) catch e {
    if e.is_refusal {
      Log.line("storage refused to copy {snapshot.volume}: {e.reason}")
      return :copy_refused
    }

    Log.line("no news of the copy of {snapshot.volume}: {e.reason}")
    return :nothing
  }

  match state {
    :running => :nothing
    :done => {
      Log.line("copied {snapshot.volume}")
      :copied
    }
    :failed => {
      Log.line("the copy of {snapshot.volume} failed")
      :copy_failed
    }
  }
}

fn delete(storage: Storage, snapshot: Snapshot) -> News {
  claim result
    == if Storage.delete(_, snapshot.volume, snapshot.id) returned _ { :deleted } else { :nothing }

  storage.delete(snapshot.volume, snapshot.id) catch e {
    Log.line("couldn't delete the snapshot of {snapshot.volume}: {e.reason}")
    return :nothing
  }

  :deleted
}

fn apply(edit record: Record, news: [News]) {
  require news.size == record.snapshots.size

  // A copy keeps its slot until storage has said that it's over.
  claim every at, snapshot in old record.snapshots {
    if snapshot.stage is :copying | :stopping and news[at] is :nothing | :copy_refused {
      any now in record.snapshots {
        now.stage is :copying | :stopping and now == Snapshot { ..snapshot, stage: now.stage }
      }
    }
  }

  var kept = List<Snapshot>()
  for at, snapshot in record.snapshots {
    if news[at] is :copied { record.backed_up.add(snapshot.volume) }
    stage = match news[at] {
      :nothing => snapshot.stage
      :copied | :copy_failed => :unwanted
      :copy_refused => :stopping  // An earlier request may have started it.
      :deleted => continue
    }

    kept.push(Snapshot { ..snapshot, stage })
  }

  record.snapshots = kept
}
