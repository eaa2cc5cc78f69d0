// Asks storage about each snapshot in a task of its own, so that none waits for another's answers.
//
// An *errand* is such a task's job, which is to see one snapshot's copy through, or to delete it.
// The *copy loop* (`copying.send_errands`) decides what's due, and keeps the record up to date. The
// two sides only meet at a shared *desk*:
// 1. The copy loop saves the record, and then leaves each snapshot that has work due at the desk.
// 2. `run_all` takes it from there, and starts its errand.
// 3. The errand calls storage until the snapshot has moved on a stage, and leaves a report at the
//    desk.
// 4. The copy loop collects the reports, and goes back to step 1. So a snapshot that has been
//    copied is then sent on a second errand, to be deleted.
//
// As with the ledger, a proof can't follow a value through the desk. So the claims here say what
// the desk keeps and what it's given, and those in copying.stet say what the copy loop sends.
import tasks
import ./copy_lanes { Purpose }
import ./pacing { Pace }
import ./record { Snapshot }
import ./storage { Storage }

// How long a free slot may wait for more reports to share its save.
const longest_gathering = 250ms

// What one call found out about a snapshot.
pub table News | ends_errand: Bool {
  nothing      | false
  rate_limited | false
  running      | false
  copied       | true
  copy_failed  | true
  copy_refused | true
  deleted      | true
}

// Whether storage really said this of the snapshot.
spec fn is_true_of(news: News, snapshot: Snapshot) -> Bool {
  match news {
    :nothing | :rate_limited | :running => true
    :copied => snapshot.stage is :copying
      and Storage.run_copy(_, snapshot.volume, snapshot.id) returned :done
    :copy_failed => Storage.run_copy(_, snapshot.volume, snapshot.id) returned :failed
    :copy_refused => snapshot.stage is :copying
    :deleted => Storage.delete(_, snapshot.volume, snapshot.id) returned _
  }
}

// ## The desk

pub shared port Desk = DeskState {
  add,
  next,
  report,
  note_failed_call,
  has_reports,
  has_free_slot,
  has_failed_call,
  collect,
}

pub type DeskState {
  open: Set<Snapshot> = Set(),  // those that were sent, until their reports are collected
  unstarted: Deque<Snapshot> = Deque(),
  reports: Map<Snapshot, News> = Map(),
  failed_call: Bool = false,  // since the reports were last collected
}
  // Errands only come in by `add`, and reports by `report`.
  claim every method except [add, next] { identical(@unstarted, old @unstarted) }
  claim every method except [report, collect] { identical(@reports, old @reports) }

  // An errand stays open until its report is collected, so it's never run twice at once.
  claim every method {
    every snapshot in old @open { @open.has(snapshot) or (old @reports).has(snapshot) }
  }

  claim every method except [add, collect] { identical(@open, old @open) }

pub fn DeskState.new() -> DeskState {
  claim result.unstarted.is_empty() and result.reports.is_empty()

  DeskState {}
}

const added = tasks.Notify.new()
const reported = tasks.Notify.new()

fn DeskState.add(edit self, snapshot: Snapshot) {
  claim every was in old @open { @open.has(was) }
  claim @open.has(snapshot)
  claim @unstarted.items()
    == if (old @open).has(snapshot) {
      (old @unstarted).items()
    } else {
      (old @unstarted).items() + [snapshot]
    }

  if @open.has(snapshot) { return }
  @open.add(snapshot)
  @unstarted.push_back(snapshot)
  added.wake_all()
}

fn DeskState.next(edit self) -> Snapshot? {
  claim (old @unstarted).items()
    == if result is some(snapshot) { [snapshot] + @unstarted.items() } else { @unstarted.items() }

  @unstarted.pop_front()
}

fn DeskState.report(edit self, snapshot: Snapshot, news: News) {
  claim every other: Snapshot {
    @reports.get(other) == if other == snapshot { news } else { (old @reports).get(other) }
  }

  @reports[snapshot] = news
  reported.wake_all()
}

fn DeskState.note_failed_call(edit self) {
  @failed_call = true
  reported.wake_all()
}

fn DeskState.has_failed_call(self) -> Bool { @failed_call }

fn DeskState.has_reports(self) -> Bool { not @reports.is_empty() }

fn DeskState.has_free_slot(self) -> Bool {
  @reports.any((snapshot, _) => snapshot.stage.holds_slot)
}

fn DeskState.collect(edit self) -> Map<Snapshot, News> {
  claim identical(result, old @reports) and @reports.is_empty()

  for snapshot, _ in @reports { @open.swap_remove(snapshot) }
  @failed_call = false
  replace(edit @reports, Map())
}

// ## The copy loop's side

// Has the snapshot's copy seen through if it's `:copying`, and otherwise has it deleted. It does
// nothing if that errand has been sent already.
pub fn send(snapshot: Snapshot) {
  claim before Desk.add(given) { given == snapshot }

  Desk.add(snapshot)
}

// Returns what has been reported since the last call.
pub fn collect() -> Map<Snapshot, News> {
  claim last Desk.collect() returned reports and identical(reports, result)
  claim every snapshot, news in result { snapshot.stage is :copying or news is :deleted }

  reports = Desk.collect()
  if reports.any((snapshot, news) => snapshot.stage is not :copying and news is not :deleted) {
    panic("any other errand is a deletion")
  }

  reports
}

// Waits for a report about a snapshot that holds a slot. The others can wait for the next save.
pub fn wait_for_free_slot() { _ = reported.wait_until(forever, () => Desk.has_free_slot()) }

// For when only deletions are left. Returns false if they've stalled, so that one has failed and
// none is confirmed for as long as a retry may be put off.
pub fn wait_for_deletion() -> Bool {
  _ = reported.wait_until(pacing.longest_retry_delay, () => Desk.has_reports())
  _ = reported.wait_until(forever, () => Desk.has_reports() or Desk.has_failed_call())
  Desk.has_reports()
}

// Lets reports gather while they keep coming, since a large record is slow to save for each few.
pub fn wait_for_lull(save_time: Duration) {
  // A wait that brings no report is wasted, so it's kept to a tenth of the save that it might have
  // spared. A small record is quick to save, and hardly waits at all.
  lull = save_time / 10
  tasks.limit_waits(longest_gathering, () => {
    while reported.wait(lull) is :woke {}
  })
}

// ## The errands' side

// Runs the errands as they're sent, until it's canceled.
pub fn run_all(storage: Storage, poll: Duration) {
  tasks.workers(
    max_tasks: tasks.unlimited,
    () => added.wait_for_item(() => Desk.next()),
    snapshot => run(storage, snapshot, poll),
  )
}

fn run(storage: Storage, snapshot: Snapshot, poll: Duration) {
  // It only asks for the copy that it was sent for, and not once it has reported.
  claim before Storage.run_copy(_, volume, id) {
    snapshot.stage is :copying
      and volume == snapshot.volume
      and id == snapshot.id
      and Desk.report never called
  }

  claim before Desk.report(about, news) { about == snapshot and is_true_of(news, snapshot) }

  var pace = Pace(if snapshot.stage.holds_slot { :start } else { :deletion }, poll)
  loop {
    news = copy_lanes.in_lane(
      pace.purpose,
      snapshot.host,
      () => ask(storage, snapshot, pace.purpose),
    ) else return
    if news.ends_errand { return Desk.report(snapshot, news) }
    if news is not :running { Desk.note_failed_call() }
    if tasks.sleep(pace.follow(news)) is not :woke { return }
  }
}

fn ask(storage: Storage, snapshot: Snapshot, purpose: Purpose) -> News {
  sent_at = Clock.monotonic()
  news = if snapshot.stage is :copying {
    follow_copy(storage, snapshot)
  } else {
    delete(storage, snapshot)
  }

  if news is :rate_limited { pacing.wait_out_429(purpose, sent_at) }
  news
}

fn follow_copy(storage: Storage, snapshot: Snapshot) -> News {
  // Only storage's word makes a backup, or frees a slot.
  claim (result is :copied) == (Storage.run_copy(_, snapshot.volume, snapshot.id) returned :done)
  claim (result is :copy_failed)
    == (Storage.run_copy(_, snapshot.volume, snapshot.id) returned :failed)
  claim result is not :deleted

  state = storage.run_copy(snapshot.volume, snapshot.id) catch e {
    if e.is_refusal {
      Log.line("storage refused to copy {snapshot.volume}: {e.reason}")
      return :copy_refused
    }

    if not tasks.is_canceled() {
      Log.line("no news of the copy of {snapshot.volume}: {e.reason}")
    }

    return if e.is_rate_limited { :rate_limited } else { :nothing }
  }

  match state {
    :running => :running
    :done => {
      Log.line("copied {snapshot.volume}")
      :copied
    }
    :failed => {
      Log.line("the copy of {snapshot.volume} failed")
      :copy_failed
    }
  }
}

pub fn delete(storage: Storage, snapshot: Snapshot) -> News {
  claim (result is :deleted) == (Storage.delete(_, snapshot.volume, snapshot.id) returned _)
  claim result is :deleted | :nothing | :rate_limited

  storage.delete(snapshot.volume, snapshot.id) catch e {
    if not tasks.is_canceled() {
      Log.line("couldn't delete the snapshot of {snapshot.volume}: {e.reason}")
    }

    return if e.is_rate_limited { :rate_limited } else { :nothing }
  }

  :deleted
}
