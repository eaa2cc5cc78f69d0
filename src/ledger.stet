// What the groups' tasks add to the record. One task owns the Record and makes the copies, while
// each group pauses and resumes in a task of its own. Whichever of them saves, both parts are
// written.
//
// A proof can't follow a value through a shared port. So the claims here say what a Book keeps,
// whatever the order of the calls, and those in runner.stet and record.stet say what it's given.
import io
import tasks
import ./plan { Name }
import ./record { Pause, Record, Resume, Snapshot }

pub shared port Ledger = Book {
  set_record,
  take_unsaved,
  note_failure,
  failure,
  begin_groups,
  enter,
  hand_over,
  skip,
  has_news,
  are_all_back,
  collect,
  end_groups,
}

// A group's part of the record.
pub data Entry { pause: Pause, snapshots: List<Snapshot> = [] }

pub type Book {
  record: Record = Record {},  // as its owner last saved it, with what that has collected since
  down: List<Entry> = [],      // the groups that may be paused
  back: Set<Name> = Set(),     // the IDs of those that have been handed over
  stuck: List<Resume> = [],    // what those still owed
  uncollected: List<Snapshot> = [],
  awaited: Int = 0,  // how many groups haven't been handed over or skipped
  is_new: Bool = false,
  is_unsaved: Bool = false,
  save_error: io.Error? = none,
}
  // A pause stays until its group is handed over, and what that still owed stays until the owner's
  // record takes its place.
  claim every method except [hand_over] {
    (every entry in old @down { @down.has(entry) }) and every id in @back { (old @back).has(id) }
  }

  claim every method except [hand_over, end_groups] { @stuck == old @stuck }
  claim every method except [set_record, end_groups] {
    identical(@record, Record { ..old @record, snapshots: @record.snapshots })
  }

  // Snapshots only come in by `hand_over`, and only move on by `collect`.
  claim every method except [hand_over, collect] { @uncollected == old @uncollected }
  claim every method except [set_record, end_groups, collect] {
    @record.snapshots == old @record.snapshots
  }

  // A save stays due until some task takes the record to write it.
  claim every method except [take_unsaved] {
    if old @is_unsaved { @is_unsaved }
  }

pub fn Book.new() -> Book {
  claim result.uncollected.is_empty() and result.back.is_empty()

  Book {}
}

const changed = tasks.Notify.new()

// ## Saving

fn Book.set_record(edit self, take record: Record) {
  claim identical(@record, old record) and @is_unsaved

  @record = record
  @is_unsaved = true
}

// Returns the whole record, unless another task's save has already covered it.
fn Book.take_unsaved(edit self) -> Record? {
  claim (result is not none) == old @is_unsaved
  claim if result is some(whole) { (old self).is_all_in(whole) }

  // Nor is a snapshot added or changed, which a restart could take for a confirmed one.
  claim if result is some(whole) {
    every snapshot in whole.snapshots {
      @record.snapshots.has(snapshot)
        or @uncollected.has(snapshot)
        or any entry in @down { entry.snapshots.has(snapshot) }
    }
  }

  if not replace(edit @is_unsaved, false) { return none }
  @whole()
}

// Whether nothing is left out, but for a pause that has been handed over.
spec fn Book.is_all_in(self, whole: Record) -> Bool {
  (every pause in @record.pauses { whole.pauses.has(pause) or @back.has(pause.id) })
    and (every entry in @down {
      whole.pauses.has(entry.pause)
        and every snapshot in entry.snapshots { whole.snapshots.has(snapshot) }
    })
    and whole.stuck == @record.stuck + @stuck
    and (every snapshot in @record.snapshots { whole.snapshots.has(snapshot) })
    and (every snapshot in @uncollected { whole.snapshots.has(snapshot) })
    and identical(whole.backed_up, @record.backed_up)
}

fn Book.whole(self) -> Record {
  claim @is_all_in(result)

  Record {
    ..@record,
    pauses: @record.pauses.filter(pause => not @back.has(pause.id))
      + @down.map(entry => entry.pause),
    stuck: @record.stuck + @stuck,
    snapshots: @record.snapshots + @uncollected + @down.flat_map(entry => entry.snapshots),
  }
}

fn Book.note_failure(edit self, take error: io.Error) {
  // Any other task that the failed write covered has to make its own.
  claim @is_unsaved

  @is_unsaved = true
  @save_error = error
  changed.wake_all()
}

fn Book.failure(self) -> io.Error? { @save_error }

pub fn wait_for_failure() {
  _ = changed.wait_until(forever, () => Ledger.failure() is not none)
}

// ## The groups' side

fn Book.enter(edit self, take entry: Entry) {
  claim @down.has(old entry) and @is_unsaved

  @down.push(entry)
  @is_unsaved = true
}

// Replaces a group's pause with the resumes that it still owes, and lets its copies begin.
fn Book.hand_over(edit self, id: Name, take stuck: List<Resume>, take snapshots: List<Snapshot>) {
  // No other group loses anything.
  claim every entry in old @down { @down.has(entry) or entry.pause.id == id }
  claim every other in @back { (old @back).has(other) or other == id }
  claim @stuck == old @stuck + old stuck
  claim @uncollected == old @uncollected + old snapshots

  @down.retain(entry => entry.pause.id != id)
  @back.add(id)
  @stuck.append(stuck)
  @uncollected.append(snapshots)
  @skip()
}

// Stops waiting for one group.
fn Book.skip(edit self) {
  @awaited -= 1
  @is_new = true
  changed.wake_all()
}

// ## The owner's side

fn Book.begin_groups(edit self, count: Size) { @awaited = count }

fn Book.has_news(self) -> Bool { @is_new }

fn Book.are_all_back(self) -> Bool { @awaited == 0 }

// Returns the snapshots that have been handed over since the last call.
fn Book.collect(edit self) -> List<Snapshot> {
  claim result == old @uncollected and @uncollected.is_empty()

  // A group may save before the owner does, so they're kept for that.
  claim @record.snapshots == old @record.snapshots + result

  @is_new = false
  @record.snapshots.extend(@uncollected)
  replace(edit @uncollected, [])
}

// Replaces the groups' parts with the owner's record, which has all that they left.
fn Book.end_groups(edit self, take record: Record) {
  claim identical(@record, old record)

  @record = record
  @back = Set()
  @stuck = []
}

// Waits until there's something to collect, or one group fewer to wait for.
pub fn wait_for_news() { _ = changed.wait_until(forever, () => Ledger.has_news()) }

pub fn wait_for_all_groups() {
  _ = tasks.uncanceled(forever, () => changed.wait_until(forever, () => Ledger.are_all_back()))
}
