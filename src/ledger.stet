// What the groups' tasks add to the record. One task owns the Record and makes the copies, while
// each group pauses and resumes in a task of its own. Whichever of them saves, both parts are
// written.
import io
import tasks
import ./plan { Name }
import ./record { Pause, Record, Resume, Snapshot }

pub shared port Ledger = Book {
  set_record,
  take_unsaved,
  note_failure,
  failure,
  begin_groups,
  enter,
  hand_over,
  skip,
  has_news,
  has_copy_outside,
  are_all_back,
  collect,
  end_groups,
}

// A group's part of the record.
pub data Entry { pause: Pause, snapshots: List<Snapshot> = [] }

pub type Book {
  record: Record = Record {},  // as its owner last saved it, with what that has collected since
  down: List<Entry> = [],      // the groups that may be paused
  back: Set<Name> = Set(),     // the IDs of those that have been handed over
  stuck: List<Resume> = [],    // what those still owed
  uncollected: List<Snapshot> = [],
  awaited: Int = 0,  // how many groups haven't been handed over or skipped
  is_new: Bool = false,
  is_unsaved: Bool = false,
  save_error: io.Error? = none,
}

pub fn Book.new() -> Book { Book {} }

const changed = tasks.Notify.new()

// ## Saving

fn Book.set_record(edit self, take record: Record) {
  @record = record
  @is_unsaved = true
}

// Returns the whole record, unless another task's save has already covered it.
fn Book.take_unsaved(edit self) -> Record? {
  if not replace(edit @is_unsaved, false) { return none }
  @whole()
}

fn Book.whole(self) -> Record {
  // Nothing is left out, but for a pause that has been handed over.
  claim every pause in @record.pauses { result.pauses.has(pause) or @back.has(pause.id) }
  claim every entry in @down { result.pauses.has(entry.pause) }
  claim result.stuck == @record.stuck + @stuck
  claim every snapshot in @record.snapshots { result.snapshots.has(snapshot) }
  claim identical(result.backed_up, @record.backed_up)

  Record {
    ..@record,
    pauses: @record.pauses.filter(pause => not @back.has(pause.id))
      + @down.map(entry => entry.pause),
    stuck: @record.stuck + @stuck,
    snapshots: @record.snapshots + @uncollected + @down.flat_map(entry => entry.snapshots),
  }
}

fn Book.note_failure(edit self, take error: io.Error) {
  @is_unsaved = true
  @save_error = error
  changed.wake_all()
}

fn Book.failure(self) -> io.Error? { @save_error }

pub fn wait_for_failure() {
  _ = changed.wait_until(forever, () => Ledger.failure() is not none)
}

// ## The groups' side

fn Book.enter(edit self, take entry: Entry) {
  @down.push(entry)
  @is_unsaved = true
}

// Replaces a group's pause with the resumes that it still owes, and lets its copies begin.
fn Book.hand_over(edit self, id: Name, take stuck: List<Resume>, take snapshots: List<Snapshot>) {
  // No other group loses anything.
  claim every entry in old @down { @down.has(entry) or entry.pause.id == id }
  claim @stuck == old @stuck + old stuck

  @down.retain(entry => entry.pause.id != id)
  @back.add(id)
  @stuck.append(stuck)
  @uncollected.append(snapshots)
  @skip()
}

// Stops waiting for one group.
fn Book.skip(edit self) {
  @awaited -= 1
  @is_new = true
  changed.wake_all()
}

// ## The owner's side

fn Book.begin_groups(edit self, count: Size) { @awaited = count }

fn Book.has_news(self) -> Bool { @is_new }

fn Book.has_copy_outside(self, hosts: Set<Text>) -> Bool {
  @uncollected.any(snapshot => snapshot.stage is :waiting and not hosts.has(snapshot.host))
}

fn Book.are_all_back(self) -> Bool { @awaited == 0 }

// Returns the snapshots that have been handed over since the last call.
fn Book.collect(edit self) -> List<Snapshot> {
  @is_new = false
  @record.snapshots.extend(@uncollected)
  replace(edit @uncollected, [])
}

// Replaces the groups' parts with the owner's record, which has all that they left.
fn Book.end_groups(edit self, take record: Record) {
  @set_record(record)
  @back = Set()
  @stuck = []
}

// Returns true once there's something to collect, or one group fewer to wait for.
pub fn wait_for_news(timeout: Duration) -> Bool {
  changed.wait_until(timeout, () => Ledger.has_news())
}

// Returns true once there's a snapshot to collect whose copy could start.
pub fn wait_for_copy(full_hosts: Set<Text>) -> Bool {
  changed.wait_until(forever, () => Ledger.has_copy_outside(full_hosts))
}

pub fn wait_for_all_groups() {
  _ = tasks.uncanceled(forever, () => changed.wait_until(forever, () => Ledger.are_all_back()))
}
