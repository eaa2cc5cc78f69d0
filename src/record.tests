// The saves that the groups and the record's owner share, through the ledger.
import system { FakeDisk }
import ./ledger { Book }

with Fs, Disk, FileInfo, FileControl = FakeDisk.new(), Ledger = Book(), Writer = new_writer()

fn new_store() -> Store {
  Store.create("state")
  Store.open("state")
}

fn entry_for(group: Int, stage: Stage) -> Entry {
  id: Name = "group{group}"
  Entry {
    pause: Pause { id, services: ["web", "db"] },
    snapshots: [Snapshot { volume: "tables", host: "east", id, stage }],
  }
}

// Returns whether the save succeeded.
fn save_and_check_group(store: Store, group: Int) -> Bool {
  entry = entry_for(group, :unwanted)
  store.save_group(entry) catch _ { return false }
  expect Fs.files.get("state/record.json") is some(saved)
    and json.decode_saved<Record>(saved).pauses.has(entry.pause)
  true
}

// While the first group writes, the others enter, so the second's write covers them all.
test "a failed save is done for none of the groups that it covered" {
  store = new_store()
  Fs.free_bytes = 0
  expect tasks.map_index(4, group => save_and_check_group(store, group)) == [false; 4]
}

test "whatever fails, a group whose save succeeds is on the disk" {
  store = new_store()
  expect simulate(() => tasks.map_index(4, group => save_and_check_group(store, group))).size == 4
}

type Step =
  | save_group
  | hand_over(which: u8, is_stuck: Bool)
  | collect
  | save(has_deleted_one: Bool)
  | end_groups
  | set_disk(is_full: Bool)

type Steps = List<Step> where it.size <= 30

fn in_order(take record: Record) -> Record {
  record.snapshots.sort_by(snapshot => snapshot.id)
  record
}

// The model is one record, which everybody changes directly.
test "each save writes all that the groups and the owner have, whoever makes it" (steps: Steps) {
  store = new_store()
  var owned = Record { pauses: [Pause { id: "earlier", services: ["mail"] }] }
  var model = copy owned
  store.save(owned)
  for at, step in steps {
    match step {
      :save_group => {
        entry = entry_for(at, :unwanted)
        model.pauses.push(entry.pause)
        model.snapshots.extend(entry.snapshots)
        store.save_group(entry) catch io.Error { reason: :full, .. } { continue }
      }
      :hand_over(which, is_stuck) => {
        if model.pauses.is_empty() { continue }
        pause = model.pauses.remove(Int(which) % model.pauses.size)
        stuck = pause.resumes().filter(_ => is_stuck)
        model.stuck.extend(stuck)
        for edit snapshot in model.snapshots {
          if snapshot.id == pause.id { snapshot.stage = :waiting }
        }

        Ledger.hand_over(
          pause.id,
          stuck,
          model.snapshots.filter(snapshot => snapshot.id == pause.id),
        )
      }
      :collect => {
        owned.snapshots.append(Ledger.collect())
        expect in_order(owned).snapshots
          == in_order(model).snapshots.filter(snapshot => snapshot.stage is :waiting)
      }
      :save(has_deleted_one) => {
        if has_deleted_one and owned.snapshots.pop() is some(deleted) {
          model.snapshots.retain(snapshot => snapshot != deleted)
        }

        store.save(owned) catch io.Error { reason: :full, .. } { continue }
      }
      :end_groups => if model.pauses.is_empty() {
        owned.pauses = []
        owned.stuck = model.stuck
        Ledger.end_groups(owned)
      }
      :set_disk(is_full) => Fs.free_bytes = if is_full { 0 } else { 1_000_000 }
    }

    if step is :save_group | :save(_) { expect in_order(store.load()) == in_order(model) }
  }
}
