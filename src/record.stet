// The recovery record. Whatever would have to be undone after a crash is saved here before it's
// asked for, so the record may list more than happened, and never less.
import cores
import io
import json { Json }
import semaphore
import tasks
import time
import ./ledger { Entry, Ledger }
import ./plan { Name, Volume }

pub data Record {
  // The web services that the rest is about. An older program's record doesn't say.
  control_url: Text? = none,
  storage_url: Text? = none,
  backup: Backup? = none,
  backed_up: Set<Name> = Set(),  // the volumes that this backup has finished
  pauses: List<Pause> = [],      // one for each group that may be down
  stuck: List<Resume> = [],      // what's still owed of earlier pauses, in the order of the resumes
  snapshots: List<Snapshot> = [],
}

pub Record is Json {
  is_saved = true
  version = 2

  fn upgrade(take old: RecordV1) -> Record {
    Record {
      control_url: old.control_url,
      storage_url: old.storage_url,
      backup: old.backup,
      backed_up: old.backed_up,
      pauses: if old.pause is some(pause) { [pause] } else { [] },
      stuck: old.stuck,
      snapshots: old.snapshots,
    }
  }
}

// The record from when the whole plan was one pause.
data RecordV1 {
  control_url: Text? = none,
  storage_url: Text? = none,
  backup: Backup? = none,
  backed_up: Set<Name> = Set(),
  pause: Pause? = none,
  stuck: List<Resume> = [],
  snapshots: List<Snapshot> = [],
}

pub RecordV1 is Json

// Runs with the same window and the same plan work on the same backup.
pub data Backup { until_ms: Int, plan_digest: Text }

pub data Pause {
  id: Name,
  // Those that may be paused, in the order of their pauses.
  services: List<Name>,
  // What each service relies on, which still orders the resumes once one of them is stuck.
  relies_on: Map<Name, List<Name>> = Map(),
  // If a snapshot request may be on its way, the longest that storage could still act on it.
  lease_left: time.Seconds? = none,
}

// A resume that's stuck, or was held up by one. If `relies_on` is none, it may rely on any service.
pub data Resume { service: Name, id: Name, relies_on: List<Name>? }

pub fn Record.owes_resumes(self) -> Bool {
  not @stuck.is_empty() or @pauses.any(pause => not pause.services.is_empty())
}

pub fn Record.is_tidy(self) -> Bool { not @owes_resumes() and @snapshots.is_empty() }

pub spec fn Pause.lists(self, service: Str, id: Str) -> Bool {
  @id == id and any listed in @services { listed == service }
}

pub spec fn lists_resume(resumes: [Resume], service: Str, id: Str) -> Bool {
  any resume in resumes { resume.service == service and resume.id == id }
}

// The resumes that it's owed, in order.
pub fn Pause.resumes(self) -> List<Resume> {
  claim every service in @services { lists_resume(result, service, @id) }

  @services.reversed()
    .map(service => Resume { service, id: @id, relies_on: @relies_on.get(service) })
}

pub fn Record.strike_off(edit self, resumed: [Resume]) {
  claim every resume in old @stuck { @stuck.has(resume) or resumed.has(resume) }
  claim every resume in @stuck { (old @stuck).has(resume) and not resumed.has(resume) }
  claim identical(self, Record { ..old self, stuck: @stuck })

  @stuck.retain(resume => not resumed.has(resume))
}

// A snapshot that storage may hold.
pub data Snapshot { volume: Name, host: Name, id: Name, stage: Stage }

// A copy counts against its host's limit from before it's asked for, until storage confirms its
// end.
pub table Stage | holds_slot: Bool {
  waiting       | false  // It's confirmed, and its copy hasn't been asked for.
  copying       | true   // Its copy may be running.
  stopping      | true   // Its copy may be running, and it's to be deleted.
  unwanted      | false  // It has no copy running, and is to be deleted.
}

pub fn Snapshot.of(volume: Volume, id: Name, stage: Stage) -> Snapshot {
  Snapshot { volume: volume.name, host: volume.host, id, stage }
}

fn is_other_url(recorded: Text?, given: Text?) -> Bool {
  recorded is not none and given is not none and recorded != given
}

// Notes the URLs in use. Unless the web services have moved, other URLs begin a new backup.
pub fn Record.take_urls(edit self, control_url: Text, storage_url: Text?, have_moved: Bool) {
  is_other = is_other_url(@control_url, control_url) or is_other_url(@storage_url, storage_url)
  if is_other and not have_moved {
    @backup = none
    @backed_up = Set()
  }

  @control_url = control_url
  if storage_url is not none { @storage_url = storage_url }
}

// Carries on with the record's backup if it's this one, and otherwise gives that up.
pub fn Record.begin(edit self, backup: Backup) {
  // Another backup's volumes and snapshots never count toward this one.
  claim if old @backup != backup {
    @backed_up.is_empty()
      and every snapshot in @snapshots { snapshot.stage is :stopping | :unwanted }
  }

  // What an earlier run paused is still owed a resume.
  claim identical(@pauses, old @pauses) and @stuck == old @stuck

  if @backup == backup { return }
  @backup = backup
  @backed_up = Set()
  @give_up_snapshots()
}

// Marks every snapshot to be deleted. A copy keeps its slot until that's confirmed.
pub fn Record.give_up_snapshots(edit self) {
  claim @snapshots.size == (old @snapshots).size
  claim every at, was in old @snapshots {
    @snapshots[at] == Snapshot {
      ..was,
      stage: if was.stage is :copying | :stopping { :stopping } else { :unwanted },
    }
  }

  for edit snapshot in @snapshots {
    snapshot.stage = if snapshot.stage.holds_slot { :stopping } else { :unwanted }
  }
}

// The folder that holds the record. Only one command at a time can have it open.
pub type Store { folder: Path, lock: io.Lock }

// Makes the folder if it's missing. One that's there isn't synced, since a failing disk mustn't
// hold up the resumes that its record is owed.
pub fn Store.create(folder: Path) {
  if not io.exists(folder) { io.make_folders(folder) }
}

// Fails with `:busy` if another command has it open.
pub fn Store.open(folder: Path) -> Store { Store { folder, lock: io.lock("{folder}/", 0s) } }

pub fn Store.load(self) -> Record {
  saved = io.read("{@folder}/record.json") catch io.Error { reason: :missing, .. } {
    return Record {}
  }

  json.decode_saved<Record>(saved)
}

// Makes the folder itself survive a power cut, since whoever made it may not have.
pub fn Store.sync_folder(self) { tasks.uncanceled(forever, () => io.sync_parent(@folder)) }

// Saves the record, along with what the groups have added to it.
pub fn Store.save(self, record: Record) {
  claim before Ledger.set_record(given) { identical(given, record) }
  claim before Store.write(_) { Ledger.set_record called }
  claim succeeds == (Store.write returned _)

  Ledger.set_record(record)
  @write()
}

// Adds a group that's about to be paused to what was last saved.
pub fn Store.save_group(self, entry: Entry) {
  claim before Ledger.enter(given) { identical(given, entry) }
  claim before Store.write(_) { Ledger.enter called }
  claim succeeds == (Store.write returned _)

  Ledger.enter(entry)
  @write()
}

// Saves take turns, so that an older record can't replace a newer one.
pub shared port Writer = semaphore.Semaphore

pub fn new_writer() -> semaphore.Semaphore { semaphore.Semaphore.new(1) }

// A save goes through even after a signal, or once the window has closed. A disk that hangs doesn't
// hold up the other tasks, which may have services paused.
fn Store.write(self) {
  // It writes the ledger's whole record, and nothing else.
  claim before io.save(_, bytes) {
    last Ledger.take_unsaved() returned some(whole) and bytes == json.encode(whole).bytes
  }

  // It only succeeds if that worked, or no save was due. The ledger hears of any failure.
  claim if succeeds { io.save returned _ or Ledger.take_unsaved returned none }
  claim after io.save failed _ { Ledger.note_failure called }

  tasks.uncanceled(forever, () => semaphore.with_permit(Writer, () => {
    whole = Ledger.take_unsaved() else return
    path: Path = "{@folder}/record.json"
    encoded = json.encode(whole)
    cores.without_blocking(() => io.save(path, encoded)) catch io.Error(e) {
      Ledger.note_failure(e)
      fail e
    }
  })) catch e {
    io.Error(error) = e else panic("nothing can cancel a save")
    fail error
  }
}
