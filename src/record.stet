// The recovery record. Whatever would have to be undone after a crash is saved here before it's
// asked for, so the record may list more than happened, and never less.
import io
import json { Json }
import tasks
import ./plan { Name }

pub data Record { pause: Pause? = none }

pub Record is Json { is_saved = true }

// `services` are those that may be paused, in the order of their pauses.
pub data Pause { id: Name, services: List<Name> }

// The folder that holds the record. Only one command at a time can have it open.
pub type Store { folder: Path, lock: io.Lock }

// Fails with `:busy` if another command has it open.
pub fn Store.open(folder: Path) -> Store { Store { folder, lock: io.lock("{folder}/", 0s) } }

pub fn Store.load(self) -> Record {
  saved = io.read("{@folder}/record.json") catch io.Error { reason: :missing, .. } {
    return Record {}
  }

  json.decode_saved<Record>(saved)
}

// A save goes through even after a signal, or once the window has closed.
pub fn Store.save(self, record: Record) {
  tasks.uncanceled(forever, () => io.save("{@folder}/record.json", json.encode(record)))
}
