// Writes and reads a scene's record.json. Its format is written out here, apart from record.stet's
// types, so that a scene can leave a record that this program wouldn't write.
import json { Json }
import time
import server/scenarios { Peers, read_file, write_file }
import /src/fakes { Pause, Site }
import /src/record { Record }
import ./plans { hung_services }

with scenarios, Peers = Site {}

// A field that's none is left out of the file.
pub data RecordFile is Json {
  stet_version: Int? = none,
  control_url: Text? = none,
  storage_url: Text? = none,
  backup: json.RawJson? = none,
  backed_up: List<Text>? = none,
  pauses: List<PauseEntry>? = none,
  stuck: List<ResumeEntry>? = none,
  snapshots: List<SnapshotEntry> = [],
}

pub data PauseEntry is Json {
  id: Text,
  services: List<Text>,
  relies_on: json.RawJson? = none,
  lease_left: time.Seconds? = none,
}

pub data ResumeEntry is Json { id: Text, service: Text, relies_on: List<Text>? = none }
pub data SnapshotEntry is Json { volume: Text, host: Text, id: Text, stage: Text }

pub fn write_record(record: RecordFile) {
  write_file("state/record.json", json.encode(RecordFile { ..record, stet_version: 2 }))
}

// Changes the record that a command has saved.
pub fn edit_record(change: fn(edit RecordFile)) {
  var record = json.decode_strict<RecordFile>(record_text()) catch e {
    panic("the record can't be read: {e}")
  }

  change(edit record)
  write_file("state/record.json", json.encode(record))
}

pub fn record_text() -> Text {
  read_file("state/record.json") else panic("a command saved a record")
}

// The services that the record says may be paused, as the next command would read it.
pub fn recorded_resumes() -> List<Text> {
  saved = json.decode_saved<Record>(record_text()) catch e {
    panic("the record can't be read: {e}")
  }

  (saved.pauses.flat_map(pause => pause.resumes()) + saved.stuck).map(
    resume => Text(resume.service)
  )
}

// Leaves things as a run would that was killed while it paused db. The record is from
// before there were groups.
pub fn leave_services_paused() {
  write_file("state/record.json", `{"pause":{"id":"old","services":["web","api","db","mail"]}}`)
  paused: List<Text> = ["web", "api", "db"]
  Peers.pauses = paused.map(service => Pause { service, id: "old", began: Clock.monotonic() })
}

// Makes it as if the last command had left web paused.
pub fn list_pause_of_web() {
  edit_record(record => record.pauses = [PauseEntry { id: "old", services: ["web"] }])
  Peers.pauses = [Pause { service: "web", id: "old", began: Clock.monotonic() }]
}

// Stuck resumes of services that are named like hung-0, and that rely on nothing.
pub fn hung_resumes(id: Str, count: Size) -> List<ResumeEntry> {
  hung_services(count).map(service => ResumeEntry { id, service, relies_on: [] })
}
