// The web service that takes and copies snapshots (PROTOCOL.md). Each call fails with a
// calls.Failure unless it's confirmed. It makes one attempt, and leaves any more to its caller.
import json
import web
import ./calls
import ./plan { Volume }

pub type Storage { api: web.Client, pub readonly url: Text }
pub type CopyState = running | done | failed

pub fn Storage.from_env(timeout: Duration) -> Storage {
  api = web.from_env(url: "STORAGE_URL", bearer: "STORAGE_TOKEN")
  Storage { api: web.Client { ..api, timeout }, url: calls.url_from_env("STORAGE_URL") }
}

pub fn Storage.open_lease(self, id: Str, seconds: Int) {
  claim succeeds == (calls.state(_, "PUT") returned "open")

  body = json.object().put("seconds", seconds).finish()
  calls.confirm(@api, "PUT", "/leases/{id}", "open", :json(body))
}

pub fn Storage.end_lease(self, id: Str) {
  claim succeeds == (calls.state(_, "DELETE") returned "ended")

  calls.confirm(@api, "DELETE", "/leases/{id}", "ended")
}

pub fn Storage.snapshot(self, volume: Volume, id: Str) {
  claim succeeds == (calls.state(_, "PUT") returned "taken")

  calls.confirm(@api, "PUT", "/volumes/{volume.name}/snapshots/{id}", "taken")
}

// Starts the snapshot's copy, unless it has been started, and returns how it stands.
pub fn Storage.run_copy(self, volume: Str, id: Str) -> CopyState {
  claim if succeeds { calls.state(_, "PUT") returned result.name }

  CopyState.from_name(calls.state(@api, "PUT", "/volumes/{volume}/snapshots/{id}/copy"))
    else fail calls.Failure { reason: "the answer had an unknown state" }
}

// Deletes the snapshot, which stops its copy.
pub fn Storage.delete(self, volume: Str, id: Str) {
  claim succeeds == (calls.state(_, "DELETE") returned "deleted")

  calls.confirm(@api, "DELETE", "/volumes/{volume}/snapshots/{id}", "deleted")
}
