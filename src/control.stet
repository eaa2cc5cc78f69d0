// The web service that pauses and resumes services (PROTOCOL.md). Each call fails with a
// calls.Failure unless it's confirmed.
import web
import ./calls

pub type Control { api: web.Client }

pub fn Control.from_env(timeout: Duration) -> Control {
  api = web.from_env(url: "CONTROL_URL", bearer: "CONTROL_TOKEN")
  Control { api: web.Client { ..api, timeout } }
}

pub fn Control.pause(self, service: Str, id: Str) {
  calls.with_retries(() => calls.confirm(@api, "PUT", "/services/{service}/pauses/{id}", "paused"))
}

// Makes one attempt. The caller keeps trying for as long as it takes.
pub fn Control.resume(self, service: Str, id: Str) {
  calls.confirm(@api, "DELETE", "/services/{service}/pauses/{id}", "resumed")
}
