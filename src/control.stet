// The web service that pauses and resumes services (PROTOCOL.md). Each call fails with a
// calls.Failure unless it's confirmed.
import web
import ./calls

pub type Control { api: web.Client, pub readonly url: Text }

pub fn Control.from_env(timeout: Duration) -> Control {
  api = web.from_env(url: "CONTROL_URL", bearer: "CONTROL_TOKEN")
  Control { api: web.Client { ..api, timeout }, url: calls.url_from_env("CONTROL_URL") }
}

pub fn Control.pause(self, service: Str, id: Str) {
  claim succeeds == (calls.state(_, "PUT") returned "paused")

  // If any attempt may have worked, then so may the pause.
  claim if fails calls.Failure { may_have_worked: false, .. } {
    calls.state never returned _
      and calls.state never failed calls.Failure { may_have_worked: true, .. }
  }

  calls.with_retries(() => calls.confirm(@api, "PUT", "/services/{service}/pauses/{id}", "paused"))
}

// Makes one attempt. The caller keeps trying for as long as it takes.
pub fn Control.resume(self, service: Str, id: Str) {
  claim succeeds == (calls.state(_, "DELETE") returned "resumed")

  calls.confirm(@api, "DELETE", "/services/{service}/pauses/{id}", "resumed")
}
