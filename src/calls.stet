// What the two web services have in common: how a call is confirmed, and when it's tried again.
import backoff
import codec
import json { Json }
import settings
import sha256
import web

pub const max_attempts = 4

// A call that wasn't confirmed.
pub data Failure {
  reason: Text,
  may_have_worked: Bool = true,
  is_refusal: Bool = false,  // Sending it again wouldn't help.
  was_answered: Bool = true,
  is_rate_limited: Bool = false,
}

data Reply is Json { state: Text }

// The URL in this setting, as it's recorded, compared and shown. std refuses one with a password.
// A query could hold a token, so a digest stands in for it.
pub fn url_from_env(name: Literal) -> Text {
  url = settings.text(name) else fail settings.invalid(name, "it isn't set")
  (base, rest) = url.trim_suffix("/").cut('?')
  query = rest else return base
  "{base.trim_suffix("/")}?{codec.hex(sha256.sha256(query)[..8])}"
}

// Sends a request, and returns the state that the service reports.
pub fn state(api: web.Client, method: Str, path: Url, body: web.Body = :empty) -> Text {
  // Only a 200 reports a state, and it's the one in that answer's body.
  claim if succeeds {
    any web.Client.send(_, sent_path, request) returned :response(response) {
      sent_path == path
        and request.method == method
        and response.status == 200
        and any json.decode<Reply>(source) returned decoded {
          source == response.body and decoded.state == result
        }
    }
  }

  // A call is only taken to have done nothing if it was never sent, or was refused for good.
  claim if fails Failure { may_have_worked: false, .. } {
    every web.Client.send(_, _, _) returned sent { is_unsent_or_refused(sent) }
  }

  sent = api.send(path, web.Request { method, body })
  if sent is :not_sent(_) | :invalid(_) {
    fail Failure { reason: sent.describe(), may_have_worked: false, was_answered: false }
  }

  if sent.status() is some(status) and status != 200 {
    is_refusal = status is 400..=499 and status is not 408 | 429
    fail Failure {
      reason: "the answer had status {status}",
      // `shows_not_done` alone trusts a Retry-After, but it knows if the client sent this twice.
      may_have_worked: not (is_refusal and sent.shows_not_done()),
      is_refusal,
      is_rate_limited: status == 429,
    }
  }

  :response(response) = sent else fail Failure { reason: sent.describe(), was_answered: false }
  reply = json.decode<Reply>(response.body) catch e {
    fail Failure { reason: "the answer couldn't be read: {e}" }
  }

  reply.state
}

// A request may arrive twice, so a 408 or a 429 says nothing of its other arrival (PROTOCOL.md).
spec fn is_unsent_or_refused(sent: web.SendResult) -> Bool {
  sent is :not_sent(_) | :invalid(_) or sent.status() is some(400..=407 | 409..=428 | 430..=499)
}

// Sends a request, and fails unless the service reports the expected state.
pub fn confirm(api: web.Client, method: Str, path: Url, expected: Str, body: web.Body = :empty) {
  if state(api, method, path, body) != expected {
    fail Failure { reason: "the answer didn't say {expected}" }
  }
}

// Makes up to four attempts. The failure covers them all, since an earlier attempt may have worked
// even if the last one didn't.
pub fn with_retries(attempt: fn() fails Failure) {
  var retries = backoff.Backoff.new(max_attempts, first_delay: 1s), may_have_worked = false
  loop {
    return attempt() catch failure {
      may_have_worked = may_have_worked or failure.may_have_worked
      if not failure.is_refusal and retries.wait() { continue }
      fail Failure { ..failure, may_have_worked }
    }
  }
}
