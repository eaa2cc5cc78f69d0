fn paused() -> web.SendResult { web.reply(200, `{"state":"paused"}`) }

// Pauses a service, given the result of each attempt, and expects all of those to be used.
fn pause_with(take replies: List<web.SendResult>) {
  attempts = replies.size
  var http = web.FakeHttp { replies }
  control = Control { api: web.Client { site: web.site("https://control.example") } }
  var failure: calls.Failure? = none
  with Http = edit http {
    control.pause("db", "1") catch e { failure = e }
  }

  expect http.sent.size == attempts
  if failure is some(e) { fail e }
}

test "a pause is tried again after a timeout or an error" {
  pause_with([:timed_out, web.reply(500), web.reply(429), paused()])
}

test "only a 200 that says paused confirms a pause" {
  reply = each(
    web.reply(202, `{"state":"paused"}`),
    web.reply(200, `{"state":"pausing"}`),
    web.reply(200, "<html>"),
  )
  expect pause_with(List.filled(4, reply)) fails calls.Failure { may_have_worked: true, .. }
}

test "a refused pause didn't work, and isn't tried again" {
  expect pause_with([web.reply(each(401, 404))]) fails calls.Failure { may_have_worked: false, .. }
}

test "an unanswered pause may have worked, even if the next attempt is refused" {
  expect pause_with([:timed_out, web.reply(401)]) fails calls.Failure { may_have_worked: true, .. }
}
