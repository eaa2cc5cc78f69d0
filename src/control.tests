import ./answers { near_misses, reporting }

fn example_control() -> Control {
  Control {
    api: web.Client { site: web.site("https://control.example") },
    url: "https://control.example",
  }
}

// Pauses a service, given the result of each attempt, and expects all of those to be used.
fn pause_with(take replies: List<web.SendResult>) {
  attempts = replies.size
  var http = web.FakeHttp { replies }
  control = example_control()
  var failure: calls.Failure? = none
  with Http = edit http {
    control.pause("db", "1") catch e { failure = e }
  }

  expect http.sent.size == attempts
  if failure is some(e) { fail e }
}

test "a pause is tried again after a timeout or an error" {
  pause_with([
    :timed_out,
    web.reply(each(408, 500, 502, 503, 504)),
    web.reply(429),
    reporting("paused"),
  ])
}

test "only a 200 that says paused confirms a pause" {
  reply = each(near_misses("paused"))
  expect pause_with(List.filled(4, reply)) fails calls.Failure { may_have_worked: true, .. }
}

test "only a 200 that says resumed confirms a resume" with Http = web.FakeHttp {} {
  Http.replies = [each(near_misses("resumed")), reporting("resumed")]
  expect example_control().resume("db", "1") fails calls.Failure { .. }
  expect example_control().resume("db", "1") succeeds
}

test "a pause may have worked after any status but a refusal" with Http = web.FakeHttp {} {
  headers: List<(Str, Str)> = if each(false, true) { [("retry-after", "1")] } else { [] }
  for status in 200..600 {
    if status is 400..=499 and status is not 408 | 429 { continue }
    Http.replies = List.filled(4, web.reply(u16(status), headers: headers))
    expect example_control().pause("db", "1") fails calls.Failure { may_have_worked: true, .. }
  }
}

test "a pause may have worked if its answer never came, or broke off" {
  reply = each(
    web.SendResult.timed_out,
    :canceled(none),
    :lost(:no_response),
    :truncated(200, :ended_early),
  )
  expect pause_with(List.filled(4, reply)) fails calls.Failure { may_have_worked: true, .. }
}

test "a refused pause didn't work, and isn't tried again" {
  expect pause_with([web.reply(each(401, 404))]) fails calls.Failure { may_have_worked: false, .. }
}

test "an unanswered pause may have worked, even if the next attempt is refused" {
  expect pause_with([:timed_out, web.reply(401)]) fails calls.Failure { may_have_worked: true, .. }
}
