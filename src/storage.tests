fn storage() -> Storage {
  Storage { api: web.Client { site: web.site("https://storage.example") } }
}

fn reporting(state: Str) -> web.SendResult {
  web.reply(200, json.object().put("state", state).finish())
}

test "a copy's state is reported" with Http = web.FakeHttp {} {
  state = each(CopyState.all)
  Http.replies.push(reporting(state.name))
  expect storage().run_copy("tables", "1") == state
}

test "an unknown state doesn't end a copy" with Http = web.FakeHttp { replies: [reporting("?")] } {
  expect storage().run_copy("tables", "1") fails calls.Failure { is_refusal: false, .. }
}

test "a snapshot that stalls is asked for again"
    with Http = web.FakeHttp { replies: [:timed_out, reporting("taken")] } {
  storage().snapshot(Volume { name: "tables", host: "east", writers: [] }, "1")
  expect Http.sent.size == 2
}
