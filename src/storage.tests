import ./answers { near_misses, reporting }

fn storage() -> Storage {
  Storage {
    api: web.Client { site: web.site("https://storage.example") },
    url: "https://storage.example",
  }
}

fn tables() -> Volume { Volume { name: "tables", host: "east", writers: [] } }

test "only a 200 that says open confirms a lease" with Http = web.FakeHttp {} {
  Http.replies = [each(near_misses("open")), reporting("open")]
  expect storage().open_lease("1", 60) fails calls.Failure { .. }
  expect storage().open_lease("1", 60) succeeds
}

test "only a 200 that says ended confirms a lease's end" with Http = web.FakeHttp {} {
  Http.replies = [each(near_misses("ended")), reporting("ended")]
  expect storage().end_lease("1") fails calls.Failure { .. }
  expect storage().end_lease("1") succeeds
}

test "only a 200 that says taken confirms a snapshot" with Http = web.FakeHttp {} {
  Http.replies = [each(near_misses("taken")), reporting("taken")]
  expect storage().snapshot(tables(), "1") fails calls.Failure { .. }
  expect storage().snapshot(tables(), "1") succeeds
}

test "only a 200 that says deleted confirms a deletion" with Http = web.FakeHttp {} {
  Http.replies = [each(near_misses("deleted")), reporting("deleted")]
  expect storage().delete("tables", "1") fails calls.Failure { .. }
  expect storage().delete("tables", "1") succeeds
}

test "only a 200 that says done confirms a copy" with Http = web.FakeHttp {} {
  Http.replies = [each(near_misses("done"))]
  expect (storage().run_copy("tables", "1") catch _ { :running }) is not :done
}

test "a copy's state is reported" with Http = web.FakeHttp {} {
  state = each(CopyState.all)
  Http.replies.push(reporting(state.name))
  expect storage().run_copy("tables", "1") == state
}

test "an unknown state doesn't end a copy" with Http = web.FakeHttp { replies: [reporting("?")] } {
  expect storage().run_copy("tables", "1") fails calls.Failure { is_refusal: false, .. }
}
