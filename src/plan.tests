fn plan_text(services: Str, volumes: Str = "", hosts: Str = `{"name":"h","copy_limit":1}`) -> Text {
  `{"hosts":[` + hosts + `],"services":[` + services + `],"volumes":[` + volumes + "]}"
}

fn mistake_in(source: Str) -> Text {
  _ = parse(source) catch e { return e.message }
  "no mistake"
}

test "names have to be distinct" {
  host = `{"name":"h","copy_limit":1}`
  volume = `{"name":"v","host":"h","writers":[]}`
  expect mistake_in(plan_text("", hosts: "{host},{host}")) == "host h is listed twice"
  expect mistake_in(plan_text(`{"name":"a"},{"name":"a"}`)) == "service a is listed twice"
  expect mistake_in(plan_text("", "{volume},{volume}")) == "volume v is listed twice"
}

test "a name that's used has to be listed" {
  expect mistake_in(plan_text(`{"name":"a","relies_on":["b"]}`))
    == "service a relies on b, which isn't in the plan"
  expect mistake_in(plan_text("", `{"name":"v","host":"x","writers":[]}`))
    == "volume v is on x, which isn't in the plan"
  expect mistake_in(plan_text("", `{"name":"v","host":"h","writers":["x"]}`))
    == "volume v is written by x, which isn't in the plan"
}

test "a cycle is refused" {
  expect mistake_in(plan_text(`{"name":"a","relies_on":["a"]}`))
    == "services rely on each other in a cycle: a"
  expect mistake_in(plan_text(`{"name":"a","relies_on":["b"]},{"name":"b","relies_on":["a"]}`))
    .contains("cycle")
}

test "a slip in the format is refused, and not taken for a default" {
  expect mistake_in(plan_text(`{"name":"a","depends_on":["b"]}`))
    == `"services[0]": line 1: the name at column 64 isn't allowed here`
  expect mistake_in(plan_text("", `{"name":"v","host":"h"}`)).contains("writers")
  expect mistake_in(plan_text("", hosts: `{"name":"h","copy_limit":0}`)).contains("copy_limit")
}

test "a name can't change the URL that it's put in" {
  name = each("", "..", "a/b", "a b", "a?b")
  expect mistake_in(plan_text("\{\"name\":\"{name}\"}")).contains("must be 1 to 255")
}

type Index = Int where 0 <= it < 6

test "each service is paused once, before those that it relies on" (
  pairs: List<(Index, Index)>,
  shift: Index,
) {
  // Lower numbers rely on higher ones, so there's no cycle. The file starts at any of them.
  links = pairs.filter(((user, needed)) => user < needed)
  entries = List.filled_by(6, at => {
    user = (at + shift) % 6
    needs = links.filter(link => link.0 == user).map(link => "s{link.1}")
    json.object().put("name", "s{user}").put("relies_on", needs).finish()
  })

  order = parse(plan_text(entries.join(","))).pause_order

  expect order.map(service => service.name).sorted().join(" ") == "s0 s1 s2 s3 s4 s5"
  for at, service in order {
    users = links.filter(link => "s{link.1}" == service.name).map(link => "s{link.0}")
    expect service.dependents.sorted().join(" ") == users.sorted().join(" ")
    expect users.all(user => order[..at].any(earlier => earlier.name == user))
  }
}
