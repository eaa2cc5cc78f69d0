// What the `groups` command prints.
import server/scenarios { CommandResult, Peers }
import /src/fakes { Site }
import /src/main { expect_without_settings }
import ./helpers/commands { is_refusal, keeping }
import ./helpers/plans { example_plan }

with scenarios, Peers = Site {}

fn expect_groups(plan: [u8], stdout: Str, kept: [Str] = []) {
  command = keeping("groups plan.json", kept)
  expect_without_settings(plan, command, result => result == CommandResult { stdout })
}

test "groups prints what goes down together" {
  expect_groups(
    example_plan,
    "tables journal uploads: web api db\ninboxes: mail\narchive: (none)\n",
  )
}

test "groups follows chains of volumes, and lists the services that are never paused" {
  plan = `{"hosts": [{"name": "h", "copy_limit": 1}], "services": [{"name": "dns"},`
    + `{"name": "ledger", "relies_on": ["dns"]}, {"name": "wiki", "relies_on": ["dns"]},`
    + `{"name": "billing", "relies_on": ["ledger"]},`
    + `{"name": "portal", "relies_on": ["billing", "wiki"]},`
    + `{"name": "mail", "relies_on": ["dns"]}, {"name": "scan"}, {"name": "index"},`
    + `{"name": "monitor", "relies_on": ["dns"]}], "volumes": [`
    + `{"name": "scans", "host": "h", "writers": ["scan"]},`
    + `{"name": "old", "host": "h", "writers": []},`
    + `{"name": "pages", "host": "h", "writers": ["wiki"]},`
    + `{"name": "inboxes", "host": "h", "writers": ["mail"]},`
    + `{"name": "terms", "host": "h", "writers": ["index"]},`
    + `{"name": "books", "host": "h", "writers": ["ledger"]},`
    + `{"name": "isos", "host": "h", "writers": []},`
    + `{"name": "spool", "host": "h", "writers": ["scan", "index"]}]}`
  expect_groups(
    plan,
    "scans terms spool: scan index\nold isos: (none)\npages books: portal billing ledger wiki\n"
      + "inboxes: mail\n(never paused): monitor dns\n",
  )
}

test "a plan with no volumes has no groups" {
  expect_groups(`{"hosts":[],"services":[{"name":"a"}],"volumes":[]}`, "(never paused): a\n")
  expect_groups(`{"hosts":[],"services":[],"volumes":[]}`, "")
}

test "groups lists the services that are never paused in check's order" {
  plan = `{"hosts": [{"name": "east", "copy_limit": 1}], "services": [{"name": "db"},`
    + `{"name": "api", "relies_on": ["db"]}], "volumes": []}`
  expect_groups(plan, "(never paused): api db\n")
}

// ## With services that are kept running

test "groups leaves out the volumes of services that are kept running" {
  expect_groups(
    example_plan,
    "tables journal uploads: web api db\narchive: (none)\n(left out): inboxes\n"
      + "(never paused): mail\n",
    kept: ["mail"],
  )
}

test "groups takes several services to keep running, and a repeat changes nothing" {
  expect_groups(
    example_plan,
    "uploads: web api\narchive: (none)\n(left out): tables journal inboxes\n"
      + "(never paused): db mail\n",
    kept: ["mail", "db", "mail"],
  )
}

test "a volume that's left out links no groups" {
  plan = `{"hosts": [{"name": "h", "copy_limit": 1}], "services": [{"name": "scan"},`
    + `{"name": "index"}, {"name": "sync"}, {"name": "viewer", "relies_on": ["sync"]},`
    + `{"name": "monitor"}], "volumes": [`
    + `{"name": "shared", "host": "h", "writers": ["scan", "sync", "index"]},`
    + `{"name": "terms", "host": "h", "writers": ["index"]},`
    + `{"name": "scans", "host": "h", "writers": ["scan"]}]}`
  expect_groups(
    plan,
    "terms: index\nscans: scan\n(left out): shared\n(never paused): viewer sync monitor\n",
    kept: ["monitor", "sync"],
  )
}

test "groups also leaves out a volume whose writer a kept service relies on" {
  expect_groups(
    example_plan,
    "inboxes: mail\narchive: (none)\n(left out): tables journal uploads\n"
      + "(never paused): web api db\n",
    kept: [each("web", "api")],
  )
}

test "a volume that needs a kept service is left out, though that doesn't write it" {
  plan = `{"hosts": [{"name": "h", "copy_limit": 1}], "services": [{"name": "ledger"},`
    + `{"name": "billing", "relies_on": ["ledger"]}, {"name": "portal", "relies_on": ["billing"]},`
    + `{"name": "wiki"}], "volumes": [{"name": "books", "host": "h", "writers": ["ledger"]},`
    + `{"name": "pages", "host": "h", "writers": ["wiki"]}]}`
  expect_groups(
    plan,
    "pages: wiki\n(left out): books\n(never paused): portal billing ledger\n",
    kept: ["portal"],
  )
}

test "groups refuses to keep running what isn't a service" {
  command = keeping("groups plan.json", ["mail", "inboxes"])
  expect_without_settings(example_plan, command, result => is_refusal(result, "inboxes"))
}
