// How a run's groups take their turns, and keep out of each other's way.
import server/scenarios {
  Behavior, FakeResponse, Peers, becomes_true, checkpoint, move_clock, run_command, set_disk_fault,
  set_peer_behavior, start_command, wait,
}
import /src/fakes { Site }
import /src/main { expect_without_settings, with_site }
import ./helpers/commands {
  backup_command, is_refusal, kill_all, kill_run_after, kill_run_while_all_are_paused,
  recover_command, report_without,
}
import ./helpers/plans { example_plan, set_max_pause, share_inboxes_with, use_stacks }
import ./helpers/site { answer_with, break_calls_about }

with scenarios, Peers = Site {}

fn is_in_order(events: [Text]) -> Bool { Peers.events.filter(event => events.has(event)) == events }

test "ten stacks go down four at a time, and a rerun pauses just one" {
  with_site(() => {
    use_stacks(10)
    Peers.slow_calls = [("PUT services", 500ms)]
    Peers.failing_copies = ["journal3"]
    since = checkpoint()
    expect run_command(backup_command).exit_code == 1 and Peers.copied.size == 19
    expect since.outgoing_calls("").all(call => not call.text.contains("dns"))
    expect Peers.most_groups_down == 4 and Peers.longest_pause < 3s

    Peers.failing_copies = []
    Peers.events = []
    expect run_command("{backup_command} --at-once 1").exit_code == 0 and Peers.is_tidy()
    expect Peers.names_in("pause") == ["web3", "api3", "db3"]
    expect Peers.names_in("snapshot") == ["journal3"]
  })
}

test "groups take their turns in order, each with its own time, and copies hold no turn" {
  set_time_limit(120s)
  with_site(() => {
    use_stacks(18, max_pause_seconds: 2)
    Peers.slow_calls = [("PUT services", 500ms)]
    Peers.copy_time = 1h
    at_once = each(1, 3, 16)
    process = start_command("{backup_command} --at-once {at_once}")
    wait(1700ms * Int(18).ceil_div(at_once))
    expect Peers.snapshots.size == 36 and Peers.pauses.is_empty()
    expect Peers.most_groups_down == at_once and Peers.copies_on("east") == 2

    process.signal(:term)
    expect process.wait_for_exit(1s) == 1
    expect process.stderr()
        .lines()
        .filter_map(line => copy line.strip_prefix("starting the group "))
      == List.filled_by(18, n => "tables{n} journal{n}: web{n} api{n} db{n}")
  })
}

test "a slow group keeps one turn, while the others go by" {
  with_site(() => {
    use_stacks(5)
    Peers.slow_calls = [
      (each("PUT services/db0", "PUT volumes/tables0", "DELETE services/db0"), 1h),
    ]
    _ = start_command("{backup_command} --at-once 2")
    wait(2s)
    expect Peers.copied.size == 8 and Peers.is_paused("web0") and Peers.most_groups_down == 2
  })
}

test "--at-once is a whole number from 1 to 16" {
  count = each("17", "0", "-1", "1.5", "four")
  command = "run plan.json --state state --until 2099-01-01T05:00:00Z --at-once {count}"
  expect_without_settings(example_plan, command, result => is_refusal(result, "--at-once"))
}

test "an unanswered pause holds up no other group, and a rerun forms its own groups" {
  with_site(() => {
    set_max_pause(30)
    Peers.copy_time = 0s
    Peers.slow_calls = [("PUT services/mail", 1h)]
    Peers.failing_copies = ["uploads"]
    process = start_command(backup_command)
    wait(4s)
    expect Peers.names_in("resume") == ["db", "api", "web"]
    expect Peers.copied.keys().sorted() == ["archive", "journal", "tables"]
    expect process.wait_for_exit(30s) == 1 and Peers.is_tidy()

    Peers.slow_calls = []
    Peers.failing_copies = []
    Peers.pause_ids = Map()
    expect run_command(backup_command).exit_code == 0
    ids = Peers.pause_ids
    expect ids.keys().sorted() == ["api", "mail", "web"]
    expect ids.get("web") == ids.get("api") and ids.get("web") != ids.get("mail")
  })
}

test "a turn lasts until each of the group's resumes has had its two minutes" {
  with_site(() => {
    Peers.copy_time = 0s
    stuck = each("db", "db api").words().map(name => Text(name))
    Peers.stuck_resumes = stuck
    Peers.wrong_answers =
      stuck.map(name => ("DELETE services/{name}", FakeResponse { status: 503 }))
    process = start_command("{backup_command} --at-once 1")
    wait(2m * stuck.size - 1s)
    expect Peers.names_in("resume").is_empty() and not Peers.events.has("pause mail")

    expect process.wait_for_exit(81s) is none and Peers.copied.size == 5
    Peers.stuck_resumes = []
    Peers.wrong_answers = []
    expect process.wait_for_exit(15s) == 0 and Peers.is_tidy()
    expect is_in_order(["resume web", "pause mail", "resume mail", "resume db"])
    if stuck.size == 1 { expect is_in_order(["resume api", "resume web"]) }
  })
}

test "after a kill, the groups are resumed side by side" {
  with_site(() => {
    kill_run_while_all_are_paused()
    stuck = each("mail", "db")
    break_calls_about(stuck)
    process = start_command(each(Text(recover_command), "{backup_command} --at-once 1"))
    wait(4s)
    expect Peers.names_in("resume").join(" ") == if stuck == "db" { "mail" } else { "db api web" }

    wait(56s)
    set_peer_behavior("control", Behavior {})
    expect process.wait_for_exit(1m) == 0 and Peers.is_tidy()
  })
}

test "after a kill, one group's copies don't wait for another's resumes, but new pauses wait" {
  with_site(() => {
    Peers.stuck_resumes = ["mail"]
    kill_run_after(1s)
    Peers.events = []
    process = start_command(backup_command)
    wait(20s)
    expect Peers.events == ["copy uploads"]

    Peers.stuck_resumes = []
    expect becomes_true(1m, () => Peers.events.has("pause mail")) and Peers.copied.size == 4
    expect process.wait_for_exit(1m) == 0 and Peers.is_tidy()
  })
}

test "once a service won't pause, those that only skipped volumes need get no pause" {
  with_site(() => {
    // Inboxes now needs web, api, db and mail, while uploads still needs just the first two.
    share_inboxes_with(["db"])
    (service, asked, taken) = each(
      ("web", "web", "archive"),
      ("db", "web api db", "archive uploads"),
      ("mail", "web api db mail", "archive journal tables uploads"),
    )
    Peers.wrong_answers = [("PUT services/{service}", FakeResponse { status: 500 })]
    expect run_command(backup_command).exit_code == 1 and Peers.is_tidy()
    expect Peers.names_in("pause").join(" ") == asked
    expect Peers.copied.keys().sorted().join(" ") == taken
  })
}

test "a group that gets no lease is skipped, and later groups still try" {
  with_site(() => {
    Peers.slow_calls = [("PUT leases", 1h)]
    process = start_command("{backup_command} --at-once 1")
    wait(1s)
    Peers.slow_calls = [("PUT leases/{Peers.leases.keys()[0]}", 1h)]
    expect process.wait_for_exit(2m) == 1 and Peers.names_in("pause") == ["mail"]
    expect process.stdout() == report_without(["tables", "journal", "uploads"])
  })
}

test "a group's time starts as it asks for its lease" {
  with_site(() => {
    set_max_pause(5)
    Peers.slow_calls = [("PUT leases", 6s)]
    expect run_command(backup_command).exit_code == 1 and Peers.events.is_empty()
  })
}

type Stop = signal | window | disk

test "after a signal, the window's end or a failed save, no group starts, and all are resumed" {
  with_site(() => {
    use_stacks(4)
    Peers.slow_calls = [("PUT services/db0", 15s), ("PUT services/db1", 1h)]
    process = start_command("{backup_command} --at-once 2 --timeout 1m")
    wait(1s)
    stop = each(Stop.all)
    match stop {
      :signal => process.signal(:term)
      :window => move_clock(1h)
      :disk => set_disk_fault(:full)
    }

    expect process.wait_for_exit(15s) == if stop is :disk { 3 } else { 1 }
    expect Peers.names_in("pause").size == 6 and Peers.is_tidy()

    // The third group may get its turn before any save has failed.
    expect Peers.leases.size <= if stop is :disk { 3 } else { 2 }
  })
}

test "a signal stops the copies at once, though another group is slow to resume" {
  with_site(() => {
    Peers.stuck_resumes = ["mail"]
    process = start_command(backup_command)
    wait(1s)
    process.signal(:term)
    wait(1s)
    expect Peers.names_in("stop").sorted() == ["archive", "journal", "tables"]

    Peers.stuck_resumes = []
    expect process.wait_for_exit(1m) == 1 and Peers.is_tidy()
  })
}

test "a group's copies begin without waiting for a poll, or for another group's stalled calls" {
  with_site(() => {
    Peers.slow_calls = [("PUT services/db", 2s), ("PUT volumes/archive", 500ms)]
    _ = start_command("{backup_command} --timeout 1m --poll 1m")
    wait(250ms)
    Peers.slow_calls[1].1 = each(0s, 1h)
    wait(3s)
    expect Peers.copies_on("east") == 2 and Peers.copies_on("west") == 1
  })
}

test "each group judges a hung host for itself, and delays the next by about five timeouts" {
  set_time_limit(120s)
  with_site(() => {
    north = List.filled_by(80, at => fakes.Volume {
      name: "north-{at}",
      host: "north",
      writers: "db{at % 2}",
    })

    use_stacks(3, other_volumes: north)
    Peers.slow_calls = [("PUT volumes/north", 1h), ("DELETE volumes/north", 1h)]
    _ = start_command("{backup_command} --at-once 1")
    expect becomes_true(100s, () => Peers.events.has("resume web2"))
    expect Peers.names_in("snapshot").size == 2 * 32 + 6

    // The deletions that hang don't keep the last group's copies from starting.
    expect becomes_true(2s, () => Peers.events.has("copy tables2"))
  })
}

test "one group's slow save keeps no other group paused" {
  with_site(() => {
    use_stacks(3)
    Peers.slow_calls = [("PUT services/db0", 2s), ("PUT services/db1", 4s)]
    _ = start_command("{backup_command} --at-once 2")
    wait(1s)
    set_disk_fault(:slow(20s))
    wait(4s)
    expect Peers.names_in("resume").size == 6 and Peers.pauses.is_empty()
  })
}

test "one group's save keeps another's snapshots that are waiting for a slot" {
  with_site(() => {
    use_stacks(3)
    Peers.copy_time = 1m
    Peers.slow_calls = [("PUT services/db", 2s)]
    process = start_command("{backup_command} --at-once 1 --poll 1s")

    // The first group's copies fill the host, and a call about one stalls. So the only save that
    // follows the second group's snapshots is the third group's.
    wait(2500ms)
    Peers.slow_calls.push(("PUT volumes/tables0", 1h))
    expect becomes_true(3s, () => Peers.is_paused("db2"))
    kill_all([process])

    Peers.slow_calls = []
    Peers.events = []
    expect run_command(backup_command).exit_code == 0 and Peers.is_tidy()
    expect Peers.names_in("snapshot").sorted() == ["journal2", "tables2"]
  })
}

test "a snapshot that was taken but not confirmed isn't copied, even by a restart" {
  with_site(() => {
    Peers.wrong_answers = [("PUT volumes/tables", answer_with(202))]
    since = checkpoint()
    if each(false, true) { kill_run_after(each(1s, 10s)) }
    expect run_command(backup_command).stdout == report_without(["tables"])
    expect Peers.events.has("snapshot tables") and Peers.is_tidy()
    expect since.outgoing_calls("PUT /volumes/tables").all(call => not call.text.contains("/copy"))
  })
}

test "in any order of the tasks, no more groups are down than --at-once allows" {
  set_time_limit(120s)
  with_site(() => {
    use_stacks(4)
    expect simulate(only: [], () => run_command("{backup_command} --at-once 2")).exit_code == 0
    expect Peers.most_groups_down <= 2 and Peers.is_tidy()
  })
}
