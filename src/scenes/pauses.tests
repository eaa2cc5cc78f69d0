// A group's lease, pauses and snapshots.
import server/scenarios {
  Behavior, FakeResponse, Peers, becomes_true, checkpoint, run_command, set_disk_fault, set_peer,
  set_peer_behavior, start_command, wait,
}
import /src/fakes { Site }
import /src/main { with_site }
import ./helpers/commands { backup_command }
import ./helpers/plans { set_max_pause }
import ./helpers/site { all_volumes, by_group, resume_order }

with scenarios, Peers = Site {}

test "a run pauses in order, takes every snapshot, and resumes in reverse" {
  with_site(() => {
    expect run_command(backup_command).exit_code == 0
    expect by_group("pause") == ["web", "api", "db", "mail"]
    expect Peers.names_in("snapshot").sorted() == all_volumes
    expect by_group("resume") == resume_order
  })
}

test "an unanswered pause is resumed, and what depends on it is skipped" {
  with_site(() => {
    // The pause works at once, but its answer never comes in time.
    Peers.slow_calls = [("PUT services/api", 1m)]
    expect run_command(backup_command).exit_code == 1
    expect by_group("pause") == ["web", "api", "mail"]
    expect Peers.names_in("snapshot").sorted() == ["archive", "inboxes"]
    expect by_group("resume") == ["api", "web", "mail"]
  })
}

test "a pause that worked is resumed, though its answer said to come back later" {
  with_site(() => {
    // A request may arrive twice, so even a 429 may come from a control that took the pause.
    busy = FakeResponse { status: each(503, 507, 429), headers: [("retry-after", "1")] }
    Peers.wrong_answers = [("PUT services/mail", busy)]
    expect run_command(backup_command).exit_code == 1 and Peers.is_tidy()
    expect by_group("resume") == resume_order
  })
}

test "a pause that arrives after its resume does nothing" {
  with_site(() => {
    set_peer_behavior("control", Behavior { path: "/services/mail", response: :late(1m) })
    since = checkpoint()
    process = start_command(backup_command)
    expect becomes_true(30s, () => not since.outgoing_calls("DELETE /services/mail").is_empty())
    set_peer_behavior("control", Behavior {})
    expect process.wait_for_exit(5m) is not none
    wait(2m)
    expect Peers.pauses.is_empty() and not Peers.events.has("pause mail")
  })
}

test "a run ends if control is down or refuses it, since nothing can have paused" {
  with_site(() => {
    set_peer("control", each(:down, :status(401)))
    expect run_command(backup_command).exit_code == 1
    expect Peers.names_in("snapshot") == ["archive"]
  })
}

test "nothing is paused if storage is down, or the record can't be saved" {
  with_site(() => {
    set_peer("storage", :down)
    expect run_command(backup_command).exit_code == 1

    set_peer("storage", :ok)
    set_disk_fault(:full)
    expect run_command(backup_command).exit_code == 3
    expect Peers.events.is_empty()
  })
}

test "a snapshot request that arrives after the resume does nothing" {
  with_site(() => {
    set_peer_behavior("storage", Behavior { path: "/volumes/tables", response: :late(1m) })

    // The deletion goes unconfirmed too, so the run says that there is cleaning up to do.
    expect run_command(backup_command).exit_code == 3
    wait(2m)
    expect Peers.names_in("snapshot").sorted() == ["archive", "inboxes", "journal", "uploads"]
  })
}

// Returns with all four services paused, and their volumes' snapshots yet to be asked for.
fn start_run_and_pause_all() {
  Peers.slow_calls = [("PUT services/db", 2s), ("PUT services/mail", 2s)]
  _ = start_command(backup_command)
  expect becomes_true(1s, () => Peers.pauses.size == 4)
}

test "if storage stops answering, the services are resumed when the lease runs out" {
  with_site(() => {
    start_run_and_pause_all()
    set_peer("storage", :stall)
    wait(115s)
    expect Peers.pauses.size == 4
    wait(10s)
    expect Peers.pauses.is_empty()
  })
}

test "with a snapshot in doubt, the pause lasts for all of storage's lease, and little more" {
  with_site(() => {
    seconds = each(5, 120)
    set_max_pause(seconds)
    start_run_and_pause_all()
    set_peer("storage", each(:stall, :status(500)))

    runs_out = Peers.pauses.filter_map(pause => Peers.leases.get(pause.id)).max()
      else panic("each pause has a lease")
    lease_left = runs_out - Clock.monotonic()
    expect lease_left <= 1s * seconds
    wait(lease_left)
    expect Peers.pauses.size == 4
    wait(2s)
    expect Peers.pauses.is_empty()
  })
}

test "--timeout sets how long each service has to answer" {
  with_site(() => {
    Peers.slow_calls = [(each("PUT services/mail", "PUT leases"), 5s)]
    expect run_command("{backup_command} --timeout 4s").exit_code == 1 and Peers.is_tidy()

    Peers.slow_calls[0].1 = 15s
    expect run_command("{backup_command} --timeout 16s").exit_code == 0 and Peers.is_tidy()
  })
}

test "a late snapshot finds its writers paused, if the lease's end wasn't confirmed" {
  with_site(() => {
    start_run_and_pause_all()
    set_peer("storage", :late(100s))
    wait(125s)
    expect Peers.names_in("snapshot").sorted() == all_volumes and Peers.pauses.is_empty()
  })
}

test "the pause is cut short at the plan's limit" {
  with_site(() => {
    set_max_pause(5)
    Peers.slow_calls = [("PUT services", 2s)]
    _ = start_command(backup_command)
    wait(6s)
    expect by_group("resume") == resume_order and Peers.pauses.is_empty()
    expect Peers.names_in("snapshot") == ["archive", "inboxes"]
  })
}
