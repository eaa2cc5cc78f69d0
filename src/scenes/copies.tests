// Copies and deletions, and what becomes of them when calls fail or are slow.
import server/scenarios {
  Behavior, FakeResponse, Peers, run_command, set_disk_fault, set_peer, set_peer_behavior,
  start_command, wait,
}
import /src/fakes { Site }
import /src/main { with_site }
import ./helpers/commands { backup_command, report_without, run_with_window }
import ./helpers/plans { use_volumes, volumes_on, volumes_on_hosts }
import ./helpers/site { Step, all_volumes, stack_events }

with scenarios, Peers = Site {}

test "copies start after the resumes, and fill each host's limit" {
  with_site(() => {
    process = start_command(backup_command)
    wait(5s)
    expect stack_events().last_items(3)[0] == "resume web"
    expect Peers.copies_on("east") == 2 and Peers.copies_on("west") == 1

    expect process.wait_for_exit(30s) == 0 and process.stdout() == report_without([])
    expect Peers.copied.keys().sorted() == all_volumes and Peers.is_tidy()
  })
}

test "a copy that fails or is refused is reported, and the others go on" {
  with_site(() => {
    Peers.failing_copies = ["tables"]
    process = start_command(backup_command)
    wait(1s)
    Peers.snapshots.retain(snapshot => snapshot.volume.name != "inboxes")

    expect process.wait_for_exit(1m) == 1 and Peers.is_tidy()
    expect process.stdout() == report_without(["tables", "inboxes"])
  })
}

test "a copy whose calls stall keeps its slot, and is asked about again" {
  with_site(() => {
    Peers.copy_time = 2m
    process = start_command(backup_command)
    wait(1s)
    set_peer_behavior("storage", Behavior { path: "/volumes/archive", response: :stall })
    wait(5m)
    expect not Peers.events.has("copy inboxes") and Peers.copied.has("uploads")

    set_peer_behavior("storage", Behavior {})
    expect process.wait_for_exit(3m) == 0
  })
}

test "whichever of a volume's calls stall, other hosts' copies lose just one timeout" {
  with_site(() => {
    volume = each(fakes.volumes)
    process = start_command("{backup_command} --timeout 1m")
    wait(1s)
    Peers.slow_calls = [("{each("PUT", "DELETE")} volumes/{volume.name}", 1h)]

    // Without the stall, they'd be done in 30 s.
    wait(90s)
    expect fakes.volumes.all(other => other.host == volume.host or Peers.copied.has(other.name))

    // The stalled call isn't forgotten.
    Peers.slow_calls = []
    expect process.wait_for_exit(5m) == 0 and Peers.is_tidy()
  })
}

test "once storage is back from a stall of every call, the copies go on at once" {
  with_site(() => {
    process = start_command("{backup_command} --timeout 1m")
    wait(1s)
    set_peer("storage", :stall)
    wait(1m)
    set_peer("storage", :ok)
    expect process.wait_for_exit(30s) == 0
  })
}

test "if the disk fills up, the copies are stopped" {
  with_site(() => {
    // The first save to fail is the one after archive's copy.
    Peers.copy_times = Map.of_pairs([("tables", 1h), ("journal", 1h)])
    process = start_command(backup_command)
    wait(1s)
    set_disk_fault(:full)
    expect process.wait_for_exit(1m) == 3 and Peers.is_tidy()
    expect Peers.names_in("stop").sorted() == ["journal", "tables"]
    expect process.stdout() == report_without(["tables", "journal", "uploads", "inboxes"])
  })
}

// ## Beside slow calls

test "slow answers about one copy don't hold up another host's copies" {
  with_site(() => {
    use_volumes(volumes_on("west", 60) + volumes_on("slow", 1))
    Peers.copy_times["slow-0"] = 1h
    Peers.slow_calls = [("PUT copies/slow-0/", 8s)]
    process = start_command(run_with_window(120s))
    wait(20s)
    expect Peers.copied.size == 60
    expect process.wait_for_exit(101s) == 1 and Peers.is_tidy()
    expect process.stdout().count(": backed up") == 60
  })
}

test "slow answers about one copy don't hold up its own host's other slot" {
  with_site(() => {
    Peers.copy_time = 0s
    Peers.copy_times["tables"] = 1h
    Peers.slow_calls = [("PUT copies/tables/", 8s)]
    process = start_command(run_with_window(30s))
    wait(3s)
    expect Peers.copied.has("journal") and Peers.copied.has("uploads")
    expect process.wait_for_exit(28s) == 1 and Peers.is_tidy()
    expect process.stdout() == report_without(["tables"])
  })
}

test "slow deletions don't hold up the copies" {
  with_site(() => {
    use_volumes(volumes_on("west", 60))
    Peers.slow_calls = [("DELETE volumes", 8s)]
    result = run_command(run_with_window(120s))
    expect result.stdout.count(": backed up") == 60 and result.exit_code == 0 and Peers.is_tidy()
  })
}

test "deletions that have fallen far behind are all made, unless they stop getting anywhere" {
  set_time_limit(120s)
  with_site(() => {
    // They take seven minutes, which is more than the last cleanup has.
    use_volumes(volumes_on("west", 400), copy_limits: [("west", 100)])
    Peers.slow_calls = [("DELETE volumes", 30s)]
    process = start_command("{backup_command} --timeout 31s")
    wait(10s)
    expect Peers.copied.size == 400

    if each(false, true) {
      expect process.wait_for_exit(7m) == 0 and Peers.is_tidy()
    } else {
      set_peer("storage", :down)
      expect process.wait_for_exit(3m) == 3
    }
  })
}

test "a host that's slow to answer gets on while other groups come and go" {
  set_time_limit(120s)
  with_site(() => {
    slow = volumes_on("slow", 15).map(volume => fakes.Volume { ..volume, writers: "" })
    others =
      List.filled_by(200, at => fakes.Volume { name: "v{at}", host: "h{at % 5}", writers: "s{at}" })
    use_volumes(slow + others, copy_limits: List.filled_by(5, at => ("h{at}", 2)))
    Peers.slow_calls = [("PUT copies/slow", 3s), ("PUT services", 2s)]
    result = run_command(run_with_window(120s))
    expect result.stdout.count(": backed up") == 215 and result.exit_code == 0 and Peers.is_tidy()
  })
}

test "a healthy host isn't held up by more slow calls than there are lanes" {
  set_time_limit(120s)
  with_site(() => {
    // Once a call has gone unanswered, it doesn't matter how many hosts hang.
    (hosts, volumes_each, delay) = each((1, 100, 8s), (1, 100, 1h), (31, 4, 8s), (100, 2, 1h))
    slow = volumes_on_hosts("slow", hosts, Size(volumes_each))
    use_volumes(
      slow + volumes_on("west", 20),
      copy_limits: List.filled_by(hosts, at => ("slow{at}", volumes_each)),
    )
    Peers.copy_times = Map.of(slow, volume => (volume.name, 1h))
    Peers.copy_time = 1s
    Peers.slow_calls = [("PUT copies/slow", delay)]
    _ = start_command("{backup_command} --poll 2s")
    wait(if hosts < 64 { 42s } else { 72s })
    expect Peers.copied.size == 20
  })
}

type Seconds = Int where 0 <= it <= 9
type Answers = take_seconds(Seconds) | never_come | are_errors | are_429s

data DrawnVolume {
  host: Step,
  group: Step,  // Its pause takes a second for each step. Group 0 has no service.
  copy_time: Step,
  about_copy: Answers,
  about_deletion: Answers,
}

type DrawnVolumes = List<DrawnVolume> where 1 <= it.size <= 12

fn answer_calls(prefix: Str, answers: Answers) {
  match answers {
    :take_seconds(seconds) => Peers.slow_calls.push((prefix, 1s * seconds))
    :never_come => Peers.slow_calls.push((prefix, 1h))
    :are_errors => Peers.wrong_answers.push((prefix, FakeResponse { status: 500 }))
    :are_429s => Peers.wrong_answers.push((prefix, FakeResponse { status: 429 }))
  }
}

fn calls_about(volume: Str) -> List<fakes.CopyCall> {
  Peers.copy_calls.filter(call => call.volume == volume)
}

// When the runner had its answer, or had waited for the default timeout.
fn end_of(call: fakes.CopyCall) -> MonotonicTime { min(call.answered_at, call.at + 10s) }

fn told_of_end(call: fakes.CopyCall) -> Bool { call.is_done and call.answered_at == end_of(call) }

// If a snapshot is ready at this time, and isn't asked for within a second, its host is full.
fn expect_no_idle_slot(now: MonotonicTime) {
  (asked, unasked) = (
    Peers.volumes.filter(volume => calls_about(volume.name).any(call => call.at <= now + 1s)),
    Peers.volumes.filter(volume => calls_about(volume.name).all(call => call.at > now + 1s)),
  )
  in_use = asked.filter(
    volume => not calls_about(volume.name).any(call => told_of_end(call) and end_of(call) <= now)
  )
  for volume in unasked {
    last_step = if volume.writers == "" {
      "snapshot {volume.name}"
    } else {
      "resume {volume.writers}"
    }

    if Peers.event_times.get(last_step) is some(at) and at <= now {
      expect in_use.count(other => other.host == volume.host) >= Peers.copy_limit(volume.host)
    }
  }
}

// Each call is heard out, and the next follows within a poll and a little, until the copy is done.
fn expect_copy_followed(volume: Str, window_end: MonotonicTime, report: Str) {
  calls = calls_about(volume)
  for at, call in calls {
    if calls.get(at + 1) is some(next) {
      expect not told_of_end(call) and end_of(call) - 100ms <= next.at <= end_of(call) + 6500ms
    } else if not told_of_end(call) {
      expect window_end <= end_of(call) + 6500ms
    } else if end_of(call) < window_end - 100ms {
      expect report.contains("{volume}: backed up")
    }
  }
}

test "whatever other copies, deletions and groups do, a copy is started and followed" (
  drawn: DrawnVolumes,
) {
  set_time_limit(120s)
  with_site(() => {
    use_volumes(
      List.filled_by(drawn.size, at => fakes.Volume {
        name: "v{at}",
        host: "h{drawn[at].host % 3}",
        writers: if drawn[at].group == 0 { "" } else { "s{drawn[at].group}" },
      }),
      copy_limits: [("h1", 2), ("h2", 3)],
    )
    for at, volume in drawn {
      Peers.copy_times["v{at}"] = 2s * volume.copy_time
      answer_calls("PUT services/s{volume.group}/", :take_seconds(volume.group))
      answer_calls("PUT copies/v{at}/", volume.about_copy)
      answer_calls("DELETE volumes/v{at}/", volume.about_deletion)
    }

    began = Clock.monotonic()
    result = run_command(run_with_window(1m))
    for second in 0..59 { expect_no_idle_slot(began + 1s * second) }
    for volume in Peers.volumes { expect_copy_followed(volume.name, began + 1m, result.stdout) }
  })
}
