// Snapshots on hosts that hang.
import server/scenarios { Peers, becomes_true, checkpoint, run_command, start_command, wait }
import /src/fakes { Site }
import /src/main { with_site }
import ./helpers/commands { backup_command }
import ./helpers/plans { use_volumes, volumes_on, volumes_on_hosts }
import ./helpers/site { answer_with }

with scenarios, Peers = Site {}

test "a host that hangs doesn't cost the others their snapshots, or use up the pause" {
  set_time_limit(120s)
  with_site(() => {
    use_volumes(volumes_on("east", 256) + volumes_on("west", 100), each(300, 30))
    Peers.slow_calls = [("PUT volumes/east", 1h)]
    process = start_command(backup_command)
    wait(89s)
    expect Peers.names_in("resume") == ["db"]
    expect process.wait_for_exit(1m) == 1 and Peers.is_tidy() and Peers.copied.size == 100
  })
}

fn snapshots_taken_on(host: Str) -> Int {
  Peers.snapshots.count(snapshot => snapshot.volume.host == host)
}

type Place = first | last | among

test "wherever a hung host's volumes stand, the others lose about one timeout" {
  set_time_limit(120s)
  with_site(() => {
    (east, west) = (volumes_on("east", 192), volumes_on("west", 192))
    use_volumes(match each(Place.all) {
      :first => east + west
      :last => west + east
      :among => List.filled_by(192, at => [east[at], west[at]]).flat_map(pair => pair)
    })

    // Alone, west would take 30 s. East may answer about its first volume before it hangs.
    Peers.slow_calls = [("PUT volumes/east", 1h), ("PUT volumes/west", 5s)]
    if each(false, true) { Peers.slow_calls.insert(0, ("PUT volumes/east-0/", 0s)) }
    _ = start_command(backup_command)
    wait(41s)
    expect snapshots_taken_on("west") == 192
  })
}

test "each of many hung hosts costs the others about one timeout" {
  set_time_limit(120s)
  with_site(() => {
    hung = each(3, 40)
    east = volumes_on_hosts("east", hung, 40)
    use_volumes(east + volumes_on("west", 64), max_pause_seconds: 600)
    Peers.slow_calls = [("PUT volumes/east", 1h), ("PUT volumes/west", 5s)]
    _ = start_command(backup_command)
    expect becomes_true(10s + 11s * hung, () => snapshots_taken_on("west") == 64)
  })
}

test "a host is only given up on if it has answered about none of its snapshots" {
  set_time_limit(120s)
  with_site(() => {
    use_volumes(volumes_on("east", 70))
    Peers.slow_calls = [("PUT volumes/east", 1h)]

    // An error is an answer too.
    status = each(none, 200, 404, 500)
    if status is some(code) {
      Peers.wrong_answers = [("PUT volumes/east-5/", answer_with(code))]
    }

    result = run_command(backup_command)
    expect result.exit_code == 1 and Peers.is_tidy()
    expect Peers.names_in("snapshot").size == if status is none { 32 } else { 70 }
    expect result.stderr.count("asking for no more of east's") == if status is none { 1 } else { 0 }
  })
}

test "a snapshot that stalls gets four attempts" {
  with_site(() => {
    Peers.slow_calls = [("PUT volumes/tables", 1m)]
    since = checkpoint()
    process = start_command(backup_command)
    wait(30s)  // The third attempt is under way.
    has_recovered = each(false, true)
    if has_recovered { Peers.slow_calls = [] }
    expect process.wait_for_exit(2m) == if has_recovered { 0 } else { 1 }
    requests = since.outgoing_calls("PUT /volumes/tables")
    expect requests.count(call => not call.text.lines()[0].contains("/copy")) == 4
  })
}

test "snapshots are asked for 32 at a time, however many hosts there are" {
  set_time_limit(120s)
  with_site(() => {
    (hosts, volumes_each) = each((1, 80), (4, 20), (80, 1))
    use_volumes(volumes_on_hosts("h", hosts, Size(volumes_each)))
    Peers.slow_calls = [("PUT volumes", 5s)]
    _ = start_command(backup_command)
    for taken in [32, 64, 80] {
      wait(4500ms)
      expect Peers.snapshots.size == taken
    }
  })
}

test "a host isn't given up on for one volume, though many hosts share the lanes" {
  set_time_limit(120s)
  with_site(() => {
    use_volumes(volumes_on_hosts("h", 40, 2))
    Peers.slow_calls = List.filled_by(40, at => ("PUT volumes/h{at}-0/", 1h))
    expect run_command(backup_command).exit_code == 1 and Peers.copied.size == 40
  })
}
