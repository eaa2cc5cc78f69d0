// Storage answers some calls, or all of them, with 429.
import server/scenarios { Peers, becomes_true, checkpoint, run_command, start_command, wait }
import /src/fakes { Site }
import /src/main { with_site }
import /src/rota { AtOnce }
import ./helpers/commands { backup_command, report_without, run_with_window }
import ./helpers/plans {
  use_volumes, use_volumes_with_room, volumes_of_services, volumes_on, volumes_on_hosts,
}
import ./helpers/site { Step, all_volumes }

with scenarios, Peers = Site {}

// ## Copies

test "every copy starts, though storage only takes 20 calls a second" {
  set_time_limit(120s)
  with_site(() => {
    use_volumes_with_room(volumes_on_hosts("h", 25, 4))
    Peers.copy_time = 120s
    Peers.rate_limit = fakes.RateLimit { per_second: 20 }
    process = start_command(run_with_window(200s))
    wait(1m)
    expect Peers.names_in("copy").size == 100
    expect process.wait_for_exit(140s) == 0 and Peers.is_tidy()
    expect process.stdout().count(": backed up") == 100
  })
}

test "whatever storage's rate, it's spent on starting copies, and on seeing them end" {
  set_time_limit(120s)
  with_site(() => {
    (hosts, per_second) = each((10, 2), (10, 20), (30, 5), (100, 20))
    use_volumes_with_room(volumes_on_hosts("h", Size(hosts), 4))
    Peers.slow_calls = [("DELETE services", 2s)]
    process = start_command(backup_command)

    // The limit begins after the snapshots, so that all the copies are due at once.
    wait(1s)
    Peers.rate_limit = fakes.RateLimit { per_second }
    one_call_each = 4s * hosts / per_second
    Peers.copy_time = one_call_each * 2 + 15s
    wait(Peers.copy_time)
    expect Peers.names_in("copy").size == 4 * hosts

    // Each copy needs one more call, and a deletion.
    expect process.wait_for_exit(Peers.copy_time + one_call_each * 3) == 0 and Peers.is_tidy()
  })
}

// ## Leases and snapshots

fn time_of(event: Str) -> MonotonicTime {
  Peers.event_times.get(event) else panic("there was no {event}")
}

test "every volume is backed up, though storage only takes 20 calls a second" {
  set_time_limit(120s)
  with_site(() => {
    (services, volumes_each, pause_time, copy_time) =
      each((1, 400, 2s, 10s), (10, 20, 2s, 120s), (100, 4, 500ms, 10s))
    use_volumes_with_room(volumes_of_services(List.filled(Size(services), Size(volumes_each))))
    Peers.slow_calls = [("PUT services", pause_time)]
    Peers.copy_time = copy_time
    Peers.rate_limit = fakes.RateLimit { per_second: 20 }
    process = start_command(run_with_window(400s))
    expect process.wait_for_exit(400s) == 0 and Peers.is_tidy() and Peers.longest_pause <= 1m
    expect process.stdout().count(": backed up") == services * volumes_each

    // Each copy started within a minute of its service's resume.
    for volume in Peers.volumes {
      expect time_of("copy {volume.name}") - time_of("resume {volume.writers}") <= 1m
    }
  })
}

test "a group whose snapshots get nothing but 429s is resumed after 30 s" {
  with_site(() => {
    Peers.turned_away = ["PUT volumes"]
    process = start_command(backup_command)
    wait(30s)
    expect Peers.pauses.size == 4
    expect process.wait_for_exit(2s) == 1 and Peers.is_tidy()
    expect process.stdout() == report_without(all_volumes.map(name => name[..]))
  })
}

type Rate = Int where 2 <= it <= 30
type GroupSize = Int where 1 <= it <= 60
type GroupSizes = List<GroupSize> where 1 <= it.size <= 8

data LimitedNight { per_second: Rate, at_once: AtOnce, pause_time: Step, copy_time: Step }

test "whatever storage's rate, a group that has the time gets its lease and every snapshot" (
  night: LimitedNight,
  sizes: GroupSizes,
) {
  set_time_limit(120s)
  with_site(() => {
    use_volumes_with_room(
      volumes_of_services(sizes.map(size => Size(size))),
      max_pause_seconds: 1200,
    )
    Peers.slow_calls = [("PUT services", 500ms * night.pause_time)]
    Peers.copy_time = 5s * night.copy_time
    Peers.rate_limit = fakes.RateLimit { per_second: night.per_second }
    process = start_command("{run_with_window(1h)} --at-once {night.at_once}")
    expect process.wait_for_exit(1h) == 0 and Peers.is_tidy() and Peers.copied.size == sizes.sum()
  })
}

test "the run's own calls don't shut a small group out" {
  set_time_limit(120s)
  with_site(() => {
    // Either the first group's copies are starting, or 15 groups are taking snapshots.
    (large, size, at_once) = each((1, 300, 1), (15, 40, 16))
    use_volumes_with_room(
      volumes_of_services(List.filled(Size(large), Size(size)) + List.filled(12, Size(1)))
    )
    Peers.copy_time = 1h
    Peers.slow_calls = [("PUT services", 2s)]
    Peers.rate_limit = fakes.RateLimit { per_second: 3 }
    _ = start_command("{backup_command} --at-once {at_once}")
    wait(270s)
    expect Peers.snapshots.size == Peers.volumes.size and Peers.pauses.is_empty()
  })
}

test "groups that share a low rate don't leave one of them with nothing for 30 s" {
  set_time_limit(120s)
  with_site(() => {
    // On average, each gets a call through every eight seconds or so.
    use_volumes_with_room(volumes_of_services(List.filled(16, Size(each(12..18)))))
    Peers.rate_limit = fakes.RateLimit { per_second: 2 }
    _ = start_command("{backup_command} --at-once 16")
    wait(290s)
    expect Peers.names_in("snapshot").size == Peers.volumes.size
  })
}

test "at one call a second, the copies don't take each one just ahead of the groups" {
  set_time_limit(120s)
  with_site(() => {
    use_volumes_with_room(volumes_of_services(List.filled(12, Size(10))))
    Peers.copy_time = 20s
    Peers.rate_limit = fakes.RateLimit { per_second: 1 }
    _ = start_command(backup_command)
    expect becomes_true(6m, () => Peers.names_in("snapshot").size == 120)
  })
}

test "copies still start while other groups' snapshots could use all of storage's rate" {
  set_time_limit(120s)
  with_site(() => {
    use_volumes_with_room(volumes_of_services([20, 200, 200, 200]))
    Peers.copy_time = 1h
    Peers.rate_limit = fakes.RateLimit { per_second: 5 }
    _ = start_command(backup_command)
    expect becomes_true(1m, () => Peers.events.has("resume s0"))
    expect becomes_true(1m, () => Peers.copies_on("h0") == 20) and Peers.pauses.size == 3
  })
}

test "a group's 429s hold up no other group's copies" {
  with_site(() => {
    Peers.turned_away = ["PUT volumes/inboxes"]
    Peers.copy_time = 1s
    _ = start_command("{backup_command} --poll 1s")
    wait(3s)
    expect Peers.copied.size == 4 and Peers.is_paused("mail")
  })
}

test "429s don't use up a lease's or a snapshot's four attempts, though other errors do" {
  with_site(() => {
    call: Text = each("PUT leases", "PUT volumes")
    errors = each(3, 4)
    use_volumes(volumes_on("east", 1))
    Peers.next_statuses[call] = List.filled(Size(errors), List.filled(9, 429) + [503]).join([])
    expect run_command(backup_command).exit_code == if errors == 3 { 0 } else { 1 }
    expect Peers.next_statuses.get(call)?.size == 0 and Peers.is_tidy()
  })
}

test "a pause still only gets four attempts, even if they're answered with 429" {
  with_site(() => {
    Peers.turned_away = ["PUT services/mail"]
    since = checkpoint()
    expect run_command(backup_command).stdout == report_without(["inboxes"])
    expect since.outgoing_calls("PUT /services/mail").size == 4
  })
}

test "429s are waited out for 30 s, or until the group's time is over" {
  with_site(() => {
    (max_pause_seconds, limit) = each((300, 30s), (10, 10s))
    use_volumes(volumes_on("east", each(1, 100)), max_pause_seconds)
    Peers.turned_away = [each("PUT leases", "PUT volumes")]
    since = checkpoint()
    process = start_command(backup_command)
    wait(limit - 1s)
    expect since.outgoing_calls("PUT").size < 5 * limit.seconds() + 34

    if each(false, true) {
      Peers.turned_away = []
      expect process.wait_for_exit(1m) == 0 and Peers.is_tidy()
    } else {
      expect process.wait_for_exit(3s) == 1 and Peers.is_tidy()
    }
  })
}

test "each snapshot that gets through gives its group another 30 s, within its time" {
  with_site(() => {
    use_volumes(volumes_on("east", 6), max_pause_seconds: 110)
    Peers.turned_away = List.filled_by(6, at => "PUT volumes/east-{at}/")
    process = start_command(backup_command)
    for _ in 0..4 {
      wait(25s)
      _ = Peers.turned_away.pop()
    }

    wait(9s)
    expect Peers.is_paused("db")
    expect process.wait_for_exit(2s) == 1 and Peers.copied.size == 4 and Peers.is_tidy()
  })
}

test "snapshots that only get 429s don't keep the lanes from the others" {
  with_site(() => {
    limited = each(volumes_on("east", 40), volumes_on_hosts("east", 40, 1))
    others = volumes_on("west", 10).map(volume => fakes.Volume { ..volume, host: limited[39].host })
    use_volumes(limited + others)
    Peers.turned_away = ["PUT volumes/east"]
    expect run_command(backup_command).exit_code == 1 and Peers.copied.size == 10
  })
}

test "a group that gives up for its 429s hears out the snapshots that are under way" {
  with_site(() => {
    Peers.turned_away = ["PUT volumes/tables"]
    Peers.slow_calls = [("PUT volumes/journal", 45s)]
    process = start_command("{backup_command} --timeout 1m")
    wait(44s)
    Peers.slow_calls = []
    expect becomes_true(2s, () => Peers.pauses.is_empty())
    expect process.wait_for_exit(1m) == 1 and process.stdout() == report_without(["tables"])
  })
}

test "a signal or the window's end stops the wait for storage's rate" {
  with_site(() => {
    Peers.turned_away = [each("PUT leases", "PUT volumes")]
    process = start_command(run_with_window(10s))
    wait(9s)
    is_interrupted = each(false, true)
    if is_interrupted { process.signal(:term) } else { wait(1s) }
    expect process.wait_for_exit(500ms) == 1 and Peers.is_tidy()
  })
}
