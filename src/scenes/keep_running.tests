// Runs with --keep-running. What `groups` prints for it is in groups_command.tests.
import server/scenarios { CommandResult, Peers, checkpoint, run_command, start_command, wait }
import /src/fakes { Site }
import /src/main { with_site }
import ./helpers/commands {
  backup_command, is_refusal, keeping, kill_run_after, kill_run_while_pausing, leave_stuck,
  next_backup_command, report_without,
}
import ./helpers/plans { use_stacks }
import ./helpers/site { by_group, stack_events, with_needed }

with scenarios, Peers = Site {}

test "a kept service's volumes are left out, until a later run backs up just those" {
  with_site(() => {
    Peers.copy_time = 0s
    since = checkpoint()
    first = run_command(keeping(backup_command, ["mail"]))
    expect first.exit_code == 0 and first.stdout == report_without([], left_out: ["inboxes"])
    for call in since.outgoing_calls("") {
      expect not call.text.contains("mail") and not call.text.contains("inboxes")
    }

    Peers.events = []
    second = run_command(backup_command)
    expect second.exit_code == 0 and second.stdout == report_without([])
    expect Peers.events == ["pause mail", "snapshot inboxes", "resume mail", "copy inboxes"]

    since_second = checkpoint()
    third = run_command(keeping(backup_command, ["mail"]))
    expect third.exit_code == 0 and third.stdout == report_without([])
    expect since_second.outgoing_calls("").is_empty()
  })
}

test "a failed copy still counts beside volumes that are left out" {
  with_site(() => {
    Peers.copy_time = 0s
    Peers.failing_copies = ["uploads"]
    result = run_command(keeping(backup_command, ["db"]))
    expect result.exit_code == 1 and Peers.is_tidy()
    expect result.stdout == report_without(["uploads"], left_out: ["tables", "journal"])
    expect by_group("pause") == ["web", "api", "mail"]
    ids = Peers.pause_ids
    expect ids.get("web") == ids.get("api") and ids.get("web") != ids.get("mail")
  })
}

test "whichever services are kept running, neither they nor what they rely on is paused" {
  with_site(() => {
    var kept = List<Str>()
    for name in fakes.services {
      if each(false, true) { kept.push(name) }
    }

    running = kept.flat_map(name => with_needed(name))
    left_out = fakes.volumes.filter(volume => volume.writers.words().any(name => running.has(name)))
    since = checkpoint()
    result = run_command(keeping(backup_command, kept + kept))

    expect result.exit_code == 0 and Peers.is_tidy() and Peers.copied.size == 5 - left_out.size
    expect result.stdout == report_without([], left_out.map(volume => volume.name[..]))
    expect running.all(name => since.outgoing_calls("PUT /services/{name}/").is_empty())
    expect result.stderr.lines().filter(line => line.starts_with("keeping")).join(",")
      == kept.map(name => "keeping {name} running").join(",")
  })
}

test "a run that leaves out every volume makes no call, and succeeds" {
  with_site(() => {
    use_stacks(1)
    since = checkpoint()
    expect run_command(keeping(backup_command, ["db0"])) == CommandResult {
      stdout: "tables0: left out\njournal0: left out\n",
      stderr: "keeping db0 running\n",
    }

    expect since.outgoing_calls("").is_empty()
  })
}

test "a run refuses to keep running what isn't a service" {
  with_site(() => {
    since = checkpoint()
    expect is_refusal(run_command(keeping(backup_command, ["mial"])), "mial")
    expect since.outgoing_calls("").is_empty()
  })
}

test "a restart resumes, even if it's to keep running what isn't a service" {
  with_site(() => {
    kill_run_while_pausing()
    name = each("mial", "not/a/name")
    expect is_refusal(run_command(keeping(backup_command, [name])), name) and Peers.is_tidy()
    expect Peers.events[3..] == ["resume db", "resume api", "resume web"]
  })
}

test "a restart resumes a kept service that an earlier run paused" {
  with_site(() => {
    kill_run_while_pausing()
    expect run_command(keeping(backup_command, ["web"])).exit_code == 0 and Peers.is_tidy()
    expect stack_events()[3..] == ["resume db", "resume api", "resume web"]
  })
}

test "a restart still copies the snapshot that an earlier run took of a kept service's volume" {
  with_site(() => {
    kill_run_after(1s)
    Peers.events = []
    does_fail = each(false, true)
    if does_fail { Peers.failing_copies = ["inboxes"] }
    result = run_command(keeping(backup_command, ["mail"]))
    expect result.exit_code == 0 and Peers.names_in("pause").is_empty() and Peers.is_tidy()
    expect result.stdout
      == if does_fail { report_without([], left_out: ["inboxes"]) } else { report_without([]) }
  })
}

test "a stuck service's volume only counts as left out if it needs a kept one" {
  with_site(() => {
    leave_stuck(["api"])
    process = start_command(keeping(next_backup_command, ["db"]))
    wait(5m)
    Peers.stuck_resumes = []
    expect process.wait_for_exit(1m) == 1 and Peers.names_in("pause") == ["mail"]
    expect process.stdout() == report_without(["uploads"], left_out: ["tables", "journal"])
  })
}
