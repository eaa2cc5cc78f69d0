// Commands that are given other URLs than the record's, with and without --moved.
import server/scenarios {
  CommandResult, Peers, checkpoint, peer_address, read_file, run_command, start_command, wait,
  write_file,
}
import /src/fakes { Site }
import /src/main { with_site }
import ./helpers/commands {
  backup_command, kill_all, kill_run_after, kill_run_while_all_are_paused, next_backup_command,
  recover_command, report_without, url_setting,
}
import ./helpers/plans { example_plan }
import ./helpers/records { RecordFile, edit_record, list_pause_of_web, record_text }
import ./helpers/site { all_volumes, by_group, resume_order }

with scenarios, Peers = Site {}

test "another site's control doesn't clear the record" {
  with_site(() => {
    kill_run_while_all_are_paused()
    saved = read_file("state/record.json")
    since = checkpoint()
    result = run_command("{url_setting("other", "control")} {recover_command}")
    expect result.exit_code == 2 and result.stderr.contains("services may still be paused")
    expect since.outgoing_calls("").is_empty() and read_file("state/record.json") == saved
  })
}

test "another site's storage doesn't free a running copy's slot" {
  with_site(() => {
    Peers.copy_time = 30m
    kill_run_after(1s)
    _ = run_command("{url_setting("other", "storage")} {recover_command}")

    // The fakes check the limits.
    Peers.copy_time = 12s
    expect run_command(next_backup_command).exit_code == 0 and Peers.is_tidy()
  })
}

test "whatever the record lists, no command takes it to another site" {
  with_site(() => {
    match each("pauses", "snapshots", "both") {
      "pauses" => {
        write_file("plan.json", `{"hosts":[],"services":[],"volumes":[]}`)
        expect run_command(backup_command).exit_code == 0
        list_pause_of_web()
        write_file("plan.json", example_plan)
      }
      "snapshots" => kill_run_after(1s)
      else => kill_run_while_all_are_paused()
    }

    service = each("control", "storage")
    saved = read_file("state/record.json")
    since = checkpoint()
    command = each(recover_command, backup_command, next_backup_command)
    result = run_command("{url_setting("other", service)} {command}")
    expect result.exit_code == 2 and result.stdout.is_empty()
    expect result.stderr.contains(peer_address(service))
      and result.stderr.contains(peer_address("other-{service}"))

    calls = since.outgoing_calls("")
    if service == "control" {
      expect calls.is_empty() and read_file("state/record.json") == saved
    } else {
      expect calls.all(call => call.peer == "control") and Peers.pauses.is_empty()
    }

    expect run_command(recover_command).exit_code == 0 and Peers.is_tidy()
  })
}

test "wherever a run crashes, another site's answers clear nothing" {
  set_time_limit(120s)
  with_site(() => {
    write_file("state/record.json", "\{}")  // An older program left this, with no URLs.
    _ = simulate(only: [:crash, :power_loss], () => run_command(backup_command))
    for service in ["control", "storage"] {
      _ = run_command("{url_setting("other", service)} {recover_command}")
    }

    expect run_command(recover_command).exit_code == 0 and Peers.is_tidy()
  })
}

test "a finished backup doesn't count at other addresses" {
  with_site(() => {
    expect run_command(backup_command).exit_code == 0
    setting = url_setting("moved", each("control", "storage"))
    if each(false, true) {
      expect run_command("{setting} {recover_command}").exit_code == 0
    }

    Peers.events = []
    expect run_command("{setting} {backup_command}").exit_code == 0
    expect Peers.names_in("copy").sorted() == all_volumes
  })
}

fn moved_settings() -> Text {
  "{url_setting("moved", "control")} {url_setting("moved", "storage")}"
}

test "with --moved, recover carries on at the new addresses" {
  with_site(() => {
    kill_run_while_all_are_paused()
    expect run_command("{moved_settings()} {recover_command}").exit_code == 2
    expect run_command("{moved_settings()} {recover_command} --moved").exit_code == 0
    expect by_group("resume") == resume_order and Peers.is_tidy()
  })
}

test "with --moved, a run carries on with its backup, and the record takes the new addresses" {
  with_site(() => {
    kill_run_after(1s)
    Peers.events = []
    process = start_command("{moved_settings()} {backup_command} --moved")
    wait(1s)
    kill_all([process])

    expect run_command(backup_command).exit_code == 2
    expect run_command("{moved_settings()} {backup_command}").exit_code == 0 and Peers.is_tidy()
    expect Peers.events.sorted() == ["copy inboxes", "copy uploads"]

    // A finished backup moves too.
    expect run_command("{backup_command} --moved") == CommandResult { stdout: report_without([]) }
  })
}

test "--moved doesn't make the record forget a URL that isn't given" {
  with_site(() => {
    kill_run_after(1s)
    expect run_command("STORAGE_URL= {recover_command} --moved").exit_code == 2
    expect run_command("{url_setting("other", "storage")} {recover_command}").exit_code == 2
    expect run_command(recover_command).exit_code == 0 and Peers.is_tidy()
  })
}

test "a final slash is ignored, and a query counts but isn't recorded or shown" {
  with_site(() => {
    service = each("control", "storage")
    setting = "{service.upper_ascii()}_URL={peer_address(service).trim_suffix("/")}"
    query: Str = each("", "?key=hunter2")
    process = start_command("{setting}/{query} {backup_command}")
    wait(1s)
    kill_all([process])
    saved = record_text()
    expect not saved.contains("hunter") and not saved.contains("-token")

    result = run_command("{setting}?key=hunter3 {recover_command}")
    expect result.exit_code == 2 and not result.stderr.contains("hunter")
    expect run_command("{setting}{query} {recover_command}").exit_code == 0 and Peers.is_tidy()
  })
}

test "a record with no URLs accepts any, and its backup carries on" {
  with_site(() => {
    kill_run_after(1s)

    // Such a record is from before there were groups, too.
    edit_record(record => {
      record = RecordFile {
        ..record,
        stet_version: none,
        control_url: none,
        storage_url: none,
        pauses: none,
      }
    })

    Peers.events = []
    expect run_command("{moved_settings()} {backup_command}").exit_code == 0 and Peers.is_tidy()
    expect Peers.events.sorted() == ["copy inboxes", "copy uploads"]
  })
}
