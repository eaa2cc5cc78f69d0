#!/usr/bin/env python3
# Runs the built program, $PROGRAM, with real sockets, signals and pipes, and on a large plan.
import atexit
import contextlib
import datetime
import json
import os
import pty
import resource
import select
import signal
import socket
import subprocess
import sys
import termios
import threading
import time

sys.dont_write_bytecode = True
from services import Server, Site

server = Server(int(os.environ["PORT"]), None)
threading.Thread(target=server.serve_forever, daemon=True).start()
url = f"http://127.0.0.1:{server.server_port}"
environment = {**os.environ, "CONTROL_URL": url, "CONTROL_TOKEN": "x", "STORAGE_URL": url, "STORAGE_TOKEN": "x"}


def prepare(name, hosts=1, services=3, volumes=4, copy_seconds=0.05, window_seconds=600, pause_seconds=300, chained=True):
    """Returns a site and the command that backs it up. If it's chained, each service relies on the next."""
    plan = {
        "max_pause_seconds": pause_seconds,
        "hosts": [{"name": f"h{i}", "copy_limit": 2} for i in range(hosts)],
        "services": [{"name": f"s{i}", "relies_on": [f"s{i + 1}"][: services - 1 - i] if chained else []} for i in range(services)],
        "volumes": [{"name": f"v{i}", "host": f"h{i % hosts}", "writers": [f"s{i % services}"]} for i in range(volumes)],
    }
    with open(f"{name}.json", "w") as plan_file:
        json.dump(plan, plan_file)
    until = datetime.datetime.now(datetime.timezone.utc) + datetime.timedelta(seconds=window_seconds)
    server.site = Site(plan, copy_seconds)
    options = ["--state", name, "--until", until.isoformat(), "--poll", "50ms"]
    return server.site, [os.environ["PROGRAM"], "run", f"{name}.json", *options]


def start(command, stdout=subprocess.PIPE, stderr=subprocess.PIPE, **options):
    process = subprocess.Popen(command, env=environment, stdout=stdout, stderr=stderr, text=True, **options)
    atexit.register(process.kill)
    return process


def wait_until(condition):
    deadline = time.monotonic() + 30
    while not condition():
        assert time.monotonic() < deadline, "timed out"
        time.sleep(0.01)


def finish(site, process, exit_code, backed_up):
    try:
        report, log = process.communicate(timeout=120)
    finally:
        process.kill()
    assert process.returncode == exit_code, (process.returncode, log)
    assert report.count(": backed up") == len(site.copied) == backed_up, report
    assert not site.broken_rules and not site.paused() and not site.snapshots, site.broken_rules


def start_and_stall_last_pause(site, command, **options):
    site.unanswered = "/services/s2"
    process = start(command, **options)
    wait_until(lambda: len(site.paused()) == 3)
    return process


def test_kill_during_a_pause():
    site, command = prepare("pausing")
    process = start_and_stall_last_pause(site, command)
    process.kill()
    process.wait()
    site.unanswered = None
    finish(site, start(command), 0, backed_up=4)


def test_restart_with_a_plan_that_never_arrives():
    site, command = prepare("fifo")
    process = start_and_stall_last_pause(site, command)
    process.kill()
    process.wait()
    os.remove("fifo.json")
    os.mkfifo("fifo.json")
    finish(site, start([*command, "--timeout", "2s"]), 2, backed_up=0)


def read_log_until(process, words):
    log = ""
    while words not in log:
        assert select.select([process.stderr], [], [], 30)[0], log
        piece = os.read(process.stderr.fileno(), 4096).decode()
        assert piece, log
        log += piece
    return log


def test_missing_storage_token_is_reported_at_once():
    site, command = prepare("no-token")
    process = start_and_stall_last_pause(site, command)
    process.kill()
    process.wait()
    process = start(["env", "-u", "STORAGE_TOKEN", *command])
    assert "STORAGE_TOKEN" in read_log_until(process, "services may still be paused")
    assert len(site.paused()) == 3  # The lease has five minutes to run.
    process.kill()
    process.wait()


def test_kill_during_copies():
    site, command = prepare("copying", copy_seconds=1)
    process = start(command)
    wait_until(lambda: len(site.copies["h0"]) == 2)
    process.kill()
    process.wait()
    finish(site, start(command), 0, backed_up=4)


def signals(names):
    return {signal.Signals[f"SIG{name}"] for name in names.split() if hasattr(signal, f"SIG{name}")}


HARMLESS = signals("CHLD CONT PIPE TSTP URG WINCH XFSZ")
NOT_CATCHABLE = signals("KILL STOP TTIN TTOU ABRT BUS FPE ILL SEGV STKFLT SYS TRAP")  # by a Stet program


def test_every_signal_that_would_end_it():
    for kind in sorted(signal.valid_signals() - HARMLESS - NOT_CATCHABLE):
        site, command = prepare(f"signal-{int(kind)}")
        process = start_and_stall_last_pause(site, command)
        process.send_signal(kind)
        finish(site, process, 1, backed_up=0)


def test_ctrl_z_and_harmless_signals():
    site, command = prepare("harmless")
    # As a shell does, give it a group of its own. The kernel drops Ctrl-Z for an orphaned one.
    process = start_and_stall_last_pause(site, [*command, "--timeout", "2s"], process_group=0)
    for kind in sorted(HARMLESS):  # SIGCONT comes before SIGTSTP, so it doesn't undo it.
        process.send_signal(kind)
    site.unanswered = None
    wait_until(lambda: not site.paused())
    finish(site, process, 0, backed_up=4)


def test_ctrl_c_that_also_ends_the_logs_reader():
    site, command = prepare("pipe")
    process = start_and_stall_last_pause(site, command)
    process.stderr.close()
    process.stderr = None
    process.send_signal(signal.SIGINT)
    finish(site, process, 1, backed_up=0)


def test_ctrl_s_during_a_pause():
    site, command = prepare("terminal", pause_seconds=3)
    screen, terminal = pty.openpty()
    process = start_and_stall_last_pause(site, command, stdout=terminal, stderr=terminal)
    termios.tcflow(terminal, termios.TCOOFF)
    wait_until(lambda: not site.paused())  # The stalled pause uses up the lease, so nothing is copied.

    # After Ctrl-Q, the log catches up, and the report follows it.
    termios.tcflow(terminal, termios.TCOON)
    shown = b""
    while b"v3: NOT backed up" not in shown:
        assert select.select([screen], [], [], 30)[0], shown
        shown += os.read(screen, 4096)
    assert shown.index(b"resumed s2") < shown.index(b"resumed s0") < shown.index(b"v0: NOT backed up"), shown
    assert process.wait(30) == 1 and not site.broken_rules


def fill(descriptor):
    os.set_blocking(descriptor, False)
    with contextlib.suppress(BlockingIOError):
        while True:
            os.write(descriptor, b"x" * 4096)
    os.set_blocking(descriptor, True)


def test_log_pipe_that_is_never_read():
    site, command = prepare("full-pipe")
    _unread, log = os.pipe()
    fill(log)
    finish(site, start(command, stderr=log), 0, backed_up=4)


def test_signal_with_a_log_socket_that_is_never_read():
    site, command = prepare("full-socket")
    _unread, log = socket.socketpair()
    fill(log.fileno())
    process = start_and_stall_last_pause(site, command, stderr=log)
    process.send_signal(signal.SIGTERM)
    finish(site, process, 1, backed_up=0)


def test_no_log_at_all():
    site, command = prepare("no-log")
    finish(site, start(["sh", "-c", 'exec "$@" 2>&-', "sh", *command]), 0, backed_up=4)


def test_log_and_report_in_one_file():
    site, command = prepare("file")
    with open("file.log", "w") as log:
        assert start(command, stdout=log, stderr=log).wait(120) == 0
    with open("file.log") as log:
        words = [line.split()[0] for line in log]
    assert words == ["starting"] + ["paused"] * 3 + ["snapshotted"] * 4 + ["resumed"] * 3 + ["copied"] * 4 + ["v0:", "v1:", "v2:", "v3:"], words


def test_window():
    site, command = prepare("window", copy_seconds=600, window_seconds=3)
    finish(site, start(command), 1, backed_up=0)


def test_host_that_hangs():
    site, command = prepare("hung", hosts=2, volumes=100)
    site.hung_hosts = {"h0"}
    process = start([*command, "--timeout", "1s"])
    wait_until(lambda: sum(site.volumes[name]["host"] == "h1" for name in site.copied.copy()) == 50)
    site.hung_hosts = set()
    finish(site, process, 0, backed_up=100)


def test_1024_open_files_are_enough():
    # The first groups leave some 800 copies whose calls hang, and 15 more each have 32 snapshots hanging.
    site, command = prepare("files", hosts=500, services=30, volumes=2100, chained=False)
    site.hung_hosts = set(site.limits)
    site.unanswered = tuple(f"/volumes/v{i}/" for i in range(2100) if i % 30 >= 15)
    limit = lambda: resource.setrlimit(resource.RLIMIT_NOFILE, (1024, 1024))
    with open("files.log", "w") as log:
        process = start([*command, "--at-once", "16", "--timeout", "3s"], stderr=log, preexec_fn=limit)
    wait_until(lambda: sum(len(copies) for copies in list(site.copies.values())) >= 100)
    site.hung_hosts, site.unanswered = set(), None
    finish(site, process, 0, backed_up=2100)
    with open("files.log") as log:
        assert "open files" not in log.read()


def test_large_plan():
    site, command = prepare("large", hosts=100, services=1000, volumes=5000)
    finish(site, start(command), 0, backed_up=5000)


def test_large_plan_with_a_group_for_each_service():
    site, command = prepare("groups", hosts=100, services=1000, volumes=5000, chained=False)
    lines = subprocess.check_output([command[0], "groups", "groups.json"], text=True).splitlines()
    assert len(lines) == 1000 and lines[7] == "v7 v1007 v2007 v3007 v4007: s7", lines[:10]
    finish(site, start(command), 0, backed_up=5000)
    assert site.most_groups_down <= 4


def test_large_plan_with_most_services_kept_running():
    site, command = prepare("kept", hosts=100, services=1000, volumes=5000, chained=False)
    kept = [word for i in range(20, 1000) for word in ("--keep-running", f"s{i}")]
    lines = subprocess.check_output([command[0], "groups", "kept.json", *kept], text=True).splitlines()
    assert len(lines) == 22 and lines[20] == "(left out): " + " ".join(f"v{i}" for i in range(5000) if i % 1000 >= 20)
    finish(site, start([*command, *kept]), 0, backed_up=100)
    assert set(site.pauses) == {f"s{i}" for i in range(20)}


def test_kill_with_many_groups_down():
    site, command = prepare("many-down", hosts=10, services=40, volumes=40, chained=False)
    site.unanswered = "/volumes"
    process = start([*command, "--at-once", "16"])
    wait_until(lambda: len(site.snapshots) == 16)
    process.kill()
    process.wait()
    site.unanswered = None
    finish(site, start(command), 0, backed_up=40)
    assert site.most_groups_down == 16


for name, test in list(globals().items()):
    if name.startswith("test_"):
        began = time.monotonic()
        test()
        print(f"{name}: {time.monotonic() - began:.1f} s", flush=True)
