#!/usr/bin/env python3
# Runs the built program, $PROGRAM, with real sockets, signals and pipes, and on a large plan.
import datetime
import json
import os
import signal
import subprocess
import sys
import threading
import time

sys.dont_write_bytecode = True
from services import Server, Site

server = Server(int(os.environ["PORT"]), None)
threading.Thread(target=server.serve_forever, daemon=True).start()
url = f"http://127.0.0.1:{server.server_port}"
environment = {**os.environ, "CONTROL_URL": url, "CONTROL_TOKEN": "x", "STORAGE_URL": url, "STORAGE_TOKEN": "x"}


def prepare(name, hosts=1, services=3, volumes=4, copy_seconds=0.05, window_seconds=600):
    """Returns a site in which each service relies on the next, and the command that backs it up."""
    plan = {
        "hosts": [{"name": f"h{i}", "copy_limit": 2} for i in range(hosts)],
        "services": [{"name": f"s{i}", "relies_on": [f"s{i + 1}"][: services - 1 - i]} for i in range(services)],
        "volumes": [{"name": f"v{i}", "host": f"h{i % hosts}", "writers": [f"s{i % services}"]} for i in range(volumes)],
    }
    with open(f"{name}.json", "w") as plan_file:
        json.dump(plan, plan_file)
    until = datetime.datetime.now(datetime.timezone.utc) + datetime.timedelta(seconds=window_seconds)
    server.site = Site(plan, copy_seconds)
    options = ["--state", name, "--until", until.isoformat(), "--poll", "50ms"]
    return server.site, [os.environ["PROGRAM"], "run", f"{name}.json", *options]


def start(command, **options):
    return subprocess.Popen(command, env=environment, stdout=subprocess.PIPE, stderr=subprocess.PIPE, text=True, **options)


def wait_until(condition):
    deadline = time.monotonic() + 30
    while not condition():
        assert time.monotonic() < deadline, "timed out"
        time.sleep(0.01)


def finish(site, process, exit_code, backed_up):
    try:
        report, log = process.communicate(timeout=120)
    finally:
        process.kill()
    assert process.returncode == exit_code, (process.returncode, log)
    assert report.count(": backed up") == len(site.copied) == backed_up, report
    assert not site.broken_rules and not site.paused() and not site.snapshots, site.broken_rules


def start_and_stall_last_pause(site, command):
    site.unanswered = "/services/s2"
    process = start(command)
    wait_until(lambda: len(site.paused()) == 3)
    return process


def test_kill_during_a_pause():
    site, command = prepare("pausing")
    process = start_and_stall_last_pause(site, command)
    process.kill()
    process.wait()
    site.unanswered = None
    finish(site, start(command), 0, backed_up=4)


def test_kill_during_copies():
    site, command = prepare("copying", copy_seconds=1)
    process = start(command)
    wait_until(lambda: len(site.copies["h0"]) == 2)
    process.kill()
    process.wait()
    finish(site, start(command), 0, backed_up=4)


def test_signals():
    for kind in [signal.SIGINT, signal.SIGTERM]:
        site, command = prepare(kind.name)
        process = start_and_stall_last_pause(site, command)
        process.send_signal(kind)
        finish(site, process, 1, backed_up=0)


def test_ctrl_c_that_also_ends_the_logs_reader():
    site, command = prepare("pipe")
    process = start_and_stall_last_pause(site, command)
    process.stderr.close()
    process.stderr = None
    process.send_signal(signal.SIGINT)
    finish(site, process, 1, backed_up=0)


def test_window():
    site, command = prepare("window", copy_seconds=600, window_seconds=3)
    finish(site, start(command), 1, backed_up=0)


def test_large_plan():
    site, command = prepare("large", hosts=100, services=1000, volumes=5000)
    finish(site, start(command), 0, backed_up=5000)


for name, test in list(globals().items()):
    if name.startswith("test_"):
        began = time.monotonic()
        test()
        print(f"{name}: {time.monotonic() - began:.1f} s", flush=True)
