# Backup Window Runner
An overnight backup command. It pauses services in dependency order, snapshots their volumes, resumes
them in reverse order, and copies the snapshots to backup storage within each host's limit. It resumes
everything that it paused, even after its own crash. PROTOCOL.md describes the two web services that
it calls, and NOTES.md has its finer rules.

## Running it
`stet build` makes tmp/main, and `stet release -o out/backup-window` makes a release. To try it against
stand-ins for the services:

    python3 test/services.py example/plan.json 8750 &
    export CONTROL_URL=http://127.0.0.1:8750 CONTROL_TOKEN=any
    export STORAGE_URL=http://127.0.0.1:8750 STORAGE_TOKEN=any
    tmp/main check example/plan.json
    tmp/main run example/plan.json --state tmp/state --until "$(date -u -d '+1 hour' +%FT%TZ)"
    tmp/main recover --state tmp/state
    kill $!

- `check` checks a plan, and prints the order of its pauses.
- `run` makes a backup in the window that closes at `--until`, and prints whether each volume was
  backed up. Its log goes to standard error. `--timeout` limits each call (10s), and `--poll` is how
  often it asks about copies (5s).
- `recover` resumes and cleans up whatever a run left behind, and starts nothing.

**If a run is killed, services may stay paused until the next `run` or `recover`** with the same
`--state` folder and URLs, so have a supervisor restart it. With the same `--until` and plan, a run
carries on with the same backup. A URL has to be https, unless it's on this machine.

| Exit code | Meaning |
|-|-|
| 0 | Every volume was backed up, or `check` or `recover` succeeded. |
| 1 | Some volumes weren't backed up. Nothing is left paused or copying. |
| 2 | A setting, the plan or the record is wrong, or another command has the state folder. |
| 3 | Nothing is left paused, but a copy or a snapshot may remain, or the record couldn't be saved. Run `recover`. |

## The plan
A plan is JSON, as in example/plan.json. Unknown fields, unknown or repeated names, and cycles are refused.

| Field | Holds |
|-|-|
| `hosts` | Each one's `name`, and its `copy_limit`, which is how many copies it may run at once. |
| `services` | Each one's `name`, and optionally the services that it `relies_on`. |
| `volumes` | Each one's `name`, its `host`, and its `writers`, which are all the services that write to it. |
| `max_pause_seconds` | The time allowed for all the pauses and snapshots together. It's 300 by default. |

A name has 1 to 255 letters, digits or any of `-_.@`, and doesn't begin with a dot.

## The recovery record
record.json in the state folder lists the services that may be paused, each snapshot and whether its
copy may be running, and the volumes that are done. It's saved before the calls that it covers
(src/record.stet).

## What's proved, and what's only tested
Proved:
- A run doesn't return, even with a failure, until each pause that was confirmed or may have worked
  has a confirmed resume. The same goes for the pauses in a record that it has loaded.
- No service is asked to pause until a record that lists it has been saved, or before its dependents
  are confirmed paused.
- A snapshot is only requested after the volume's writers are confirmed paused, and before their resumes.
- Choosing the copies to start never takes a host over its limit, counting every copy that the record
  says may be running, and leaves no snapshot waiting for a host that has room. No copy is requested
  until a record that counts it has been saved.
- No index, sum or precondition in this program's own code can fail. It has one explicit panic, for a
  record that was edited to name a host outside its plan.

Only tested:
- Reading the plan, which finds each service's dependents, and writing and reading the record.
- Telling from an HTTP answer whether a call was confirmed, refused or may have worked.
- The order of the resumes, and that a late snapshot request can't take effect after them.
- That the steps together keep each host's limit across restarts, and that the report is true.
- Timeouts, retries, signals and the window.

The tests run the whole program against fake services that check the rules at each call, with
simulated kills, power cuts, disk faults, and lost or late calls. test/run.py runs the built program,
on up to 1,000 services and 5,000 volumes. All of this relies on the services keeping to PROTOCOL.md.
