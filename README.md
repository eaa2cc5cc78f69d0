# Backup Window Runner
This command makes an overnight backup of the volumes that your services write to. It pauses the services in
dependency order, takes a snapshot of each volume, and resumes the services in reverse order. It then copies the
snapshots to backup storage, several at once within each host's limit. It resumes everything that it paused, even
after its own crash.

It does this by calling two web services, which PROTOCOL.md describes. *Control* pauses and resumes services, and
*storage* takes and copies snapshots. NOTES.md has the program's finer rules.

## Making a backup
This example backs up the five volumes in example/plan.json, with a stand-in for both web services. Run it from
this folder. It takes about ten seconds once the program is built.

    stet build
    python3 test/services.py example/plan.json 8750 &
    export CONTROL_URL=http://127.0.0.1:8750 CONTROL_TOKEN=any
    export STORAGE_URL=http://127.0.0.1:8750 STORAGE_TOKEN=any
    tmp/main run example/plan.json --state tmp/state --until 2099-01-01T05:00:00Z 2>tmp/backup.log
    kill $!

The run logs each pause, snapshot, resume and copy to standard error. At its end, it prints this report:

    tables: backed up
    journal: backed up
    uploads: backed up
    inboxes: backed up
    archive: backed up

For a real backup, build the program with `stet release -o out/backup-window`, and set the four variables for
your own web services. A URL has to be https, unless it's on the same machine.

- `--until` is when tonight's window closes. Any backups that are unfinished by then are abandoned. Running again
  with the same time and plan carries on with the same backup, and only does what's missing. Another time or plan
  begins a new backup.
- `--state` is the folder where the program records what it would have to undo after a crash. Use the same one
  every night. Only one command can use it at a time.

| Exit code | Meaning |
|-|-|
| 0 | Every volume was backed up or `left out`, or another command succeeded. |
| 1 | Some volumes were `NOT backed up`. Nothing is left paused or copying. |
| 2 | A setting, the command line, the plan or the record is wrong, or another command has the state folder. If an earlier run left services paused, they may still be. |
| 3 | Nothing is left paused, but a copy or a snapshot may remain, or the record couldn't be saved. Run `recover`. |
| 101 | The report couldn't be written, though the backup may be complete. |
| 141 | The report's reader had gone, though the backup may be complete. |

## Writing a plan
A plan is a JSON file like example/plan.json.

| Field | What it holds |
|-|-|
| `hosts` | Each host has a `name` and a `copy_limit`, which is how many copies it may run at once. |
| `services` | Each service has a `name`, and may list the services that it `relies_on`. |
| `volumes` | Each volume has a `name`, a `host` and `writers`, which are all the services that write to it. |
| `max_pause_seconds` | This is the time that each group has for its pauses and snapshots together. It's 300 by default. |

A name has 1 to 255 letters, digits or any of `-_.@`, and doesn't begin with a dot. A plan is refused if it has an
unknown field, an unknown name, a name that's defined twice, or services that rely on each other in a cycle.
`tmp/main check example/plan.json` checks a plan, and prints the order of its pauses.

### What goes down together
A volume *needs* its writers, and every service that relies on one of them, directly or through others. Volumes
that need a service in common are in one *group*, and so are those linked by a chain of such volumes. Those with no
writers form one group. Each group is paused, snapshotted, resumed and copied by itself, and a service that no
volume needs is never paused. The `groups` command prints each group's volumes and services:

    $ tmp/main groups example/plan.json
    tables journal uploads: web api db
    inboxes: mail
    archive: (none)

A run starts the groups in that order, which is the order of their first volumes in the plan.

## Options
| Option | Commands | What it does |
|-|-|-|
| `--at-once N` | `run` | It lets N groups be down at once, from 1 to 16. The default is 4. |
| `--timeout TIME` | `run`, `recover` | It sets how long to wait for each call. The default is 10s. |
| `--poll TIME` | `run` | It sets how often to ask about a running copy. The default is 5s. |
| `--keep-running NAME` | `run`, `groups` | It says that a service can't go down tonight. You can repeat it. |
| `--moved` | `run`, `recover` | It says that the same web services have new URLs. Without it, an earlier run's pauses and snapshots aren't taken to other URLs. |

A run logs each service that it keeps running, and reports the volumes that need one as `left out`, unless the
backup already has them. Those don't make the exit code 1, and a later run without the option backs them up.
**They can be more than the service writes,** so an alert that only reads the exit code won't notice that keeping
web running also leaves out db's volumes. `groups` shows this beforehand:

    $ tmp/main groups example/plan.json --keep-running web
    inboxes: mail
    archive: (none)
    (left out): tables journal uploads
    (never paused): web api db

## When something goes wrong
**If a run is interrupted** by a signal such as Ctrl-C, it resumes the services and abandons the unfinished backups.

**If a run is killed, services may stay paused** until the next command with the same state folder and URLs, so have
a supervisor restart it. To resume them and delete the run's snapshots without starting a backup, use `recover`:

    tmp/main recover --state tmp/state

**If a service won't resume,** it's passed over after two minutes, and the backup goes on. The command never gives
up on it, and only prints its report and exits once the resume is confirmed, so alert on a run that outlasts its
window. It frees the state folder meanwhile, and later runs skip the volumes that need that service until it's back.

## Limits
### The machine
- A limit of 256 open files can be too few, and cost a healthy host its backups. The tests get by with 1,024.
- The program's own time grows quickly with one host's volumes. Copied two at a time, 5,000 take it about 15 s, and
  20,000 over two minutes.
- Copy limits only count the runs that share a state folder.
- A service that stays dead leaves one more process running each night. You can kill all but one of them.
- A dead service keeps the state folder in use for its two minutes or the rest of the work, whichever is longer, and
  then for one `--timeout` for each 32 such services in a group. With quick copies that's about 135 s, or a little
  over seven minutes with `--timeout 5m`.

### Restarts
- A restart finishes the earlier run's copies before it pauses anything, so one slow or hung copy can cost the rest
  of the night.
- A restart with a wrong plan, or a wrong name after `--keep-running`, does what `recover` does. That throws away the
  killed run's snapshots, so the services have to go down again. A command line that's refused resumes nothing.
- Nothing is asked about a copy once the window has closed. So a copy is reported as `NOT backed up` if it finished
  unseen just before that, or if its run was killed and only restarted afterward.

### Storage that fails
- An outage of a minute can cost the whole night, since a group that gets no lease is skipped, and the next one then
  tries. A copy that fails, or gets one refusal such as a 403, isn't tried again either. Run again to get the rest.
- A host that hangs costs the group's other hosts about one `--timeout`, and so does each further one. With the
  defaults, some 25 of them can use up `max_pause_seconds`, and then healthy hosts lose snapshots too.
- Each group with a volume on a hung host stays down about five timeouts longer, which is 47 s by default. That can
  grow to `max_pause_seconds` and a second if the host answers about any snapshot, even with a gateway's 504, or if
  storage won't confirm the lease's end. A waiting group loses that much for each `--at-once` such groups ahead of it.
  Behind ten, that's about 2.5 minutes with the defaults, and 15 at worst.
- Many slow calls about copies can delay their own host's other copies. They only delay another host's if at least
  33 hosts are slow, and each 64 calls that are ahead of it can then cost it one `--timeout`.

### Storage that limits its rate
- A rate limit makes pauses longer. At 20 calls a second, a group with 400 volumes is down for about 20 s by itself,
  and for longer beside others. Allow time for `--at-once` groups' volumes at storage's rate, and as much again for the
  copies. A group gives up its remaining snapshots after 30 s of nothing but 429s.
- A rate limit that only allows small bursts is much slower. At 20 calls a second in bursts of two, one service with
  400 volumes was down for 75 s. In a 400 s window, 393 were backed up, and the run exited with 3.
- If storage answers the lease's end with 429s too, a group stays down for all of `max_pause_seconds`. That's because
  a snapshot request that got a 429 may have worked.

## What's proved, and what's only tested
The proofs rule out harm. **None says that a backup gets made, or how soon.** Each is about one command, from the
plan and the record that it has read. Everything relies on the web services keeping to PROTOCOL.md.

These rules are proved, apart from the parts that are named as only tested.

- **Every paused service is resumed.** No service is asked to pause until a saved record lists it, and no later save
  drops it before its resume is confirmed. Once a backup or a recovery has begun, it doesn't end until every pause
  that may have worked has a confirmed resume, including an earlier run's. It's only tested that a command gets that
  far, and that the resumes go ahead through signals, a failing disk, a missing plan, wrong settings for storage or
  an unread log.
- **A volume is only snapshotted while its writers are paused.** The request is only sent under a confirmed lease,
  after the writers' confirmed pauses and before their resumes. It's only tested that the resumes wait for the
  lease's end when a request might still arrive.
- **The order is kept.** No service is asked to pause until those that rely on it are confirmed paused. A group's
  resumes go in reverse order, until one has been tried for two minutes. Finding which services rely on each one is
  only tested, and so is the order after a restart or a stuck resume.
- **Only what's needed is paused.** A service is only asked to pause if a volume on the run's list of missing ones
  needs it. One that's kept running, or whose earlier resume is stuck, gets no pause, and nothing that a kept one
  writes is snapshotted. Making that list, refusing cycles, forming the groups and finding what else to leave out
  are only tested.
- **No host exceeds its copy limit.** No copy is requested until a saved record counts it, and it stays counted until
  storage says that it's over. Giving out a host's slots never takes it over its limit, and leaves none free that a
  snapshot could use. It's only tested that the limits are the plan's, and that they hold across restarts.
- **A volume only counts as backed up if storage said that its copy was done,** or if the record already had it for
  this backup. A snapshot is only copied if storage confirmed it, or the record already had it to be copied. Turning
  that into the report and the exit code is only tested.
- **Another site's answers clear nothing.** While the record lists a pause or a snapshot, a URL that differs from the
  recorded one is refused without `--moved`. It's only tested that the calls go to the URL that was compared.
- **Only a 200 with the call's own state counts as a confirmation.** A failed pause only goes without a resume if
  each attempt was never sent, or was refused with a 4xx other than 408 or 429. It's only tested that each call goes
  to the right path.
- **No index, sum or precondition in the program's own code can fail,** apart from some 64-bit counts. Six
  assumptions are checked as it runs, and would stop it with a panic. One is that a plan has fewer than 2^32 volumes,
  and the rest would be slips in the code.

Several tasks share the record and the copies, and a proof can't follow a value from one task to another. So what
this list says about saves and copies is proved in parts, which src/ledger.stet and src/errands.stet describe. It's
only tested that those parts fit together, and that each step is handed the right plan, record, order and lease.

These things are only tested:
- The plan and the command line are read correctly, and the record survives a power cut and is read back. So
  whatever spans a restart rests on tests as well as on proofs.
- The window, signals, timeouts, retries and the lock on the state folder work as described.
- Groups don't hold each other up, and no more than `--at-once` are down.
- A stuck resume is passed over in time, and one that's only slow leaves the record.
- Copies start promptly and are followed, and hung hosts and rate limits cost no more than the limits above say.

No test makes a real https connection.

## Running the checks
`stet prove --thorough` checks the proofs, and `stet test --thorough --scripts` runs the tests.

- The tests in src/scenes run the whole program against fake web services, which check the rules at each call. They
  simulate kills, power cuts, disk faults, and lost or late calls.
- test/run.py runs the built program with real signals, pipes and sockets, on up to 1,000 services and 5,000 volumes.
- slow/faults.py gives the widest simulation three minutes to try its single faults, of which the command above tries
  about three in four. CI doesn't run it, so run it after you change what a run does.
