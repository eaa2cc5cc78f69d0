# Backup Window Runner
An overnight backup command. In independent groups, it pauses services in dependency order, snapshots their
volumes, resumes them in reverse order, and copies the snapshots within each host's limit. It resumes
everything that it paused, even after its own crash. PROTOCOL.md describes the two web services that
it calls, and NOTES.md has its finer rules.

## Running it
`stet build` makes tmp/main, and `stet release -o out/backup-window` makes a release. To try it against
stand-ins for the services:

    python3 test/services.py example/plan.json 8750 &
    export CONTROL_URL=http://127.0.0.1:8750 CONTROL_TOKEN=any
    export STORAGE_URL=http://127.0.0.1:8750 STORAGE_TOKEN=any
    tmp/main check example/plan.json
    tmp/main groups example/plan.json
    tmp/main run example/plan.json --state tmp/state --until "$(date -u -d '+1 hour' +%FT%TZ)"
    tmp/main recover --state tmp/state
    kill $!

- `check` checks a plan, and prints the order of its pauses.
- `groups` prints what will go down together in a fresh backup, and which services never will.
- `run` makes a backup in the window that closes at `--until`, and prints whether each volume was
  backed up. Its log goes to standard error, and the work goes on even if nobody reads that.
  `--timeout` limits each call (10s), and `--poll` is how often it asks about copies (5s).
  `--at-once` is how many groups may be down at once, from 1 to 16 (4).
- `--keep-running NAME` tells `run` or `groups` that a service can't go down tonight (see below).
- `recover` resumes and cleans up whatever a run left behind, and starts nothing.
- `--moved` tells `run` or `recover` that the same web services have new addresses. Without it, they won't take an
  earlier run's pauses or snapshots to other URLs.

**If a service won't resume,** the command frees the state folder and keeps trying, so alert on one that
outlasts its window. Later runs skip the volumes that need that service, until it's back.

**A dead service keeps the folder in use for one `--timeout` more,** in case it's only slow. That counts from the
end of its two minutes or of the command's other work, whichever is later. So if the copies are quick, the folder is
freed about 135 s after its first resume, or a little over seven minutes with `--timeout 5m`. If a group has over 32
dead services, it's one timeout for each 32. Until then, other commands exit with 2.

**If a run is killed, services may stay paused until the next `run` or `recover`** with the same
`--state` folder and URLs, so have a supervisor restart it. With the same `--until` and plan, a run
carries on with the same backup. A URL has to be https, unless it's on this machine.

| Exit code | Meaning |
|-|-|
| 0 | Every volume was backed up or `left out`, or `check`, `groups` or `recover` succeeded. |
| 1 | Some volumes were `NOT backed up`. Nothing is left paused or copying. |
| 2 | A setting, the plan, a name after `--keep-running` or the record is wrong, or another command has the state folder. If it's the plan, that name or one of storage's settings, an earlier run's services have been resumed. Otherwise they may still be paused, as the message for a refused command line says. |
| 3 | Nothing is left paused, but a copy or a snapshot may remain, or the record couldn't be saved. Run `recover`. |

## The plan
A plan is JSON, as in example/plan.json. Unknown fields, unknown names, names defined twice, and cycles are refused.

| Field | Holds |
|-|-|
| `hosts` | Each one's `name`, and its `copy_limit`, which is how many copies it may run at once. |
| `services` | Each one's `name`, and optionally the services that it `relies_on`. |
| `volumes` | Each one's `name`, its `host`, and its `writers`, which are all the services that write to it. |
| `max_pause_seconds` | The time allowed for each group's pauses and snapshots together, from the start of its turn. It's 300 by default. |

A name has 1 to 255 letters, digits or any of `-_.@`, and doesn't begin with a dot.

## Groups
A volume *needs* its writers, and every service that relies on one of them, directly or through others.
Volumes that need a service in common are in one group, and so are those linked by a chain of such
volumes. Those with no writers form one group. A run groups just the volumes that are still missing, and
pauses only what they need.

Each group has its own ID, lease, time limit and resumes. Groups take their turns in the order of their
first volumes in the plan. A turn lasts from asking for the lease until each of the group's resumes is
confirmed or has had two minutes. Its copies follow its own resumes and hold no turn, and each host's
limit counts all groups together.

## Keeping a service running
`run` takes `--keep-running NAME` any number of times. It logs each such service, sends it no pause, and
leaves out the volumes that need it. Those are reported as `left out`, unless this backup already has
them, and don't make the exit code 1. The option lasts for one command and doesn't begin a new backup, so a
later run with the same `--until` backs up just what's missing.

**That can be more than the service writes,** since nothing that it relies on can be paused either. In the
example, keeping web running leaves out db's volumes too. `groups` takes the option, and shows this beforehand:

    $ tmp/main groups example/plan.json --keep-running web
    inboxes: mail
    archive: (none)
    (left out): tables journal uploads
    (never paused): web api db

## Hosts that hang
A group's snapshots are asked for 32 at a time, and each turn goes to the host with the fewest unanswered requests.
So a hung host costs the others about one `--timeout` at most, wherever its volumes stand. It's given up
on within about five timeouts of the others finishing. **Each further hung host can cost one timeout more,**
so with the default settings some 25 of them can use up `max_pause_seconds`, and then healthy hosts lose
snapshots too. A host that has answered about any snapshot isn't given up on, so its other volumes can
keep the pause going until that limit.

**A hung host delays the waiting groups,** since each group with a volume on it finds that out afresh. Such
a group keeps its turn about five timeouts longer (47 s by default). If the host has answered about some of
its snapshots, or storage won't confirm the lease's end, that can grow to `max_pause_seconds` and a second.
So with G such groups ahead of it, a group waits up to G / `--at-once` times that long, rounded up: for ten,
with the defaults, about 2.5 minutes, and 15 at worst.

## Slow answers about copies
Each copy and each deletion is followed by itself, so a slow answer about one doesn't hold up another. A copy
starts within about a second of having a slot, unless the record is slow to save. If storage limits its rate of calls,
starting copies comes before asking about those that are running.

**Many slow calls at once can still delay other copies,** since at most 256 of these calls are under way. That
leaves room in 1,024 open files for the snapshots of 16 groups. There are five kinds, and none waits for another:

| Calls | At once |
|-|-|
| To start or stop a copy | 64 |
| To repeat that after a 429, while a group is starved of calls | 32 |
| To ask about one that's running | 64 |
| To repeat any of those after an error, other than a 429, or no answer | 64 |
| To delete a snapshot that has no copy running | 32 |

A call only queues if 32 of its kind are under way. Beyond those, a host gets one call of that kind at a time, so its
own slow calls can delay its other copies. **Other hosts only hold it up once all 64 are in use,** which takes slow
calls on at least 33 hosts. Each 64 calls that are ahead of it can then cost it up to one `--timeout`.

## Storage's rate limit
A 429 costs a lease or a snapshot no attempt, so a rate limit makes pauses longer, and doesn't lose volumes. At 20
calls a second, a group with 400 volumes is down for about 20 s by itself, and for longer beside other groups and their
copies. A group repeats such requests one at a time, a few times a second, and faster while they get through.

Starting copies has first claim on the rate, but makes room for a group that has had nothing but 429s for two seconds.
**A group still gives up what's left after 30 s of that,** or when `max_pause_seconds` is over. So allow time
for `--at-once` groups' volumes at storage's rate, and as much again for the copies.

If storage answers the lease's end with 429s too, a group stays down for all of `max_pause_seconds`. That's because
a snapshot request that got a 429 may have worked.

## The recovery record
record.json in the state folder has the two URLs. It lists each group's services that may be paused,
by this run or an earlier one, and what they rely on, each snapshot and whether its copy may be running,
and the volumes that are done. It's saved before the
calls that it covers (src/record.stet). A record from before groups is read, with its pause as one group.
A build from before groups refuses a new record, so to go back, run `recover` until it exits with 0, and
then remove record.json.

## What's proved, and what's only tested
Each proof is about one command, from the plan and the record that it has read. The proofs rule out harm.
**None says that a backup gets made, or how soon.** Whatever the table says about saving the record, or about
which snapshots are copied and what storage said of them, is proved in parts (see "Through the ledger" and "Through the desk"). The numbers are those of the rules in NOTES.md.

| Rule | Proved | Only tested |
|-|-|-|
| 1. Resumes | No service is asked to pause until a record that lists it has been saved, and no later save leaves it out before its resume is confirmed. Once a backup or a recovery has begun, it doesn't end until each pause that may have worked has a confirmed resume. An earlier run's pauses are kept and resumed in the same way. A service whose earlier resume is stuck gets no pause. | That a command gets that far, which it doesn't if its command line, control's settings or the record is wrong. That the resumes go ahead through signals, a full or failing disk, a plan that never arrives, unusable settings for storage or a log that isn't being read. That a later run keeps trying stuck ones, and backs up the rest. |
| 2. Snapshots | A snapshot is only requested under a confirmed lease, after the volume's writers are confirmed paused, and before their resumes. The record notes the lease first, and any unconfirmed snapshot marks the lease to be closed. | That the resumes then wait until storage confirms the lease's end or the lease runs out, so that a late request can't take effect. What a hung host costs the others, and when it's given up on. |
| 3. Order | No service is asked to pause until those that rely on it are confirmed paused. A group's resumes go in the reverse order, each waiting for the one before to be confirmed, until one has been tried for two minutes. | Finding which services rely on each one, the order that's saved for a restart, and the order once a resume is stuck, in that command or a later one. |
| 4. Copy limits | No copy is requested until a record that counts it has been saved. It stays counted, even in another backup, until storage says that it's over. Giving out slots never takes a host's count over its limit, and leaves no slot free that a waiting snapshot could use. | That the limits and hosts are the plan's, and that these steps together keep each limit across restarts. |
| 5. The window | The cleanup starts no copy. | The rest: the window, signals, timeouts and retries. |
| 6. The report | A volume counts as backed up only if storage said that its copy was done, or the record already had it for this window and plan. A snapshot is only copied if storage confirmed it, or the record already had it to be copied for this backup. | Turning that into the report and the exit code. |
| 7. Other sites | While the record lists a pause or a snapshot, a URL that differs from the recorded one is refused, unless `--moved` is given. | Turning a setting into the URL that's compared, that the calls go there, and that other URLs begin a new backup. |
| 8. One command | Nothing. | The lock, when it's freed, and that only resumes follow. |
| 9. Only what's needed | A service is only asked to pause if it writes a volume on the run's list of missing ones, or relies on another service that those volumes need. | Making that list, finding which services rely on each one, and refusing cycles. That the groups are the right ones, and leave nothing out, which is compared with a slow model. |
| 10. Independence | Nothing. | All of it, with slow pauses, snapshots, leases, resumes and saves, and after a restart. |
| 11. `--at-once` | Nothing. | All of it. |
| 12. `--keep-running` | A run sends no pause to a service that the option names, and asks for no snapshot of a volume that one writes. Any of the plan's services is accepted as a name, and nothing else is. | Reading the command line, which other volumes are left out, that the rest are backed up, and what follows a wrong name. |
| 13. Prompt copies | Only that no slot is left free (rule 4). | That a copy with a slot is then started, and its end noticed, beside slow, hung and failing calls and under rate limits. The limits on calls at once. |
| 14. Two minutes | Only that a resume isn't passed over sooner (rule 3). | That it's passed over within five seconds more, and logged, with timeouts from a second to a day. |
| 15. Slow resumes | Only that none leaves the record unconfirmed (rule 1). | That one that's confirmed within `--timeout` does leave it, however the command ends, and how long the folder is kept for that. |
| 16. Rate limits | Nothing. | All of it, at 1 to 30 calls a second, beside other groups and floods of copies. The 30 s, and that copies still start. |

Also proved:
- A call counts as confirmed only if it's answered with a 200 that has that call's own state. That it
  goes to the right service and path is only tested.
- A failed pause goes without a resume only if each attempt was never sent, or was refused with a 4xx
  other than 408 or 429.
- Pauses, resumes, snapshots, copies and saves can't be made from anywhere but the functions that
  have these claims, and the report isn't printed until the work is over.
- No index, sum or precondition in this program's own code can fail, apart from 64-bit counts of
  dropped log lines, groups and calls to storage. It has six explicit panics, checked as it runs. One
  is for a plan with over 2^32 volumes, and the rest for slips in the code.
- At most 32 of a group's snapshot requests are cleared to go at once. That each waits to be cleared is only tested.

Reading the plan is only tested, and so are writing the record, its surviving a power cut, and reading
it back. So whatever spans a restart rests on tests as well as on the proofs. It's also only tested that each step
is handed the right plan and record, and that the resumes are handed their group's order and lease unchanged.

### Through the ledger
The groups' tasks and the copies share the record through a ledger (src/ledger.stet). No one claim can follow
a value through shared state, so what rules 1, 2, 4 and 6 need of it is proved link by link:
- **What it's given.** A group takes only its own pause out, and leaves each resume that isn't confirmed. When
  the groups end, the record that replaces their parts has all of those. Only confirmed snapshots are handed
  over to be copied.
- **What it keeps,** in any order of the calls. Nothing else removes a group's pause. What's collected for
  copying is exactly what was handed over, and it stays in the ledger's record until the copies' next save.
- **What's written.** A save writes all the ledger's pauses, stuck resumes, finished volumes and snapshots,
  including other groups' that are waiting for a slot, and adds no snapshot. It only skips the write if another
  save has already picked up its change. After a write fails, the next save writes again. That a save keeps the
  URLs, and which backup the record is for, is only tested.

That the links fit together is only tested: that there's one ledger, that no two groups have the same ID,
and that saves take turns, so that none counts on a write that's still under way. src/record.tests compares
each save with a plain model, and has groups save at once on a failing disk.

### Through the desk
The task that saves the record sends each copy to a task of its own, by way of a desk (src/errands.stet). So what rules 4
and 6 say of storage's calls and answers is also proved link by link:
- **What's sent.** A snapshot is only sent as the last save has it, and only a wanted one is sent to be copied.
- **What the desk keeps.** It gives out just what was sent, once each until its report is collected, and the reports
  that are collected are just those that were made.
- **What's asked and reported.** A task only asks for its own snapshot's copy, and never after it has reported. It only
  reports a copy as done or failed, or a snapshot as deleted, if storage said so.
- **What's believed.** Only such a report, or a deletion that the cleanup has had confirmed, frees a slot. Only the
  report of a finished copy adds a backup.

It's only tested that there's one desk at a time, and that each task is started on what the desk gave out.

### The tests
The tests run the whole program against fake services that check the rules at each call, with
simulated kills, power cuts, disk faults, and lost or late calls. The fakes allow a resume out of order
only once its pause, or that of the service that it passes, has lasted two minutes. test/run.py runs the built program, on up to 1,000 services
and 5,000 volumes, in one group or 1,000, and is the only test of a stopped terminal, a full pipe, the rarer signals, the limit on open files, or that the log
is written before the end. All of this relies on the
services keeping to PROTOCOL.md.

`stet test --thorough` tries about seven in ten of the widest simulation's single faults. slow/faults.py gives
it three minutes, which has been enough for all of them, and fails below nine in ten. CI doesn't run that,
so run it after changing what a run does.
