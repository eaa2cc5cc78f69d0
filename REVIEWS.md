# Reviews

## 2027-01-07, at cf1fdc4
Two bugs, both in the copies. Each was seen twice, with the built program and stand-ins that keep to PROTOCOL.md.
Options have their defaults unless they're given.

### Bugs
**1. While other groups come and go, a host that's slow to answer gets no further, and loses its backups.**
- Input: the plan has a host `slow`, with a `copy_limit` of 1, and begins with 15 volumes on it, x0 to x14, that have
  no writers. Then come 200 volumes, each written by its own service, and spread over five other hosts with limits
  of 2. A pause takes 2 s. Every copy finishes at once, but on `slow` the answer `done` takes 3 s, which is well
  within `--timeout`. The window is 120 s.
- Right answer: all 215 are `backed up`, with exit code 0. Nothing fails or times out, and `slow` needs 45 s of the window.
  The run does give that answer if those copies take 3 s and the answers are prompt. With one other group in place
  of 200, the slow answers take 48 s.
- What it did: x6 to x14 were `NOT backed up`, with exit code 1. x0 was copied at 0.2 s, but the run hung up on 50 calls
  about it, and only started x1 at 104 s, after the last group was back. When the groups outlasted the window (300 of them),
  even x0 was `NOT backed up`, two minutes after its copy had finished. NOTES.md lets a call be dropped and sent again,
  but only excuses a copy that finishes "just before it's abandoned".

**2. With many copies running, a new group's copy doesn't start until all the other groups are back.**
- Input: 100 hosts with limits of 4, and 400 volumes, four on each host and each written by its own service. So every
  copy has a free slot. A pause takes 2 s, a copy takes 10 minutes, and each call about a copy is answered in 0.3 s.
- Right answer: README.md says "A new group's copies start within about a second if their host has room". With
  answers in 0.05 s, the longest wait is 1.3 s.
- What it did: 164 copies waited over 10 s. The worst was v224, whose service was resumed at 114 s. Its copy was first
  asked for at 204 s, after the last group was back. That time comes out of the window, and the log doesn't mention it.

### For the owner to decide
NOTES.md or README.md allows each of these but the last. I tried each, and it could hurt.
- **After a kill, one slow or hung copy can cost the whole night.** Take six one-volume groups and `--at-once 1`, where
  calls about the first copy hang. An unbroken run backs up the other five. If it's killed once that copy has begun, the
  restart waits for it until the window closes, and backs up none.
- **`--keep-running web` exits with 0 without the database's volumes,** which web doesn't write. This is NOTES.md's
  open question. An alert that only reads the exit code would miss it.
- **A typo in a restart throws away the killed run's work.** `--keep-running mial` stopped three running copies and
  deleted all five snapshots, so the services have to go down again. A wrong plan is treated the same way.
- **A restart with a wrong command line resumes nothing, and doesn't warn of that.** `--keep-running` with no name, as
  from an empty shell variable, exits with 2 and leaves the killed run's services paused.
- **Finished copies are reported as `NOT backed up`** if the run is killed, and only restarted after the window.
- **A hung host can use up the open files.** With a hard limit of 256, `--at-once 16` and 15 groups on a hung host, a save
  failed, and the run gave up the healthy host's volume too. It resumed everything, and exited with 3. A limit of 1,024 was enough.

### Also tried, with no bug found
- `groups` and `--keep-running` on 1,500 random plans, against a model of my own.
- 1,800 random series of five runs, with kills, signals, kept services, and calls that failed, hung, came late or came
  twice. Nothing stayed paused, no limit was passed, and no report was false. One pause was flagged as out of order, by a
  check that also flags a harmless repeat. Once it told those apart, 500 series on that plan showed none.
- Odd plans, names, URLs and times, the largest `max_pause_seconds`, and 70,000 volumes in one group (9 s).
- A record that's cut short or is a link, a state folder that's linked or removed in use, a plan that's piped in or
  replaced, two commands at once, `nohup`, an appended log, an answer that trickles, and a resume that fails for three minutes.
