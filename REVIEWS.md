# Reviews

## 2027-01-07, at cf1fdc4
Two bugs, both in the copies. Each was seen twice, with the built program and stand-ins that keep to PROTOCOL.md.
Options have their defaults unless they're given.

### Bugs
**1. While other groups come and go, a host that's slow to answer gets no further, and loses its backups.**
- Input: the plan has a host `slow`, with a `copy_limit` of 1, and begins with 15 volumes on it, x0 to x14, that have
  no writers. Then come 200 volumes, each written by its own service, and spread over five other hosts with limits
  of 2. A pause takes 2 s. Every copy finishes at once, but on `slow` the answer `done` takes 3 s, which is well
  within `--timeout`. The window is 120 s.
- Right answer: all 215 are `backed up`, with exit code 0. Nothing fails or times out, and `slow` needs 45 s of the window.
  The run does give that answer if those copies take 3 s and the answers are prompt. With one other group in place
  of 200, the slow answers take 48 s.
- What it did: x6 to x14 were `NOT backed up`, with exit code 1. x0 was copied at 0.2 s, but the run hung up on 50 calls
  about it, and only started x1 at 104 s, after the last group was back. When the groups outlasted the window (300 of them),
  even x0 was `NOT backed up`, two minutes after its copy had finished. NOTES.md lets a call be dropped and sent again,
  but only excuses a copy that finishes "just before it's abandoned".

**2. With many copies running, a new group's copy doesn't start until all the other groups are back.**
- Input: 100 hosts with limits of 4, and 400 volumes, four on each host and each written by its own service. So every
  copy has a free slot. A pause takes 2 s, a copy takes 10 minutes, and each call about a copy is answered in 0.3 s.
- Right answer: README.md says "A new group's copies start within about a second if their host has room". With
  answers in 0.05 s, the longest wait is 1.3 s.
- What it did: 164 copies waited over 10 s. The worst was v224, whose service was resumed at 114 s. Its copy was first
  asked for at 204 s, after the last group was back. That time comes out of the window, and the log doesn't mention it.

### For the owner to decide
NOTES.md or README.md allows each of these but the last. I tried each, and it could hurt.
- **After a kill, one slow or hung copy can cost the whole night.** Take six one-volume groups and `--at-once 1`, where
  calls about the first copy hang. An unbroken run backs up the other five. If it's killed once that copy has begun, the
  restart waits for it until the window closes, and backs up none.
- **`--keep-running web` exits with 0 without the database's volumes,** which web doesn't write. This is NOTES.md's
  open question. An alert that only reads the exit code would miss it.
- **A typo in a restart throws away the killed run's work.** `--keep-running mial` stopped three running copies and
  deleted all five snapshots, so the services have to go down again. A wrong plan is treated the same way.
- **A restart with a wrong command line resumes nothing, and doesn't warn of that.** `--keep-running` with no name, as
  from an empty shell variable, exits with 2 and leaves the killed run's services paused.
- **Finished copies are reported as `NOT backed up`** if the run is killed, and only restarted after the window.
- **A hung host can use up the open files.** With a hard limit of 256, `--at-once 16` and 15 groups on a hung host, a save
  failed, and the run gave up the healthy host's volume too. It resumed everything, and exited with 3. A limit of 1,024 was enough.

### Also tried, with no bug found
- `groups` and `--keep-running` on 1,500 random plans, against a model of my own.
- 1,800 random series of five runs, with kills, signals, kept services, and calls that failed, hung, came late or came
  twice. Nothing stayed paused, no limit was passed, and no report was false. One pause was flagged as out of order, by a
  check that also flags a harmless repeat. Once it told those apart, 500 series on that plan showed none.
- Odd plans, names, URLs and times, the largest `max_pause_seconds`, and 70,000 volumes in one group (9 s).
- A record that's cut short or is a link, a state folder that's linked or removed in use, a plan that's piped in or
  replaced, two commands at once, `nohup`, an appended log, an answer that trickles, and a resume that fails for three minutes.

## 2027-01-07, second review, at 10c3188
Three more bugs, none of which needs a second group. Each was seen twice, with the built program and stand-ins that keep to
PROTOCOL.md. Options have their defaults unless they're given. The code hasn't changed, so the two bugs above still stand.

### Bugs
**1. If storage limits the rate of calls, most copies wait for the first few to finish, though their hosts have room.**
- Input: 25 hosts with limits of 4, and 100 volumes, four on each host and all written by one service. So every copy has
  a free slot. Storage takes 20 calls a second, in bursts of up to 20, and answers the rest with 429 and `Retry-After: 1`.
  A copy takes 120 s, and the window is 200 s.
- Right answer: all 100 are `backed up`, with exit code 0, as they are at 121 s without the rate limit. PROTOCOL.md
  allows a 429. All the snapshots were taken, and even at 20 calls for each poll, every copy could start within half a minute.
- What it did: 81 were `NOT backed up`, with exit code 1. About 20 copies started in the first 12 s, and at most 25 had
  by 130 s, when those finished. The other slots stood free, and over 50 copies never started at all.

**2. One host that's slow to answer holds up every other host's copies, far more than one that hangs.**
- Input: a host with a limit of 1 has 60 volumes, whose copies finish at once. Another host, `slow`, has one volume, x.
  One service writes them all. x's copy outlasts the 120 s window, and each call about it is answered `running` after 8 s,
  which is within `--timeout`.
- Right answer: the 60 are `backed up`, since their host is healthy and has nothing to do with x. They take 0.3 s if
  x's answers are prompt, and 10 s if x is never answered at all.
- What it did: 45 of the 60 were `NOT backed up`. Their host made one copy every 8 s, and the log didn't say why.
  This isn't the first review's bug 1, where it's the slow host that loses.
- Slow deletions do the same. Without `slow`, but with each snapshot's deletion answered after 8 s, 44 of the 60 were
  `NOT backed up`, though a finished copy holds no slot.

**3. With a long `--timeout`, one unanswered resume keeps the other services paused for all of it.**
- Input: example/plan.json with `--timeout 5m`, as for a database that takes minutes to pause. The resume of db gets no answer.
- Right answer: api and web are resumed after about two minutes. NOTES.md says that a resume that "has been stuck for two
  minutes" is "then passed over, and the group's copies begin". With the default timeout, they're resumed at 132 s.
- What it did: api and web stayed paused until 300 s, and the log didn't mention that resume until then. The group's copies waited
  too, so with a 280 s window, tables, journal and uploads were `NOT backed up`, though all three had been snapshotted at once.

### For the owner to decide
NOTES.md, README.md or PROTOCOL.md allows each of these but the last. I tried each, and it could hurt.
- **A minute's outage of storage can cost the whole night.** With 30 groups, an eight-hour window and 503s for the first
  60 s, the run skipped every group, and exited with 1 after 42 s. Only running it again would back anything up.
- **A dead host behind a gateway keeps its group down for all of `max_pause_seconds`.** With 400 volumes whose snapshots get
  a 504 after 5 s, the service was paused for 300 s. A host that's silent is given up on in about 47 s.
- **One 403 to a poll throws away a running copy,** however far it has got. It isn't asked about again, or retried in that run.
- **If the report can't be written, the exit code is 101,** which README.md doesn't list. With `>/dev/full`, that was after
  a complete backup.

### Also tried, with no bug found
- https, which no test uses: a whole run, signals to the process group, a TLS helper that's killed during a pause, a kill
  and restart, certificates that go bad while the log is unread, and 15 groups on a hung host beside healthy ones.
- Control dying just after it has carried out a pause on a reused connection, a pause that takes 100 s, and SIGSTOP past the lease.
- Answers that are chunked, have no length, follow a 102, or have extra fields or a byte-order mark, and connections closed
  without warning. URLs with paths and queries, proxy settings, and another program's record.json, which is refused and kept.
- A chain of 100,000 services (31 s), and 1,000 that each rely on all the later ones (1 s). Copies two at a time on one
  host cost 14 s for 5,000 volumes and 145 s for 20,000. That grows fast, but it's 15 ms a pair, which is little beside a real copy.
