# Notes

## Rules that must always hold
1. Every service that may have been paused is resumed, whether the run fails, times out, is
   interrupted, or is killed and restarted. An unanswered pause counts as a pause. The record lists
   the service until its resume is confirmed. An unread log, a disk that can't be written, a plan
   that can't be read, a wrong name after `--keep-running` and storage's settings don't prevent the resume.
2. A volume is snapshotted only while every service that writes to it is confirmed paused.
3. A service is paused before those that it relies on, and resumed after them. The order gives way to a
   stuck resume after two minutes, and no sooner, whatever `--timeout` is.
4. No host runs more copies than its limit, counting all groups, and copies left running before a restart.
5. When the window closes, nothing new is started, and unfinished backups are abandoned.
6. A volume is reported as backed up only if its copy finished in this window's backup.
7. Without `--moved`, another site's answer never clears a pause or a copy recorded with its URLs.
8. Two commands never pause, copy or write the record at once from one state folder.
9. No service is asked to pause unless a volume that's still missing needs it, and never if the run's
   `--keep-running` names it.
10. No service stays paused waiting for another group's pause, snapshot, lease or resume, even after a
    restart.
11. A run never has more than `--at-once` groups down at once, apart from resumes that have had their
    two minutes.
12. A copy with a free slot is asked for promptly, and its end is noticed, whatever other copies, deletions
    and groups are doing. README.md gives the limit for many slow calls at once.
13. Once a command has ended by itself, the record doesn't list a service that confirms every resume within
    `--timeout`, unless it couldn't be saved.
14. Storage's rate limit costs a group no lease or snapshot, so long as it's getting some through and has time left.

## Other rules
### Pauses and snapshots
- A run forms its groups as its pauses begin, from just the volumes that it's still to snapshot. So after a rerun, one
  backup's volumes may come from different pauses.
- Each group, even the one with no services, has its own ID and lease, and takes a turn. A turn lasts from asking
  for the lease until the snapshots are over and each resume is confirmed or has had its two minutes. Its start is
  logged, and `max_pause_seconds` counts from then. The group's copies follow its resumes, and hold no turn.
- A group's services are paused one at a time, in `check`'s order. If one won't pause, the volumes that
  need it are skipped, and no pause is sent to a service that only they need. The rest are backed up.
- A lease, a pause or a snapshot gets four attempts. A 429 uses up one of a pause's, but none of the others'.
- A group's snapshots are asked for 32 at a time, and the host with the fewest unanswered requests goes next.
- Once a snapshot has used its four attempts, and its host has answered about none in this group, no
  more of the group's on that host are asked for or tried again, and that's logged. An error status is an answer.
- A group repeats requests that got a 429 one at a time, a few times a second, and faster while they get through.
- A group gives up its lease, or the snapshots that are left, when `max_pause_seconds` is over, or at a 429 that
  comes 30 s after another with no other answer in between. A timeout isn't an answer. After those 30 s it
  still hears out the requests that are under way.

### Resumes
- An unconfirmed snapshot request could still be carried out, so its group's resumes wait until storage confirms
  that the lease is over, or it runs out. After a restart with storage down, that takes all of `max_pause_seconds`.
- A group's resumes go one at a time until one is passed over, and its copies then begin. From then on up to 32 go at
  once, and a service waits only for those in its group that it relies on, each of which gets two minutes of its own.
  So a longer outage of control can wake a service before one that it relies on.
- A resume's two minutes count from its first attempt in each command. Any attempt that's under way at their end is
  dropped, and it's tried for two seconds more. Then it's logged, and repeated with all of `--timeout`, past the window
  and through any signal that can be caught. While other work goes on, each group has up to 16 repeats under way.
- When the other work ends, any repeat that's under way is made afresh. The state folder is kept until each resume has
  had one repeat that was answered or had all of `--timeout`. A connection that fails counts as an answer. Nothing
  else waits for this, and a signal doesn't cut it short.
- The resumes that are left then are logged as the folder is freed. The command never writes the record again, so they
  stay in it until a later command has confirmed them too.
- After a kill, all the recorded groups are resumed side by side, whatever `--at-once` says. A restart pauses nothing
  until each resume that it owes is confirmed or has had its two minutes, and skips the volumes of any that's
  unconfirmed then, even if it's only slow.
- A volume that needs a kept service is reported as left out even if it needs a stuck one too. If an earlier run
  took its snapshot for this backup, that's copied, and it's only left out if the copy fails.

### Copies and deletions
- A copy starts within about a second of having a slot, unless the record is slow to save. It's asked about `--poll`
  after its own last answer, until the window closes.
- A call about a copy or a deletion that fails is sent again within a second, and then less often, up to `--poll` or
  ten seconds, whichever is less.
- These calls are of five kinds, and none waits for another. Up to 64 at once start or stop a copy, 64 ask about one,
  and 64 repeat either after no answer or an error other than a 429. Up to 32 repeat a start or a stop while a group is
  starved, and 32 delete a snapshot that has no copy running. Beyond 32 of a kind, a host gets one at a time.
- After a 429, other calls of that kind wait out the second, except those that start or stop a copy. Their
  repeats do too while a group is starved: from when it has had only 429s for two seconds, until five after the last.
  Those waits, and other groups' repeats, grow by a fifth of the longest that a group has had only 429s.
- When a new backup begins, the old one's copies are stopped, and count against their hosts until storage confirms that.
- Each snapshot is deleted once it's copied or abandoned. The last cleanup gets six attempts within
  five minutes, and leaves the rest in the record for the next command. If groups are still down when
  copies are abandoned, there's one such cleanup at once, and another after their resumes.
- If the copies end with over six deletions left, those go on before that cleanup, until the window closes
  or they stall: one has failed, and none has been confirmed for ten seconds.

### Signals, the log and the report
- A save that fails ends the work as a signal or the window's end does: no more groups start, all that are down are
  resumed, and the unfinished backups are abandoned.
- Ctrl-Z is ignored. SIGKILL, SIGSTKFLT and the signals for faults, such as SIGABRT, can't be caught, and count as a
  kill. Nor can SIGSTOP, SIGTTIN and SIGTTOU, so services stay paused for as long as those suspend a run.
- A log that isn't being read holds up no work. Its latest 20,000 lines are kept until it's read, and
  are lost if it's still unread five seconds after the work ends. If standard error can't be opened
  for writing without blocking, the whole log is written at the end.
- The report is printed last, once the state folder is free, and it does wait for its reader.

### Wrong settings and command lines
- A `run` that's interrupted before it has its plan, or that owes resumes and can't read the plan within `--timeout`,
  treats the plan as wrong.
- If storage's settings are missing or unusable, `run` and `recover` say so at once and make no call to
  it. They wait out any lease, resume everything, keep the snapshots in the record, and exit with 2.
- A command says that services may still be paused whenever a bad setting leaves resumes owed. If the command line of
  `run` or `recover` is refused, or its state folder can't be made or opened, it says that, and that nothing was
  resumed, whether or not any are owed.

### The record
- record.json in the state folder lists each group's services that may be paused and what they rely on, each snapshot
  and whether its copy may be running, and the volumes that are done. It's saved before the calls that it covers.
- A record that can't be read is never overwritten, and stops the command. If one has a snapshot to copy
  on a host that isn't in the plan, its snapshots are given up, and the missing volumes get new ones.
- A record from before there were groups is read, with its pause as one group. A build from then refuses a new record,
  so to go back, run `recover` until it exits with 0, and then remove record.json.
- The record has both URLs, which are compared as text, without a final slash. A URL's query could hold
  a token, so it's recorded and shown only as a digest, and a new one makes it another URL. Its path
  isn't secret, and is recorded and shown.
- While the record lists a pause or a snapshot, another `CONTROL_URL` stops the command with 2, before
  any call or save, and another `STORAGE_URL` is unusable. The message names both URLs. If it lists neither, other
  URLs begin a new backup, even in `recover`. A record with no URLs accepts any, and carries on.
- With `--moved` the record takes each URL whose settings are usable, and the backup carries on. That's
  not always saved before the resumes are confirmed or stuck, so pass it again after a kill before then.
