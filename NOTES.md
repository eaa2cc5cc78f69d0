# Notes

## Rules that must always hold
1. Every service that may have been paused is resumed, whether the run fails, times out, is
   interrupted, or is killed and restarted. An unanswered pause counts as a pause. The record lists
   the service until its resume is confirmed. An unread log, a disk that can't be written, a plan
   that can't be read, a wrong name after `--keep-running` and storage's settings don't prevent the resume.
2. A volume is snapshotted only while every service that writes to it is confirmed paused.
3. A service is paused before those that it relies on, and resumed after them. The order gives way only
   to a resume that has been tried for two minutes.
4. No host runs more copies than its limit, counting copies left running before a restart.
5. When the window closes, nothing new is started, and unfinished backups are abandoned.
6. A volume is reported as backed up only if its copy finished in this window's backup.
7. Without `--moved`, another site's answer never clears a pause or a copy recorded with its URLs.
8. Two commands never pause, copy or write the record at once from one state folder.
9. No service is asked to pause unless a volume that's still missing needs it.
10. No service stays paused waiting for another group's pause, snapshot, lease or resume, even after a
    restart.
11. A run never has more than `--at-once` groups down at once, apart from resumes that have had their
    two minutes.
12. A run sends no pause to a service named by its `--keep-running`.
13. A copy with a free slot is asked for promptly, and its end is noticed, whatever other copies, deletions
    and groups are doing. README.md gives the limit for many slow calls at once.
14. One stuck resume holds up other services for only two minutes, whatever `--timeout` is.
15. Once a command has ended by itself, the record doesn't list a service that confirms every resume within
    `--timeout`, unless it couldn't be saved.
16. Storage's rate limit costs a group no lease or snapshot, so long as it's getting some through and has time left.

## Other rules
- A run forms its groups as its pauses begin, from the volumes still missing. It first leaves out those
  that need a service that's kept running, and skips those that need one whose earlier resume is still
  stuck. A volume that needs both is reported as left out.
- A volume that needs a kept service is `left out`, and doesn't make the exit code 1, even if that service
  doesn't write it.
- `--keep-running` doesn't change what an earlier run is owed. A kept service that it left paused is
  resumed, and a snapshot that it took for this backup is still copied. If that copy fails, the volume
  is reported as left out.
- A group's services are paused one at a time, in `check`'s order. If one won't pause, the volumes that
  need it are skipped, and no pause is sent to a service that only they need. The rest are backed up.
- A turn lasts from asking for the lease until the snapshots are over and each of the group's resumes is
  confirmed or has had its two minutes. Its start is logged. `max_pause_seconds` counts from then, so a
  slow lease or save uses some of it. The group with no services takes a turn too.
- After a signal, the window's end or a failed save, no more groups start, and all that are down are resumed.
- After a kill, all the recorded groups are resumed side by side, whatever `--at-once` says. An older
  program's pause is one group. Another `--at-once` doesn't begin a new backup.
- An unanswered snapshot request could still be carried out, so its group's resumes wait until storage confirms
  that the lease is over, or it runs out. After a restart with storage down, that takes the whole of
  `max_pause_seconds`.
- A group's resumes go one at a time until one has been stuck for two minutes. It's then passed over, and
  the group's copies begin. From then on up to 32 of its resumes go at once, and a service waits only for
  those in its group that it relies on, each of which gets two minutes of its own. So a longer outage of
  control can still wake a service before one that it relies on.
- A resume's two minutes count from its first attempt. Any attempt that's under way at their end is dropped, and
  it's tried for two seconds more. Then it's logged, passed over and sent again, with all of `--timeout`. While
  other work goes on, those that were passed over go 16 at a time in each group.
- No command gives up on a resume. It keeps trying and logging, past the window and through any signal
  that it can catch. Its report and exit code come at its end.
- It keeps the state folder until each resume that it passed over has been sent again, and has been answered or
  had all of `--timeout`. A connection that fails counts as an answer. An attempt that's under way when the
  other work ends is dropped and made afresh. Nothing else waits for this, and a signal doesn't cut it short.
- Those that are confirmed by then leave the record. If any are left, it logs their names as it frees the folder.
- It never writes the record after that, so the record lists those resumes until a later command has
  confirmed them too. It only ends once they're confirmed, so a service that stays dead leaves one more
  process running each night. All but one can be killed.
- A later command keeps trying them, and gives each two minutes afresh. A run then goes on with its own
  backup, without the volumes of any that's still unconfirmed, even if it's only slow.
- A lease, a pause or a snapshot gets four attempts, but a 429 only uses up one of a pause's. Calls about a
  copy go on until the window closes.
- A group gives up its lease, or the snapshots that are left, when `max_pause_seconds` is over, or at a 429 that
  comes 30 s after another with no other answer in between. A timeout isn't an answer. After those 30 s it
  asks for no more, but still hears out the requests that are under way.
- Once a snapshot has used its four attempts, and its host has answered about none in this group, no
  more of the group's on that host are asked for or tried again, and that's logged. An error status is an answer.
- Each copy is asked about `--poll` after its own last answer. A call about a copy or a deletion that fails
  is sent again within a second, and then less often, up to `--poll` or ten seconds, whichever is less.
- After a 429, other calls of that kind wait out the second, except those that start or stop a copy. Their
  repeats do too while a group is starved: from when it has had only 429s for two seconds, until five after the last.
  Those waits, and other groups' repeats, grow by a fifth of the longest that a group has had only 429s.
- A group that gets no lease is skipped, and later ones still try. None is paused until the record lists it.
- A copy that fails isn't tried again in that run. Running again takes new snapshots of just the
  missing volumes, so one backup's volumes may then come from different pauses.
- A restart finishes the earlier run's copies, and its resumes unless they're stuck, before it pauses
  anything again.
- A different `--until` or plan begins a new backup. The old one's copies are stopped, and count
  against their hosts until storage confirms that.
- A signal that would end the program, or a record that can't be saved, abandons the unfinished
  backups, as the window's end does. Ctrl-Z is ignored.
- SIGKILL, SIGSTKFLT and the signals for faults, such as SIGABRT, can't be caught, and count as a kill.
  Nor can SIGSTOP, SIGTTIN and SIGTTOU, so services stay paused for as long as those suspend a run.
- A `run` whose plan is wrong, or lacks a service that `--keep-running` names, does what `recover` does
  before it exits. So does one that's interrupted before it has its plan, or that owes resumes and can't
  read the plan within `--timeout`.
- If storage's settings are missing or unusable, `run` and `recover` say so at once and make no call to
  it. They wait out any lease, resume everything, keep the snapshots in the record, and exit with 2.
- Whenever a bad setting leaves resumes owed, the message says that services may still be paused.
- If the command line of `run` or `recover` is refused, or its state folder can't be made or opened, it says
  that nothing was resumed and that an earlier run's services may still be paused, whether or not any are.
- The record has both URLs, which are compared as text, without a final slash. A URL's query could hold
  a token, so it's recorded and shown only as a digest, and a new one makes it another URL. Its path
  isn't secret, and is recorded and shown.
- While the record lists a pause or a snapshot, another `CONTROL_URL` stops the command with 2, before
  any call or save, and another `STORAGE_URL` is unusable. The message names both URLs.
- A record that lists neither accepts any URLs, but other ones begin a new backup, even in `recover`.
  A record with no URLs accepts any, and carries on.
- With `--moved` the record takes each URL whose settings are usable, and the backup carries on. That's
  not always saved before the resumes are confirmed or stuck, so pass it again after a kill before then.
- A copy that finishes unseen, just before it's abandoned, is reported as not backed up.
- Storage has no call that only asks about a copy, so nothing is asked once the window has closed. If a
  run is killed and restarted after that, copies that finished in between are reported as not backed up.
- Each snapshot is deleted once it's copied or abandoned. The last cleanup gets six attempts within
  five minutes, and leaves the rest in the record for the next command. If groups are still down when
  copies are abandoned, there's one such cleanup at once, and another after their resumes.
- If the copies end with over six deletions left, those go on before that cleanup, until the window closes
  or they stall: one has failed, and none has been confirmed for ten seconds.
- A record that can't be read is never overwritten, and stops the command. If one has a snapshot to copy
  on a host that isn't in the plan, its snapshots are given up, and the missing volumes get new ones.
- Copy limits only count the runs that share a state folder.
- A log that isn't being read holds up no work. Its latest 20,000 lines are kept until it's read, and
  are lost if it's still unread five seconds after the work ends. If standard error can't be opened
  for writing without blocking, the whole log is written at the end.
- The report is printed last, once the state folder is free, and it does wait for its reader.
