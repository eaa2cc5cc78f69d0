# Notes

## Open questions
- **Which gives way, the resume or its order?** If one service's resume is never confirmed, the two
  can't both hold. The order gives way: after two minutes, the other services are resumed anyway.
- **May a resume wait for storage?** An unanswered snapshot request could still be carried out after
  the resume. So the resume waits until storage can no longer act on it, which takes at most the
  plan's longest pause.

## Rules that must always hold
1. Every service that may have been paused is resumed, whether the run fails, times out, is
   interrupted, or is killed and restarted. An unanswered pause counts as a pause.
2. A volume is snapshotted only while every service that writes to it is confirmed paused.
3. A service is paused before those that it relies on, and resumed after them.
4. No host runs more copies than its limit, counting copies left running before a restart.
5. When the window closes, nothing new is started, and unfinished backups are abandoned.
6. A volume is reported as backed up only if its copy finished in this window's backup.
