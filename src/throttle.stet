// Sees a group's lease and snapshots through storage's limit on its rate of calls.
//
// A group's requests that got a 429 are sent again one at a time, and each answer lets another go.
// So a group uses whatever rate there is, and a large one asks no more often than a small one.
//
// A group's *streak* is how long storage has given it nothing but 429s.
import backoff
import semaphore
import tasks
import ./calls

// A group whose streak reaches this is shut out, and asks for no more.
const shut_out_time = 30s

// How long a group waits between two repeats, less some jitter.
const usual_gap = 500ms

// A group whose streak reaches this is starved, and copies make room for it.
const starving_time = 2s

// The others go on making room for this long, since it probably needs more than one call.
const relief_time = 5s

// After a 429, a caller waits longer by a fifth of the longest streak. That's a tuned share. With
// the whole streak, the waits grow so long that a busy run falls behind. With a twentieth, a
// group can still lose by chance until it's shut out. scenes/rate_limits.tests has a case of each.
const yield_divisor = 5

// ## The whole run

// The longest streak that any group has had lately.
pub shared port LongestStreak = DatedStreak { note, length }

// A streak's length, and when that was seen.
pub type DatedStreak { latest: (Duration, MonotonicTime)? = none }

pub fn DatedStreak.new() -> DatedStreak { DatedStreak {} }

fn DatedStreak.note(edit self, length: Duration, now: MonotonicTime) {
  if length >= @length(now) { @latest = (length, now) }
}

fn DatedStreak.length(self, now: MonotonicTime) -> Duration {
  if @latest is some((length, at)) and now < at + relief_time { length } else { 0s }
}

pub fn is_any_group_starved() -> Bool { LongestStreak.length(Clock.monotonic()) >= starving_time }

// How much longer to wait after a 429, for a caller whose own streak is this long. Those who
// have waited less ask less often, so that no group is left to lose for 30 s by chance.
pub fn extra_wait(waited: Duration = 0s) -> Duration {
  max(LongestStreak.length(Clock.monotonic()) - waited, 0s) / yield_divisor
}

// ## One group

pub shared port GroupStreak = Streak { note_429, note_answer, length, answers, is_shut_out }

pub type Streak {
  since: MonotonicTime? = none,  // the first 429 since storage last said anything else
  answers: Int = 0,              // how often it has said anything else
  is_over: Bool = false,
}

pub fn Streak.new() -> Streak { Streak {} }

const answered = tasks.Notify.new()

fn Streak.length(self, now: MonotonicTime) -> Duration { now - (@since else now) }

fn Streak.note_429(edit self, now: MonotonicTime) {
  if @since is none { @since = now }
  if @length(now) >= shut_out_time { @is_over = true }
}

fn Streak.note_answer(edit self) {
  @since = none
  @answers += 1
  answered.wake_all()
}

fn Streak.answers(self) -> Int { @answers }

fn Streak.is_shut_out(self) -> Bool { @is_over }

// The requests that got a 429 queue for this, so that they're repeated one at a time.
pub shared port RepeatPermit = semaphore.Semaphore

pub fn new_repeat_permit() -> semaphore.Semaphore { semaphore.Semaphore.new(1) }

// Makes up to four attempts, where a 429 doesn't count as one. It gives up if the group is shut
// out.
pub fn ride_out_429s(attempt: fn() fails calls.Failure) {
  calls.with_retries(() => repeat_after_429s(attempt))
}

fn repeat_after_429s(attempt: fn() fails calls.Failure) {
  loop {
    fail_if_shut_out()
    attempt() catch e {
      if not e.is_rate_limited {
        if e.was_answered { GroupStreak.note_answer() }
        fail e
      }

      if wait_after_429() { continue }
      fail calls.Failure { ..e, is_refusal: true }
    }

    return GroupStreak.note_answer()
  }
}

pub fn fail_if_shut_out() {
  if GroupStreak.is_shut_out() {
    reason = "there was nothing but status 429 for {shut_out_time}"
    fail calls.Failure { reason, is_refusal: true, was_answered: false }
  }
}

// Returns false if it's canceled.
fn wait_after_429() -> Bool {
  now = Clock.monotonic()
  GroupStreak.note_429(now)
  LongestStreak.note(GroupStreak.length(now), now)
  semaphore.with_permit(RepeatPermit, () => {
    seen = GroupStreak.answers()
    extra = extra_wait(GroupStreak.length(Clock.monotonic()))
    gap = backoff.with_jitter(usual_gap + extra, Random.below(1_000_000))
    _ = answered.wait_until(gap, () => GroupStreak.answers() > seen or GroupStreak.is_shut_out())
    not tasks.is_canceled()
  }) catch _ {
    false
  }
}
