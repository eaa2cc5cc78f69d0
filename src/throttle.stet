// Sees a group's lease and snapshots through storage's limit on its rate of calls.
//
// A group's requests that got a 429 are sent again one at a time, and each answer lets another go.
// So a group uses whatever rate there is, and a large one asks no more often than a small one.
import backoff
import semaphore
import tasks
import ./calls

// How long a group goes on while storage gives it nothing but 429s.
const patience = 30s

// How long a group waits between two repeats, less some jitter.
const usual_gap = 500ms

// A group that has had nothing but 429s for this long is starved, and copies make room for it.
const starving_time = 2s

// The others go on making room for this long, since it probably needs more than one call.
const relief_time = 5s

// ## The whole run

// The longest that any group has lately gone with nothing but 429s.
pub shared port Worst = LongestStreak { note, length }

pub type LongestStreak { latest: (Duration, MonotonicTime)? = none }

pub fn LongestStreak.new() -> LongestStreak { LongestStreak {} }

fn LongestStreak.note(edit self, length: Duration, now: MonotonicTime) {
  if length >= @length(now) { @latest = (length, now) }
}

fn LongestStreak.length(self, now: MonotonicTime) -> Duration {
  if @latest is some((length, at)) and now < at + relief_time { length } else { 0s }
}

pub fn is_any_group_starved() -> Bool { Worst.length(Clock.monotonic()) >= starving_time }

// How much longer to wait after a 429, for a caller whose own have gone on this long. Those who
// have waited less ask less often, so that no group is left to lose for 30 s by chance.
pub fn extra_wait(waited: Duration = 0s) -> Duration {
  max(Worst.length(Clock.monotonic()) - waited, 0s) / 5
}

// ## One group

pub shared port Replies = Streak { note_429, note_answer, length, answers, is_shut_out }

pub type Streak {
  since: MonotonicTime? = none,  // the first 429 since storage last said anything else
  answers: Int = 0,              // how often it has said anything else
  is_over: Bool = false,
}

pub fn Streak.new() -> Streak { Streak {} }

const answered = tasks.Notify.new()

fn Streak.length(self, now: MonotonicTime) -> Duration { now - (@since else now) }

fn Streak.note_429(edit self, now: MonotonicTime) {
  if @since is none { @since = now }
  if @length(now) >= patience { @is_over = true }
}

fn Streak.note_answer(edit self) {
  @since = none
  @answers += 1
  answered.wake_all()
}

fn Streak.answers(self) -> Int { @answers }

fn Streak.is_shut_out(self) -> Bool { @is_over }

// The requests that got a 429 queue for this.
pub shared port Repeats = semaphore.Semaphore

pub fn new_repeats() -> semaphore.Semaphore { semaphore.Semaphore.new(1) }

// Like `calls.with_retries`, but a 429 uses up no attempt.
pub fn with_retries(attempt: fn() fails calls.Failure) {
  calls.with_retries(() => repeat_after_429s(attempt))
}

fn repeat_after_429s(attempt: fn() fails calls.Failure) {
  loop {
    fail_if_shut_out()
    attempt() catch e {
      if not e.is_rate_limited {
        if e.was_answered { Replies.note_answer() }
        fail e
      }

      if wait_after_429() { continue }
      fail calls.Failure { ..e, is_refusal: true }
    }

    return Replies.note_answer()
  }
}

pub fn fail_if_shut_out() {
  if Replies.is_shut_out() {
    reason = "there was nothing but status 429 for {patience}"
    fail calls.Failure { reason, is_refusal: true, was_answered: false }
  }
}

// Returns false if it's canceled.
fn wait_after_429() -> Bool {
  now = Clock.monotonic()
  Replies.note_429(now)
  Worst.note(Replies.length(now), now)
  semaphore.with_permit(Repeats, () => {
    seen = Replies.answers()
    extra = extra_wait(Replies.length(Clock.monotonic()))
    gap = backoff.with_jitter(usual_gap + extra, Random.below(1_000_000))
    _ = answered.wait_until(gap, () => Replies.answers() > seen or Replies.is_shut_out())
    not tasks.is_canceled()
  }) catch _ {
    false
  }
}
