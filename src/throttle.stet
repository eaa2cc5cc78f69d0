// Sees a group's lease and snapshots through storage's limit on its rate of calls.
//
// A group's requests that got a 429 are sent again one at a time, and each answer lets another go.
// So a group uses whatever rate there is, and a large one asks no more often than a small one.
import backoff
import semaphore
import tasks
import ./calls

// How long a group goes on while storage gives it nothing but 429s.
const patience = 30s

// The most that a group waits between two repeats. Jitter keeps the same one from losing each time.
const longest_gap = 500ms

// A group that has had nothing but 429s for this long is starved, and copies make room for it.
const starving_time = 2s

// They go on doing so for this long, since it probably needs more than one call.
const relief_time = 5s

// ## The whole run

pub shared port Relief = LatestStarving { note, is_on }

pub type LatestStarving { at: MonotonicTime? = none }

pub fn LatestStarving.new() -> LatestStarving { LatestStarving {} }

fn LatestStarving.note(edit self, now: MonotonicTime) { @at = now }

fn LatestStarving.is_on(self, now: MonotonicTime) -> Bool {
  @at is some(at) and now < at + relief_time
}

pub fn is_any_group_starved() -> Bool { Relief.is_on(Clock.monotonic()) }

// ## One group

pub shared port Replies = Streak { note_429, note_answer, answers, is_shut_out }

pub type Streak {
  since: MonotonicTime? = none,  // the first 429 since storage last said anything else
  answers: Int = 0,              // how often it has said anything else
  is_over: Bool = false,
}

pub fn Streak.new() -> Streak { Streak {} }

const answered = tasks.Notify.new()

// Returns how long the 429s have gone on.
fn Streak.note_429(edit self, now: MonotonicTime) -> Duration {
  since = @since else now
  @since = since
  if now >= since + patience { @is_over = true }
  now - since
}

fn Streak.note_answer(edit self) {
  @since = none
  @answers += 1
  answered.wake_all()
}

fn Streak.answers(self) -> Int { @answers }

fn Streak.is_shut_out(self) -> Bool { @is_over }

// The requests that got a 429 queue for this.
pub shared port Repeats = semaphore.Semaphore

pub fn new_repeats() -> semaphore.Semaphore { semaphore.Semaphore.new(1) }

// Like `calls.with_retries`, but a 429 uses up no attempt.
pub fn with_retries(attempt: fn() fails calls.Failure) {
  calls.with_retries(() => repeat_after_429s(attempt))
}

fn repeat_after_429s(attempt: fn() fails calls.Failure) {
  loop {
    fail_if_shut_out()
    attempt() catch e {
      if not e.is_rate_limited {
        if e.was_answered { Replies.note_answer() }
        fail e
      }

      if wait_after_429() { continue }
      fail calls.Failure { ..e, is_refusal: true }
    }

    return Replies.note_answer()
  }
}

pub fn fail_if_shut_out() {
  if Replies.is_shut_out() {
    reason = "there was nothing but status 429 for {patience}"
    fail calls.Failure { reason, is_refusal: true, was_answered: false }
  }
}

// Returns false if it's canceled.
fn wait_after_429() -> Bool {
  now = Clock.monotonic()
  if Replies.note_429(now) >= starving_time { Relief.note(now) }
  semaphore.with_permit(Repeats, () => {
    seen = Replies.answers()
    gap = backoff.with_jitter(longest_gap, Random.below(1_000_000))
    _ = answered.wait_until(gap, () => Replies.answers() > seen or Replies.is_shut_out())
    not tasks.is_canceled()
  }) catch _ {
    false
  }
}
