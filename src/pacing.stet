// Decides when an errand makes its next call, and for which purpose, which picks the call's lanes.
//
// Under a rate limit, starting copies has first claim on storage, since all the other purposes wait
// after a 429. But a flood of starts could shut out a group's lease or snapshots. So while a group
// is starved, a start that got a 429 is repeated as a late start, which waits like the rest.
import backoff
import ./copy_lanes { Purpose }
import ./errands { News }
import ./throttle

// A call that fails is sent again after about a second, and then less often, up to this or --poll.
pub const longest_retry_delay = 10s

// After a 429, calls for the same purpose wait until this long after it was sent.
const rate_limit_pause = 1s

pub type Pace { pub readonly purpose: Purpose, poll: Duration, retries: backoff.Backoff }

pub fn Pace.new(purpose: Purpose, poll: Duration) -> Pace {
  max_delay = min(poll, longest_retry_delay)
  Pace {
    purpose,
    poll,
    retries: backoff.Backoff.new(first_delay: min(1s, max_delay), max_delay: max_delay),
  }
}

// Moves on from a call that didn't end the errand, and returns how long to wait before the next.
pub fn Pace.follow(edit self, news: News) -> Duration {
  @purpose = next_purpose(@purpose, news, throttle.is_any_group_starved())
  if news is :running {
    @retries.reset()
    return @poll
  }

  if not @purpose.backs_off { @retries.reset() }
  @retries.next_delay()  // Its jitter keeps the same calls from losing each time.
}

table next_purpose(last: Purpose, news: News, is_a_group_starved: Bool) -> Purpose {
  _                     | :running      | _     => :poll
  :deletion             | _             | _     => :deletion
  :start or :late_start | :rate_limited | false => :start
  :start or :late_start | :rate_limited | true  => :late_start
  _                     | :rate_limited | _     => last
  _                     | _             | _     => :retry
}

// Call this after a 429, while the call still has its lane.
pub fn wait_out_429(purpose: Purpose, sent_at: MonotonicTime) {
  if not purpose.waits_after_429 { return }
  pause = rate_limit_pause + throttle.extra_wait()
  copy_lanes.hold_back(purpose, sent_at + pause - Clock.monotonic())
}
