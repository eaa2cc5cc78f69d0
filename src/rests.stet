// A round of calls to storage lasts as long as its slowest. So a snapshot whose call went
// unanswered sits out the rounds for a while, or a host that hangs would slow every other host's
// copies.
import ./record { Snapshot }

// A rest lasts this many times as long as the round, which leaves most of the time to the others.
const rounds_per_rest = 4
const longest_rest = 5m

pub type Rests { ends: Map<(Text, Text), MonotonicTime> = Map() }

pub fn Rests.new() -> Rests { Rests {} }

pub fn Rests.begin(edit self, snapshot: Snapshot, round: Duration, now: MonotonicTime) {
  @ends[(snapshot.volume, snapshot.id)] = now + min(round * rounds_per_rest, longest_rest)
}

pub fn Rests.is_resting(self, snapshot: Snapshot, now: MonotonicTime) -> Bool {
  @ends.get((snapshot.volume, snapshot.id)) is some(end) and now < end
}
