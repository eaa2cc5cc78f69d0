// Shares out the lanes in which one group's snapshots are asked for, so that a host that hangs
// can't fill them. A lane is room for one call to be under way.
//
// Services are down while these calls wait. So each group has lanes of its own, which remember a
// host's lost requests and give up on a silent one. The calls about copies, which go on all night
// and give up on no host, have copy_lanes.stet.
//
// A free lane goes to the host with the fewest requests that are under way or were never answered.
// So once a host has lost as many requests as there are lanes, which takes all of them for one
// timeout, it only gets lanes that no healthy host wants.
import tasks
import ./plan { Volume }

// How many of a group's snapshots may be asked for at once. With 16 groups down, these and the 256
// lanes for copies have to fit in 1,024 open files, which test/run.py tries.
const lane_count = 32

// A snapshot's place in the line. `at` is its volume's position in the list.
pub data SnapshotTicket { host: Text, at: Int }

pub shared port SnapshotLanes = SnapshotLine {
  has_lane,
  is_given_up,
  note_attempt,
  rejoin,
  leave,
  give_up_if_silent,
}

pub type SnapshotLine { hosts: Map<Text, SnapshotHost> = Map(), holders: Set<Int> = Set() }
  claim @holders.size <= lane_count

type SnapshotHost {
  queue: Deque<Int> = Deque(),  // the snapshots yet to be asked for, and then any that got a 429
  retries: List<Int> = [],  // those that got any other error, or no answer
  dequeued: Int = 0,  // how many lanes have gone to the queue
  load: Int = 0,  // the lanes that it holds, plus its requests that were never answered
  rate_limited: Int = 0,  // how many of its requests got a 429
  has_answered: Bool = false,
  is_given_up: Bool = false,
}

// Each ticket waits on its own key, which is derived from this.
const called = tasks.Notify.new()

// Every volume starts out in the line, so coming first in the plan wins a host nothing.
pub fn SnapshotLine.new(volumes: [Volume]) -> SnapshotLine {
  var line = SnapshotLine {}
  for at, volume in volumes { line.host(volume.host).queue.push_back(at) }
  line.fill()
  line
}

// Returns false if the host is given up on first, or the task is canceled.
pub fn wait_for_lane(ticket: SnapshotTicket) -> Bool {
  _ = called.derive(ticket.at).wait_until(
    forever,
    () => SnapshotLanes.has_lane(ticket) or SnapshotLanes.is_given_up(ticket.host),
  )
  not SnapshotLanes.is_given_up(ticket.host) and not tasks.is_canceled()
}

fn SnapshotLine.host(edit self, name: Str) -> edit SnapshotHost {
  @hosts.get_or_insert(name, SnapshotHost {})
}

fn SnapshotLine.has_lane(self, ticket: SnapshotTicket) -> Bool { @holders.has(ticket.at) }

fn SnapshotLine.is_given_up(self, name: Str) -> Bool { @hosts.get(name)?.is_given_up == true }

fn SnapshotLine.note_attempt(edit self, ticket: SnapshotTicket, was_answered: Bool) {
  edit host = @host(ticket.host)
  if was_answered { host.has_answered = true } else { host.load += 1 }
}

// Gives up the ticket's lane, and puts it in line for another attempt. After a 429 it goes to the
// back, since there may be any number of those.
fn SnapshotLine.rejoin(edit self, ticket: SnapshotTicket, was_rate_limited: Bool) {
  edit host = @host(ticket.host)
  if was_rate_limited {
    host.queue.push_back(ticket.at)
    host.rate_limited += 1
  } else {
    host.retries.push(ticket.at)
  }

  @leave(ticket)
}

fn SnapshotLine.leave(edit self, ticket: SnapshotTicket) {
  if not @holders.swap_remove(ticket.at) { return }
  @host(ticket.host).load -= 1
  @fill()
}

// Gives up on a host that has answered nothing. Returns true the first time that it does.
fn SnapshotLine.give_up_if_silent(edit self, name: Str) -> Bool {
  edit host = @host(name)
  if host.has_answered or host.is_given_up { return false }
  host.is_given_up = true
  while host.take_next() is some(at) { called.derive(at).wake_all() }
  true
}

fn SnapshotLine.fill(edit self) {
  while @holders.size < lane_count and @least_loaded() is some(name) {
    edit host = @host(name)
    at = host.take_next() else return
    host.load += 1
    @holders.add(at)
    called.derive(at).wake_all()
  }
}

// Of the hosts that want a lane and have the least load, the first with the fewest 429s.
fn SnapshotLine.least_loaded(self) -> Text? {
  var best: (Str, (Int, Int))? = none
  for name, host in @hosts {
    if host.is_given_up or (host.queue.is_empty() and host.retries.is_empty()) { continue }
    rank = (host.load, host.rate_limited)
    if best is some((_, least)) and least <= rank { continue }
    best = (name[..], rank)
  }

  best?.0
}

// Retries go first, earliest first, so that a silent host is soon given up on. But they wait until
// it has been asked about as many volumes as it would be alone, so that one can't condemn the rest.
fn SnapshotHost.take_next(edit self) -> Int? {
  if @dequeued >= lane_count or @queue.is_empty() {
    if @retries.find_min_by(at => at) is some(index) { return @retries.swap_remove(index) }
  }

  at = try @queue.pop_front()
  @dequeued += 1
  at
}
