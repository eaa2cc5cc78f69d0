// Shares out the lanes in which copies are started, asked about and deleted, so that those calls
// can't use up the process's sockets, and slow ones are kept out of the others' way. A lane is room
// for one call to be under way.
//
// All the groups share these lanes, which only go by the calls that are under way, and never give
// up on a host. A group's snapshots can't wait like that, and have snapshot_lanes.stet.
//
// Each purpose has lanes of its own, and a free one goes to the host that holds the fewest.
import tasks

// How many of a purpose's lanes any host may fill. The rest are kept for hosts that hold none, so
// that a few slow hosts can't fill them all.
const open_lanes = 32

// The lanes add up to 256, which leaves room in 1,024 open files for 16 groups' snapshots.
//
// If it waits after a 429, its lanes are all held back for a while. If it backs off, a call that
// keeps failing is repeated less and less often. A late start doesn't, since those waits set its
// pace.
pub table Purpose | lanes: Int | waits_after_429: Bool | backs_off: Bool {
  // To start a copy, or to stop one.
  start           | 64         | false                 | true
  // The same after a 429, while a group is starved of calls.
  late_start      | 32         | true                  | false
  // To ask about a copy that's running.
  poll            | 64         | true                  | true
  // Any of those, after another error or no answer.
  retry           | 64         | true                  | true
  // To delete a snapshot that has no copy running.
  deletion        | 32         | true                  | true
}

// A call's place in its line.
pub data CallTicket { purpose: Purpose, host: Text, number: Int }

pub shared port CopyLanes = CallLines { join, has_lane, leave, hold, release }

pub type CallLines { lines: Map<Purpose, PurposeLine> = Map(), issued: Int = 0 }

type PurposeLine { hosts: Map<Text, HostCalls> = Map(), holders: Set<Int> = Set(), holds: Int = 0 }
type HostCalls { waiting: Deque<Int> = Deque(), lanes: Int = 0 }

pub fn CallLines.new() -> CallLines { CallLines {} }

// Each ticket waits on its own key, which is derived from this.
const called = tasks.Notify.new()

// Waits for a lane, and makes the call in it. It returns none if it's canceled first. The ticket
// then stays in line, so only cancel all the callers together.
pub fn in_lane<R: Owned>(purpose: Purpose, host: Str, call: fn() -> R) -> R? {
  ticket = CopyLanes.join(purpose, host)
  _ = called.derive(ticket.number).wait_until(forever, () => CopyLanes.has_lane(ticket))
  if tasks.is_canceled() { return none }
  result = call()
  CopyLanes.leave(ticket)
  result
}

// Gives out none of the purpose's lanes for a while.
pub fn hold_back(purpose: Purpose, time: Duration) {
  CopyLanes.hold(purpose)
  _ = tasks.sleep(time)
  CopyLanes.release(purpose)
}

fn CallLines.line(edit self, purpose: Purpose) -> edit PurposeLine {
  @lines.get_or_insert(purpose, PurposeLine {})
}

fn CallLines.join(edit self, purpose: Purpose, host: Str) -> CallTicket {
  @issued += 1
  ticket = CallTicket { purpose, host, number: @issued }
  edit line = @line(purpose)
  line.host(host).waiting.push_back(ticket.number)
  line.fill(purpose.lanes)
  ticket
}

fn CallLines.has_lane(self, ticket: CallTicket) -> Bool {
  @lines.get(ticket.purpose) is some(line) and line.holders.has(ticket.number)
}

fn CallLines.leave(edit self, ticket: CallTicket) {
  edit line = @line(ticket.purpose)
  if not line.holders.swap_remove(ticket.number) { return }
  edit host = line.host(ticket.host)
  host.lanes -= 1
  if host.lanes == 0 and host.waiting.is_empty() { _ = line.hosts.swap_remove(ticket.host) }
  line.fill(ticket.purpose.lanes)
}

fn CallLines.hold(edit self, purpose: Purpose) { @line(purpose).holds += 1 }

fn CallLines.release(edit self, purpose: Purpose) {
  edit line = @line(purpose)
  line.holds -= 1
  line.fill(purpose.lanes)
}

fn PurposeLine.host(edit self, name: Str) -> edit HostCalls {
  @hosts.get_or_insert(name, HostCalls {})
}

fn PurposeLine.fill(edit self, lanes: Int) {
  while @holds == 0 and @holders.size < lanes and @next_host() is some(name) {
    is_crowded = @holders.size >= open_lanes
    edit host = @host(name)
    if is_crowded and host.lanes > 0 { return }
    number = host.waiting.pop_front() else return
    host.lanes += 1
    @holders.add(number)
    called.derive(number).wake_all()
  }
}

// Of the hosts that want a lane and hold the fewest, the one that has waited longest.
fn PurposeLine.next_host(self) -> Text? {
  var best: (Str, (Int, Int))? = none
  for name, host in @hosts {
    number = host.waiting.first() else continue
    if best is some((_, rank)) and rank < (host.lanes, number) { continue }
    best = (name[..], (host.lanes, number))
  }

  best?.0
}
