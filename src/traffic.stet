// Limits the calls about copies and deletions that are under way, so that they can't use up the
// process's sockets, and keeps slow ones out of the others' way.
//
// Each purpose has lanes of its own, and a free one goes to the host that holds the fewest. Any
// beyond the first 32 are kept for hosts that hold none, so a few slow hosts can't fill them.
import tasks
import ./calls

// If it waits after a 429, its lanes are all held back for a while. If it backs off, a call that
// keeps failing is repeated less and less often. A late start doesn't, since those waits set its
// pace.
pub table Purpose | lanes: Int | waits_after_429: Bool | backs_off: Bool {
  start           | 64         | false                 | true  // to start a copy, or to stop one
  late_start      | 32         | true                  | false  // the same, while a group is starved
  poll            | 64         | true                  | true  // to ask about one that's running
  retry           | 64         | true                  | true  // any of those, after an error or no answer
  deletion        | 32         | true                  | true
}

// A call's place in its line.
pub data Ticket { purpose: Purpose, host: Text, number: Int }

pub shared port Traffic = Lines { join, has_lane, leave, hold, release }

pub type Lines { lines: Map<Purpose, Line> = Map(), issued: Int = 0 }

type Line { hosts: Map<Text, Host> = Map(), holders: Set<Int> = Set(), holds: Int = 0 }
type Host { waiting: Deque<Int> = Deque(), lanes: Int = 0 }

pub fn Lines.new() -> Lines { Lines {} }

// Each ticket waits on its own key, which is derived from this.
const called = tasks.Notify.new()

// Waits for a lane, and makes the call in it. It returns none if it's canceled first. The ticket
// then stays in line, so only cancel all the callers together.
pub fn in_lane<R: Owned>(purpose: Purpose, host: Str, call: fn() -> R) -> R? {
  ticket = Traffic.join(purpose, host)
  _ = called.derive(ticket.number).wait_until(forever, () => Traffic.has_lane(ticket))
  if tasks.is_canceled() { return none }
  result = call()
  Traffic.leave(ticket)
  result
}

// Gives out none of the purpose's lanes for a while.
pub fn hold_back(purpose: Purpose, time: Duration) {
  Traffic.hold(purpose)
  _ = tasks.sleep(time)
  Traffic.release(purpose)
}

fn Lines.line(edit self, purpose: Purpose) -> edit Line { @lines.get_or_insert(purpose, Line {}) }

fn Lines.join(edit self, purpose: Purpose, host: Str) -> Ticket {
  @issued += 1
  ticket = Ticket { purpose, host, number: @issued }
  edit line = @line(purpose)
  line.host(host).waiting.push_back(ticket.number)
  line.fill(purpose.lanes)
  ticket
}

fn Lines.has_lane(self, ticket: Ticket) -> Bool {
  @lines.get(ticket.purpose) is some(line) and line.holders.has(ticket.number)
}

fn Lines.leave(edit self, ticket: Ticket) {
  edit line = @line(ticket.purpose)
  if not line.holders.swap_remove(ticket.number) { return }
  edit host = line.host(ticket.host)
  host.lanes -= 1
  if host.lanes == 0 and host.waiting.is_empty() { _ = line.hosts.swap_remove(ticket.host) }
  line.fill(ticket.purpose.lanes)
}

fn Lines.hold(edit self, purpose: Purpose) { @line(purpose).holds += 1 }

fn Lines.release(edit self, purpose: Purpose) {
  edit line = @line(purpose)
  line.holds -= 1
  line.fill(purpose.lanes)
}

fn Line.host(edit self, name: Str) -> edit Host { @hosts.get_or_insert(name, Host {}) }

fn Line.fill(edit self, lanes: Int) {
  while @holds == 0 and @holders.size < lanes and @next_host() is some(name) {
    is_crowded = @holders.size >= calls.max_at_once
    edit host = @host(name)
    if is_crowded and host.lanes > 0 { return }
    number = host.waiting.pop_front() else return
    host.lanes += 1
    @holders.add(number)
    called.derive(number).wake_all()
  }
}

// Of the hosts that want a lane and hold the fewest, the one that has waited longest.
fn Line.next_host(self) -> Text? {
  var best: (Str, (Int, Int))? = none
  for name, host in @hosts {
    number = host.waiting.first() else continue
    if best is some((_, rank)) and rank < (host.lanes, number) { continue }
    best = (name[..], (host.lanes, number))
  }

  best?.0
}
