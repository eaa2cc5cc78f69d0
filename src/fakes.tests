// The web services of PROTOCOL.md, for the site in example/plan.json. They check the rules in
// NOTES.md at every call. The site's facts are written out here, so that they don't depend on how
// the runner reads the plan.
//
// The site's peers are "control" and "storage", and it also answers as "moved-control" and
// "moved-storage". "other-control" and "other-storage" belong to another site.
import json
import server/scenarios { FakeResponse, PeerRequest, Peers }

pub const services: List<Text> = ["db", "api", "web", "mail"]

// The first of each pair relies on the second.
pub const reliances: List<(Text, Text)> = [("web", "api"), ("api", "db")]

pub data Volume { name: Text, host: Text, writers: Text }

pub const volumes: List<Volume> = [
  Volume { name: "tables", host: "east", writers: "db" },
  Volume { name: "journal", host: "east", writers: "db" },
  Volume { name: "uploads", host: "east", writers: "web api" },
  Volume { name: "inboxes", host: "west", writers: "mail" },
  Volume { name: "archive", host: "west", writers: "" },
]

pub data Pause { service: Text, id: Text, began: MonotonicTime }
pub data Snapshot { volume: Volume, id: Text, copy_ends: MonotonicTime? = none }

// A call about a copy: when it arrived, when its answer was due, and whether that said `done`.
pub data CopyCall { volume: Text, at: MonotonicTime, answered_at: MonotonicTime, is_done: Bool }

// Storage takes this many calls a second, in bursts of up to as many.
pub data RateLimit { per_second: Int, refilled_at: MonotonicTime? = none, refused: Int = 0 }

fn RateLimit.admits(edit self) -> Bool {
  now = Clock.monotonic()
  refilled_at = max(@refilled_at else now, now) + 1s / @per_second
  if refilled_at > now + 1s {
    @refused += 1
    return false
  }

  @refilled_at = refilled_at
  true
}

pub shared data Site {
  // A test with a plan of its own replaces these four.
  services: List<Text> = services,
  volumes: List<Volume> = volumes,
  reliances: List<(Text, Text)> = reliances,
  copy_limits: Map<Text, Int> = Map.of_pairs([("east", 2)]),  // Any other host's is 1.
  events: List<Text> = [],                                    // each change, such as "pause web"
  pauses: List<Pause> = [],                                   // those that are in force
  deleted: Set<Text> = Set(),                                 // the paths that have had a DELETE
  leases: Map<Text, MonotonicTime> = Map(),                   // when each one runs out
  snapshots: List<Snapshot> = [],
  pause_ids: Map<Text, Text> = Map(),             // each service's latest
  event_times: Map<Text, MonotonicTime> = Map(),  // for the latest resumes, snapshots and copies
  copy_calls: List<CopyCall> = [],
  most_groups_down: Int = 0,
  longest_pause: Duration = 0s,
  // A call that begins with one of these texts is carried out at once, and answered that much
  // later. A call about a copy also goes by "PUT copies/VOLUME/".
  slow_calls: List<(Text, Duration)> = [],
  // A call that begins with one of these texts is carried out, but gets that answer.
  wrong_answers: List<(Text, FakeResponse)> = [],
  rate_limit: RateLimit? = none,
  // The next calls that begin with one of these texts just get these statuses, in order.
  next_statuses: Map<Text, List<Int>> = Map(),
  turned_away: List<Text> = [],    // A call that begins with one of these just gets a 429.
  stuck_resumes: List<Text> = [],  // the services that stay paused, and report "resuming"
  resume_errors: List<Text> = [],  // Each of these makes one of that service's resumes fail.
  window_closes: Moment? = none,   // No PUT may arrive after this.
  copy_time: Duration = 12s,
  copy_times: Map<Text, Duration> = Map(),  // for the volumes whose copies take some other time
  failing_copies: List<Text> = [],
  copied: Set<Text> = Set(),  // the volumes whose copies were reported as done
}

fn reporting(state: Str) -> FakeResponse {
  FakeResponse { body: json.object().put("state", state).finish() }
}

fn begins_any(prefix: Str, names: [Text]) -> Bool { names.any(name => name.starts_with(prefix)) }

pub Site is Peers {
  fn respond(edit self, request: PeerRequest) -> FakeResponse {
    if request.peer == "storage" and edit @rate_limit is some(limit) and not limit.admits() {
      return FakeResponse { status: 429, headers: [("retry-after", "1")] }
    }

    copy_of = if request.route is ["PUT", _, volume, _, _, "copy"] { copy volume } else { none }
    var names: List<Text> = ["{request.route[0]} {request.route[1..].join("/")}"]
    if copy_of is some(volume) { names.push("PUT copies/{volume}/") }
    if @turned_away.any(prefix => begins_any(prefix, names)) { return FakeResponse { status: 429 } }

    if @next_statuses.keys().first_where(prefix => begins_any(prefix, names)) is some(prefix)
        and edit @next_statuses.get(prefix) is some(statuses)
        and not statuses.is_empty() {
      return FakeResponse { status: statuses.remove(0) }
    }

    delay = @slow_calls.first_where(slow => begins_any(slow.0, names))?.1 else 0s
    var answer = FakeResponse { ..@carry_out(request), delay_ms: delay.ms() }
    if @wrong_answers.first_where(wrong => begins_any(wrong.0, names)) is some(wrong) {
      answer = wrong.1
    }

    if copy_of is some(volume) {
      at = Clock.monotonic()
      answered_at = at + Duration.from_ms(answer.delay_ms)
      is_done = answer.body == reporting("done").body
      @copy_calls.push(CopyCall { volume, at, answered_at, is_done })
    }

    answer
  }
}

fn Site.carry_out(edit self, request: PeerRequest) -> FakeResponse {
  if request.peer.starts_with("other-") { return answer_as_other_site(request) }
  if request.header("authorization") != "Bearer {request.peer.trim_prefix("moved-")}-token" {
    return FakeResponse { status: 401 }
  }

  if request.route[0] == "PUT" and @window_closes is some(end) { expect request.at <= end }

  path = request.route[1..].first_items(4).join("/")
  if request.route[0] == "DELETE" {
    @deleted.add(path)
  } else if @deleted.has(path) {
    return FakeResponse { status: 410 }
  }

  match request.route {
    ["PUT", "services", service, "pauses", id] => @pause(service, id)
    ["DELETE", "services", service, "pauses", id] => @resume(service, id)
    ["PUT", "leases", id] => @open_lease(id, Duration.from_seconds(request.int_at("seconds")))
    ["DELETE", "leases", id] => @end_lease(id)
    ["PUT", "volumes", volume, "snapshots", id] => @snapshot(volume, id)
    ["PUT", "volumes", volume, "snapshots", id, "copy"] => @run_copy(volume, id)
    ["DELETE", "volumes", volume, "snapshots", id] => @delete(volume, id)
    else => FakeResponse { status: 404 }
  }
}

// It has none of our names, but a DELETE succeeds even for those.
fn answer_as_other_site(request: PeerRequest) -> FakeResponse {
  match request.route {
    ["DELETE", "services", ..] => reporting("resumed")
    ["DELETE", "leases", ..] => reporting("ended")
    ["DELETE", "volumes", ..] => reporting("deleted")
    else => FakeResponse { status: 404 }
  }
}

// ## Control

pub fn Site.is_paused(self, service: Str) -> Bool { @pauses.any(pause => pause.service == service) }

fn Site.find_pause(self, service: Str, id: Str) -> Int? {
  @pauses.find_where(pause => pause.service == service and pause.id == id)
}

fn Site.pause(edit self, service: Str, id: Str) -> FakeResponse {
  if not @services.has(service) { return FakeResponse { status: 404 } }
  if @find_pause(service, id) is none {
    expect @reliances.all(((user, needed)) => needed != service or @is_paused(user))
    @pauses.push(Pause { service, id, began: Clock.monotonic() })
    @events.push("pause {service}")
    @pause_ids[service] = id
    @most_groups_down = max(@most_groups_down, Set.of(@pauses.map(pause => pause.id)).size)
  }

  reporting("paused")
}

fn Site.resume(edit self, service: Str, id: Str) -> FakeResponse {
  if @stuck_resumes.has(service) { return reporting("resuming") }
  if @resume_errors.find_where(name => name == service) is some(at) {
    _ = @resume_errors.remove(at)
    return FakeResponse { status: 500 }
  }

  if @find_pause(service, id) is some(at) {
    // The order only gives way once a resume has been tried for two minutes (NOTES.md), and no
    // resume can have been tried for longer than its pause has lasted.
    recent = @pauses.filter(pause => Clock.monotonic() - pause.began < 2m)
    if recent.has(@pauses[at]) {
      expect recent.all(pause => not @reliances.has((service, pause.service)))
    }

    ended = @pauses.remove(at)
    @longest_pause = max(@longest_pause, Clock.monotonic() - ended.began)
    @events.push("resume {service}")
    @event_times["resume {service}"] = Clock.monotonic()
  }

  reporting("resumed")
}

// ## Storage

fn Site.open_lease(edit self, id: Str, length: Duration) -> FakeResponse {
  _ = @leases.get_or_insert(id, Clock.monotonic() + length)
  reporting("open")
}

fn Site.end_lease(edit self, id: Str) -> FakeResponse {
  _ = @leases.swap_remove(id)
  reporting("ended")
}

fn Site.find_snapshot(self, volume: Str, id: Str) -> Int? {
  @snapshots.find_where(snapshot => snapshot.volume.name == volume and snapshot.id == id)
}

fn Site.snapshot(edit self, name: Str, id: Str) -> FakeResponse {
  volume = @volumes.first_where(known => known.name == name)
    else return FakeResponse { status: 404 }
  if @find_snapshot(name, id) is none {
    runs_out = @leases.get(id) else return FakeResponse { status: 410 }
    if Clock.monotonic() >= runs_out { return FakeResponse { status: 410 } }

    expect volume.writers.words().all(writer => @is_paused(writer))
    @snapshots.push(Snapshot { volume, id })
    @events.push("snapshot {name}")
    @event_times["snapshot {name}"] = Clock.monotonic()
  }

  reporting("taken")
}

fn Snapshot.is_copying(self) -> Bool { @copy_ends is some(end) and Clock.monotonic() < end }

fn Site.run_copy(edit self, name: Str, id: Str) -> FakeResponse {
  at = @find_snapshot(name, id) else return FakeResponse { status: 404 }
  if @snapshots[at].copy_ends is none {
    host = @snapshots[at].volume.host
    expect @copies_on(host) < @copy_limit(host)
    @snapshots[at].copy_ends = Clock.monotonic() + (@copy_times.get(name) else @copy_time)
    @events.push("copy {name}")
    @event_times["copy {name}"] = Clock.monotonic()
  }

  if @snapshots[at].is_copying() { return reporting("running") }
  if @failing_copies.has(name) { return reporting("failed") }
  @copied.add(name)
  reporting("done")
}

fn Site.delete(edit self, name: Str, id: Str) -> FakeResponse {
  if @find_snapshot(name, id) is some(at) and @snapshots.remove(at).is_copying() {
    @events.push("stop {name}")
  }

  reporting("deleted")
}

// ## What tests ask

pub fn Site.copy_limit(self, host: Str) -> Int { @copy_limits.get(host) else 1 }

pub fn Site.copies_on(self, host: Str) -> Int {
  @snapshots.count(snapshot => snapshot.volume.host == host and snapshot.is_copying())
}

// Whether every service is running, and every snapshot has been deleted.
pub fn Site.is_tidy(self) -> Bool { @pauses.is_empty() and @snapshots.is_empty() }

// The names in the events of one kind, in order.
pub fn Site.names_in(self, kind: Str) -> List<Text> {
  @events.filter_map(event => copy event.strip_prefix("{kind} "))
}
