// What scenes do to the fake web services, and ask of them afterward.
import server/scenarios { Behavior, FakeResponse, Peers, set_peer_behavior }
import /src/fakes { Site }

with scenarios, Peers = Site {}

// ## The example plan

pub const all_volumes: List<Text> = ["archive", "inboxes", "journal", "tables", "uploads"]

pub const resume_order: List<Text> = ["db", "api", "web", "mail"]

// The service, and all that it relies on.
pub fn with_needed(service: Str) -> List<Text> {
  var names: List<Text> = [service]
  for (user, needed) in fakes.reliances {
    if names.has(user) { names.push(needed) }
  }

  names
}

// ## Faults

// An answer whose body confirms a snapshot, whatever its status.
pub fn answer_with(status: Int) -> FakeResponse {
  FakeResponse { status, body: `{"state":"taken"}` }
}

pub fn break_calls_about(service: Str) {
  set_peer_behavior("control", Behavior { path: "/services/{service}", response: :status(502) })
}

// ## Events

// The names in the events of one kind. Groups go side by side, so mail's are moved to the end.
pub fn by_group(kind: Str) -> List<Text> { Peers.names_in(kind).sorted_by(name => name == "mail") }

// The events of the group that has web, api and db.
pub fn stack_events() -> List<Text> {
  others: [Str] = ["mail", "inboxes", "archive"]
  Peers.events.filter(event => not others.any(name => event.ends_with(name)))
}

// ## Generated inputs

// A step on a scale of ten. The test that draws one says what it stands for.
pub type Step = Int where 0 <= it <= 9
