// The web services of PROTOCOL.md, for the site in example/plan.json. They check the rules in
// NOTES.md at every call. The site's facts are written out here, so that they don't depend on how
// the runner reads the plan.
import json
import server/scenarios { FakeResponse, PeerRequest, Peers }

const services: List<Text> = ["db", "api", "web", "mail"]

// The first of each pair relies on the second.
const reliances: List<(Text, Text)> = [("web", "api"), ("api", "db")]

pub shared data Site {
  events: List<Text> = [],          // each change, such as "pause web"
  pauses: List<(Text, Text)> = [],  // the service and the ID of each pause that's in force
  deleted: Set<Text> = Set(),       // the paths that have had a DELETE
  checks_resume_order: Bool = true,
}

fn reporting(state: Str) -> FakeResponse {
  FakeResponse { body: json.object().put("state", state).finish() }
}

pub Site is Peers {
  fn respond(edit self, request: PeerRequest) -> FakeResponse {
    if request.header("authorization") != "Bearer {request.peer}-token" {
      return FakeResponse { status: 401 }
    }

    path = request.route[1..].first_items(4).join("/")
    if request.route[0] == "DELETE" {
      @deleted.add(path)
    } else if @deleted.has(path) {
      return FakeResponse { status: 410 }
    }

    match request.route {
      ["PUT", "services", service, "pauses", id] => @pause(service, id)
      ["DELETE", "services", service, "pauses", id] => @resume(service, id)
      else => FakeResponse { status: 404 }
    }
  }
}

// ## Control

pub fn Site.is_paused(self, service: Str) -> Bool { @pauses.any(pause => pause.0 == service) }

fn Site.pause(edit self, service: Str, id: Str) -> FakeResponse {
  if not services.has(service) { return FakeResponse { status: 404 } }
  if not @pauses.has((service, id)) {
    expect reliances.all(((user, needed)) => needed != service or @is_paused(user))
    @pauses.push((service, id))
    @events.push("pause {service}")
  }

  reporting("paused")
}

fn Site.resume(edit self, service: Str, id: Str) -> FakeResponse {
  if @pauses.find((service, id)) is some(at) {
    if @checks_resume_order {
      expect reliances.all(((user, needed)) => user != service or not @is_paused(needed))
    }

    _ = @pauses.remove(at)
    @events.push("resume {service}")
  }

  reporting("resumed")
}
