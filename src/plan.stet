// The operator's plan: its format, the mistakes that it's checked for, and the order of its pauses.
import codec
import graph
import json { Json }
import sha256

const name_bytes = ascii_set_where(c => c.is_letter() or c.is_digit() or c is '-' | '_' | '.' | '@')

// Names become parts of URLs, so they're kept to what no server takes for a path's structure.
fn is_name(text: Str) -> Bool {
  1 <= text.size <= 255 and not text.starts_with(".") and text.bytes.all(c => name_bytes.has(c))
}

pub type Name = Text
  where is_name(it), "must be 1 to 255 letters, digits or any of -_.@, and can't begin with a dot"

pub type CopyLimit = Int where it >= 1
pub type Seconds = Int where it >= 1

// ## The file

data PlanFile is Json {
  hosts: List<HostEntry>,
  services: List<ServiceEntry>,
  volumes: List<Volume>,
  max_pause_seconds: Seconds = 300,
}

data HostEntry is Json { name: Name, copy_limit: CopyLimit }
data ServiceEntry is Json { name: Name, relies_on: List<Name> = [] }

// `writers` has no default, since a volume with none is snapshotted without waiting for a pause.
pub data Volume is Json { name: Name, host: Name, writers: List<Name> }

// ## The checked plan

// `dependents` are the services that rely on this one directly.
pub data Service { name: Name, dependents: List<Name> }

pub type Plan {
  pub readonly copy_limits: Map<Text, CopyLimit>,
  pub readonly pause_order: List<Service>,
  pub readonly relies_on: Map<Name, List<Name>>,
  pub readonly volumes: List<Volume>,
  pub readonly max_pause_seconds: Seconds,
  pub readonly digest: Text,  // This changes with the plan, but not with its spacing.
}

pub data Mistake { message: Text }

pub fn parse(source: [u8]) -> Plan {
  file = json.decode_strict<PlanFile>(source) catch e { fail Mistake { message: "{e}" } }
  hosts = distinct_names("host", file.hosts.map(host => host.name))
  services = distinct_names("service", file.services.map(service => service.name))
  _ = distinct_names("volume", file.volumes.map(volume => volume.name))

  for service in file.services {
    check_listed(services, service.relies_on, "service {service.name} relies on")
  }

  for volume in file.volumes {
    check_listed(hosts, [volume.host], "volume {volume.name} is on")
    check_listed(services, volume.writers, "volume {volume.name} is written by")
  }

  Plan {
    copy_limits: Map.of(file.hosts, host => (Text(host.name), host.copy_limit)),
    pause_order: pause_order(file.services),
    relies_on: Map.of(file.services, service => (service.name, service.relies_on)),
    volumes: file.volumes,
    max_pause_seconds: file.max_pause_seconds,
    digest: codec.hex(sha256.sha256(json.encode(file))),
  }
}

fn distinct_names(kind: Str, names: [Name]) -> Set<Name> {
  var seen = Set<Name>()
  for name in names {
    if not seen.add(name) { fail Mistake { message: "{kind} {name} is listed twice" } }
  }

  seen
}

fn check_listed(listed: Set<Name>, names: [Name], user: Str) {
  for name in names {
    if not listed.has(name) {
      fail Mistake { message: "{user} {name}, which isn't in the plan" }
    }
  }
}

// Puts each service after its dependents.
fn pause_order(services: [ServiceEntry]) -> List<Service> {
  var dependents = Map<Name, List<Name>>(), edges = List<(Name, Name)>()
  for service in services {
    for needed in service.relies_on {
      dependents.get_or_insert(needed, []).push(service.name)
      edges.push((needed, service.name))
    }
  }

  match graph.dependency_order(services.map(service => service.name), edges) {
    :sorted(names) => names.map(name => Service { name, dependents: dependents.get(name) else [] })
    :cycle(names) => fail Mistake {
      message: "services rely on each other in a cycle: {names.reversed().join(", ")}",
    }
  }
}
