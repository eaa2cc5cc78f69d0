// Works out which services go down together. A volume *needs* its writers, and every service that
// relies on one of them, directly or through others.
//
// Each list of services here is in the order of the pauses, so dependents come first.
import graph
import ./plan { Name, Plan, Service, Volume }

// Volumes that are linked by the services that they need, and all of those services.
pub data Group { volumes: List<Volume> = [], services: List<Service> = [] }

// Returns the groups in the order of their first volumes.
pub fn form(services: [Service], volumes: [Volume]) -> List<Group> {
  claim every group in result { group.is_within(services, volumes) }

  // Each volume that needs a service is linked to the first that was found to need it.
  var links = graph.UnionFind.new(), first_to_need = Map<Name, u32>()
  var first_unwritten: u32? = none
  for index, volume in volumes {
    at = u32.of(index) else panic("a plan has fewer than 2^32 volumes")
    for writer in volume.writers { _ = links.union(at, first_to_need.get_or_insert(writer, at)) }
    if volume.writers.is_empty() {
      if first_unwritten is some(first) { _ = links.union(at, first) } else { first_unwritten = at }
    }
  }

  for service in reverse services {
    at = first_to_need.get(service.name) else continue
    for name in service.dependents { _ = links.union(at, first_to_need.get_or_insert(name, at)) }
  }

  var groups = Map<Int, Group>()
  for at, volume in volumes {
    groups.get_or_insert(links.find(at), Group {}).volumes.push(volume)
  }

  for service in services {
    invariant every _, group in groups { group.is_within(services, volumes) }

    at = first_to_need.get(service.name) else continue
    groups.get_or_insert(links.find(at), Group {}).services.push(service)
  }

  groups.values()
}

spec fn Group.is_within(self, services: [Service], volumes: [Volume]) -> Bool {
  (every service in @services { services.has(service) })
    and every volume in @volumes { volumes.has(volume) }
}

// What's left without the `lost` services, those that they rely on, and the volumes that need any
// of them.
pub fn Group.without(self, lost: Set<Name>) -> Group {
  claim every service in result.services { not lost.has(service.name) }
  claim every volume in result.volumes {
    @volumes.has(volume) and every writer in volume.writers { not lost.has(writer) }
  }

  var blocked = copy lost
  for service in @services {
    if service.dependents.any(name => blocked.has(name)) { blocked.add(service.name) }
  }

  Group {
    volumes: @volumes.filter(volume => not volume.writers.any(name => blocked.has(name))),
    services: @services.filter(service => not blocked.has(service.name)),
  }
}

// The names of the volumes that need any of these services, in the plan's order.
pub fn volumes_needing(plan: Plan, services: Set<Name>) -> Set<Name> {
  others = Group { volumes: plan.volumes, services: plan.pause_order }.without(services).volumes
  Set.of(plan.volumes.map(volume => volume.name))
    .difference(Set.of(others.map(volume => volume.name)))
}

// The services that its volumes need.
pub fn Group.needed(self) -> Set<Name> {
  // Each is a writer, or relies on another that's needed. A plan has no cycles, so that leads to a
  // writer.
  claim every name in result { @gives_reason_for(name, result) }

  var needed = Set.of(@volumes.flat_map(volume => volume.writers))
  for service in reverse @services {
    if needed.has(service.name) { needed.extend(service.dependents) }
  }

  needed
}

spec fn Group.gives_reason_for(self, name: Name, needed: Set<Name>) -> Bool {
  (any volume in @volumes { volume.writers.has(name) })
    or any service in @services { needed.has(service.name) and service.dependents.has(name) }
}

// Such as "tables journal: web api db".
pub fn Group.describe(self) -> Text {
  volumes = @volumes.map(volume => volume.name).join(" ")
  if @services.is_empty() { return "{volumes}: (none)" }
  "{volumes}: {@services.map(service => service.name).join(" ")}"
}
