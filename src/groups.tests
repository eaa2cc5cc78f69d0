import json
import ./plan { Plan }

type Index = Int where 0 <= it < 12
type Writers = List<Index> where it.size <= 2

// The first of each link relies on the second, if it's the lower. The file starts at `shift`.
data Sketch { links: List<(Index, Index)>, writers: List<Writers>, shift: Index }
  where links.size <= 16, writers.size <= 8

fn Sketch.relied_on(self, user: Int) -> List<Int> {
  @links.filter(link => link.0 == user and user < link.1).map(link => Int(link.1))
}

fn Sketch.plan(self) -> Plan {
  services = List.filled_by(12, at => {
    user = (at + @shift) % 12
    json.object()
      .put("name", "s{user}")
      .put("relies_on", @relied_on(user).map(n => "s{n}"))
      .finish()
  })

  volumes = List.filled_by(@writers.size, at => {
    writers = @writers[at].map(n => "s{n}")
    json.object().put("name", "v{at}").put("host", "h").put("writers", writers).finish()
  })

  plan.parse(
    `{"hosts":[{"name":"h","copy_limit":1}],`
      + "\"services\":[{services.join(",")}],\"volumes\":[{volumes.join(",")}]}"
  )
}

// ## A slow model, from README.md's words

fn needs(site: Plan, volume: Volume, service: Name) -> Bool {
  volume.writers.has(service)
    or (site.relies_on.get(service) else []).any(other => needs(site, volume, other))
}

fn are_linked(site: Plan, one: Volume, other: Volume) -> Bool {
  (one.writers.is_empty() and other.writers.is_empty())
    or site.pause_order.any(
      service => needs(site, one, service.name) and needs(site, other, service.name)
    )
}

fn model_groups(site: Plan, volumes: [Volume]) -> List<Group> {
  var groups = List<Group>()
  for first in volumes {
    if groups.any(group => group.volumes.has(first)) { continue }
    var members: List<Volume> = [first]
    for _ in volumes {
      members = volumes.filter(volume => members.any(member => are_linked(site, member, volume)))
    }

    services =
      site.pause_order.filter(service => members.any(volume => needs(site, volume, service.name)))
    groups.push(Group { volumes: members, services })
  }

  groups
}

test "the groups match the model's" (sketch: Sketch) {
  site = sketch.plan()
  expect form(site.pause_order, site.volumes) == model_groups(site, site.volumes)
}

test "the volumes that need some services match the model's" (sketch: Sketch, numbers: Writers) {
  site = sketch.plan()
  kept = numbers.map(at => site.pause_order[at].name)
  volumes = site.volumes.filter(volume => kept.any(name => needs(site, volume, name)))
  expect volumes_needing(site, Set.of(kept)).keys() == volumes.map(volume => volume.name)
}

test "without some services, just the volumes that need none of them are left" (
  sketch: Sketch,
  numbers: Writers,
) {
  site = sketch.plan()
  lost = numbers.map(at => site.pause_order[at].name)
  volumes = site.volumes.filter(volume => not lost.any(name => needs(site, volume, name)))
  services = site.pause_order.map(service => service.name)

  left = Group { volumes: site.volumes, services: site.pause_order }.without(Set.of(lost))

  expect form(left.services, left.volumes) == model_groups(site, volumes)
  expect left.needed()
    == Set.of(services.filter(name => volumes.any(volume => needs(site, volume, name))))
}
