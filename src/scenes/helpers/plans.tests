// Writes a scene's plan.json. The format is written out here, apart from plan.stet's reader.
import json { Json }
import server/scenarios { Peers, write_file }
import /src/fakes { Site }

with scenarios, Peers = Site {}

pub const example_plan: [u8] = embed "../../../example/plan.json"

data PlanFile is Json {
  hosts: List<HostEntry>,
  services: List<ServiceEntry>,
  volumes: List<VolumeEntry>,
  max_pause_seconds: Int,
}

data HostEntry is Json { name: Text, copy_limit: Int }
data ServiceEntry is Json { name: Text, relies_on: List<Text> = [] }
data VolumeEntry is Json { name: Text, host: Text, writers: List<Text> }

// ## The example plan, with a change
// Each of these starts from the example, and leaves the fake site as it is.

fn write_example_with(change: fn(edit PlanFile)) {
  var plan = json.decode<PlanFile>(example_plan) catch e { panic("the example is wrong: {e}") }
  change(edit plan)
  write_file("plan.json", json.encode(plan))
}

pub fn set_max_pause(seconds: Int) { write_example_with(plan => plan.max_pause_seconds = seconds) }

// Has these services write to inboxes, as well as mail. Any that the plan lacks are added.
pub fn share_inboxes_with(services: [Text]) {
  write_example_with(plan => {
    for name in services {
      if not plan.services.any(known => known.name == name) {
        plan.services.push(ServiceEntry { name })
      }
    }

    for edit volume in plan.volumes {
      if volume.name == "inboxes" { volume.writers.extend(services) }
    }
  })
}

// Makes one group of all the example's services, and of some more that are named like hung-0.
pub fn join_mail_to_stack(hung: Size = 0) { share_inboxes_with(["web"] + hung_services(hung)) }

pub fn hung_services(count: Size) -> List<Text> { List.filled_by(count, at => "hung-{at}") }

// ## Lists of volumes

// Volumes such as east-0, which db writes.
pub fn volumes_on(host: Str, count: Size) -> List<fakes.Volume> {
  List.filled_by(count, at => fakes.Volume { name: "{host}-{at}", host, writers: "db" })
}

// The same on each of several hosts, which are named like east0 and east1.
pub fn volumes_on_hosts(prefix: Str, hosts: Size, count: Size) -> List<fakes.Volume> {
  List.filled_by(hosts, n => volumes_on("{prefix}{n}", count)).join([])
}

// Service s0 writes the first count of volumes, which are on host h0, and so on.
pub fn volumes_of_services(counts: [Size]) -> List<fakes.Volume> {
  volumes = List.filled_by(counts.size, n => {
    volumes_on("h{n}", counts[n]).map(volume => fakes.Volume { ..volume, writers: "s{n}" })
  })

  volumes.join([])
}

// ## Other sites
// These replace both the plan and the fake site, whose copies then take no time.

fn use_site(
  services: [Text],
  reliances: [(Text, Text)],
  volumes: [fakes.Volume],
  copy_limits: [(Text, Int)],
  max_pause_seconds: Int,
) {
  Peers.services = services
  Peers.reliances = reliances
  Peers.volumes = volumes
  Peers.copy_limits = Map.of_pairs(copy copy_limits)
  Peers.copy_time = 0s

  plan = PlanFile {
    hosts: Set.of(volumes.map(volume => volume.host))
      .keys()
      .map(name => HostEntry { name, copy_limit: Peers.copy_limit(name) }),
    services: services.map(name => ServiceEntry {
      name,
      relies_on: reliances.filter_map(((user, needed)) => if user == name {
        copy needed
      } else {
        none
      }),
    }),
    volumes: volumes.map(volume => VolumeEntry {
      name: volume.name,
      host: volume.host,
      writers: volume.writers.words().map(name => Text(name)),
    }),
    max_pause_seconds,
  }

  write_file("plan.json", json.encode(plan))
}

// The only services are these volumes' writers, one for each at most.
pub fn use_volumes(
  volumes: [fakes.Volume],
  max_pause_seconds: Int = 300,
  copy_limits: [(Text, Int)] = [],
) {
  services = Set.of(volumes.map(volume => volume.writers)).filter(name => name != "").keys()
  use_site(services, [], volumes, copy_limits, max_pause_seconds)
}

// The same, where each host has room to copy all its volumes at once.
pub fn use_volumes_with_room(volumes: [fakes.Volume], max_pause_seconds: Int = 300) {
  var counts = Map<Text, Int>()
  for volume in volumes { counts.increment(volume.host) }
  use_volumes(volumes, max_pause_seconds, counts.map((host, count) => (copy host, count)))
}

// In stack 3, web3 relies on api3, api3 on db3 and db3 on dns, and db3 writes tables3 and journal3.
// Any other volumes come first in the plan.
pub fn use_stacks(count: Size, max_pause_seconds: Int = 120, other_volumes: [fakes.Volume] = []) {
  var services: List<Text> = ["dns"], reliances = List<(Text, Text)>(), volumes = copy other_volumes
  for n in 0..count {
    services.extend(["web{n}", "api{n}", "db{n}"])
    reliances.extend([("web{n}", "api{n}"), ("api{n}", "db{n}"), ("db{n}", "dns")])
    for name in ["tables{n}", "journal{n}"] {
      volumes.push(fakes.Volume { name, host: "east", writers: "db{n}" })
    }
  }

  use_site(services, reliances, volumes, [("east", 2)], max_pause_seconds)
}
