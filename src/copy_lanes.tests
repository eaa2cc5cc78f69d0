import sim

with CopyLanes = CallLines()

// Makes calls that take 10 s, all at once, and returns the second in which each one began.
fn seconds_begun(wanted: [(Purpose, Text)]) -> List<Int> {
  sim.set_max_delay(0ms)
  began = Clock.monotonic()
  tasks.map(wanted, ((purpose, host)) => {
    in_lane(purpose, host, () => {
      waited = Clock.monotonic() - began
      _ = tasks.sleep(10s)
      waited.seconds()
    }) else panic("nothing cancels it")
  })
}

test "one host gets 32 lanes, and leaves room for another host or purpose" {
  other = each((Purpose.poll, Text("west")), (Purpose.start, Text("east")))
  expect seconds_begun(List.filled(40, (Purpose.poll, Text("east"))) + [other])
    == List.filled(32, 0) + List.filled(8, 10) + [0]
}

test "many hosts fill a purpose's lanes, and then take turns" {
  (purpose, lanes) =
    each((Purpose.start, 64), (:late_start, 32), (:poll, 64), (:retry, 64), (:deletion, 32))
  expect seconds_begun(List.filled_by(200, at => (purpose, "h{at}")))
    == List.filled_by(200, at => at / lanes * 10)
}

test "a free lane goes to the host that holds the fewest" {
  east = List.filled(200, (Purpose.deletion, Text("east")))
  expect seconds_begun(east + [(Purpose.deletion, Text("west"))]).last() == 10
}

test "holding back one purpose leaves the others alone" {
  (begun, _) = tasks.all(
    () => seconds_begun([(Purpose.poll, "east"), (Purpose.start, "east")]),
    () => hold_back(:poll, 3s),
  )
  expect begun == [3, 0]
}

type HostNumber = Int where 0 <= it < 70

test "every call gets a lane, and no more are used than there are" (
  batches: List<(Purpose, HostNumber, HostNumber)>,
) {
  wanted = batches.first_items(8)
    .flat_map(((purpose, host, count)) => List.filled(Size(count), (purpose, "h{host}")))
  begun = seconds_begun(wanted)
  var together = Map<(Purpose, Int), Int>()
  for at, (purpose, _) in wanted { together.increment((purpose, begun[at])) }
  expect together.all((key, count) => count <= key.0.lanes)
}
