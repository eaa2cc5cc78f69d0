import ./record { Stage }

fn on(host: Text, stage: Stage) -> Snapshot { Snapshot { volume: "v", host, id: "1", stage } }

fn stages_after_fill(take snapshots: List<Snapshot>) -> List<Stage> {
  fill(edit snapshots, Map.of_pairs([("east", 2), ("west", 1)]))
  snapshots.map(snapshot => snapshot.stage)
}

test "the earliest snapshots start, and a full host doesn't hold up another" {
  east = on("east", :waiting)
  expect stages_after_fill([east, east, east, on("west", :waiting)])
    == [:copying, :copying, :waiting, :copying]
}

test "a copy that may be running takes a slot, wherever it is in the list" {
  stage = each(Stage.copying, Stage.stopping)
  expect stages_after_fill([on("west", :waiting), on("west", stage)]) == [:waiting, stage]
  expect stages_after_fill([on("west", :waiting), on("west", :unwanted)]) == [:copying, :unwanted]
}
