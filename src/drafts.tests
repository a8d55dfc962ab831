import ./hookups { hookups_for }
import ./samples { room_with }

const room = Room {
  ..room_with("""
    rack R1 height=6U rise=0m
    rack R2 height=6U rise=0m
    rack R3 height=3U rise=0m
    tray R1 R2 length=2m
    strip A1 rack=R1 feed=A capacity=900W outlets=3xC13
    strip A2 rack=R2 feed=A capacity=900W outlets=3xC13
    strip B3 rack=R3 feed=B capacity=500W outlets=2xC13
    device x height=1U weight=9kg power=300W supplies=1 ports=2xsfp
    device y height=2U weight=8kg power=300W supplies=1 ports=2xsfp
    device z height=1U weight=7kg power=300W supplies=1
    link x y type=sfp count=2
    pair x z
    stock C13 2m
    stock sfp 3m
    """),
  capacity_a: 800,
}

type OneOfThree = Int where 0 <= it < 3

fn choice(rack: OneOfThree, rank: Int = 0, floor: Int = 1) -> Choice {
  Choice { rack, hookup: hookups_for(room, room.devices[0], rack)[0], rank, floor }
}

fn faults_in(racks: [OneOfThree]) -> List<Text> {
  Draft(room, racks.map(rack => choice(rack))).faults().map(fault => fault.describe(room))
}

test "faults between racks are found" {
  expect faults_in([0, 0, 2]) == []
  expect faults_in([0, 2, 0])
    == ["the sfp cable from x to y has no trays from R1 to R3", "the pair x and z share a rack"]
  expect faults_in([0, 1, 1]) == [
    "feed A is 100 W over capacity",
    "the sfp cable from x to y needs 0.887 m more than the longest in stock",
    "the pair x and z depend on the same feed",
  ]
}

data Step { id: OneOfThree, rack: OneOfThree, rank: OneOfThree, lift: OneOfThree }

test "changing a draft is the same as starting afresh, and can be undone" (
  batches: List<List<Step>>,
) {
  var draft = Draft(room, List.filled(3, choice(0)))
  for batch in batches {
    changes =
      batch.map(step => Change { id: step.id, choice: choice(step.rack, step.rank, 1 + step.lift) })
    before = (draft.score, copy draft.placements)
    undo = draft.apply(changes)
    _ = draft.apply(undo)
    expect (draft.score, draft.placements) == before

    _ = draft.apply(changes)
    fresh = Draft(room, draft.choices)
    expect draft.score == fresh.score and draft.placements == fresh.placements
    expect draft.faults() == fresh.faults()
    expect (draft.score.faults == 0) == draft.faults().is_empty()
  }
}
