import ./samples { room_with }

const devices = """
  device light height=1U weight=5kg power=100W supplies=1
  device heavy height=3U weight=40kg power=600W supplies=1
  device panel height=1U weight=1kg power=0W rack=R at=4
  stock C13 1m 2m
  """

fn fit(room: Room, ranks: [Int]) -> Fitting {
  choices = List.filled_by(3, id => {
    Choice { rack: 0, hookup: if id < 2 { Hookup { a: 0 } } else { Hookup {} }, rank: ranks[id] }
  })

  Fitter(room, 0).fit(room, choices, [0, 1, 2])
}

test "devices are stacked by rank and plugged in, and a heavy one on top is disorder" {
  room = room_with("""
    rack R height=40U rise=0m
    strip P rack=R feed=A capacity=700W outlets=2xC13
    {devices}
    """)
  fitting = fit(room, [1, 0, 2])
  expect fitting.mounted.map(each => (each.id, each.placement.spot.bottom))
    == [(1, 1), (2, 4), (0, 5)]
  expect fitting.mounted[2].placement.cord_a == Cord { strip: 0, outlet: 1, length: 2000 }
  expect fitting.faults.is_empty() and fitting.score.disorder == 0
  expect fit(room, [0, 1, 2]).score.disorder == 35_000
}

test "each limit that's exceeded is a fault" {
  room = room_with("""
    rack R height=4U rise=0m max-weight=45.5kg
    strip P rack=R feed=A capacity=699W outlets=1xC13
    {devices}
    """)
  expect fit(room, [1, 0, 2]).faults.map(fault => fault.describe(room)) == [
    "rack R is 1U too short",
    "rack R carries 0.5 kg too much",
    "light has no free C13 outlet in reach on strip P",
    "strip P is 1 W over capacity",
  ]
}
