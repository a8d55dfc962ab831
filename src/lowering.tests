import ./hookups { Hookup }
import ./samples { room_with }

test "a heavy device drops past a lighter one that has to stay where it is" {
  room = room_with("""
    rack R height=9U rise=0m
    strip P rack=R feed=A capacity=50W outlets=1xC13 from=5 to=5
    device light height=1U weight=5kg power=50W supplies=1
    device heavy height=4U weight=60kg power=0W
    stock C13 0.6m
    """)
  var draft = Draft(room, [
    Choice { rack: 0, hookup: Hookup { a: 0 }, rank: 0, floor: 5 },
    Choice { rack: 0, hookup: Hookup {}, rank: 1 },
  ])
  lower_devices(edit draft)
  expect draft.placements.map(placement => placement.spot.bottom) == [5, 1]
}
