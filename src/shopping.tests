import ./planner
import ./samples { room_with }

test "cables and cords are counted by connector and length" {
  room = room_with("""
    rack R height=4U rise=0m
    strip PA rack=R feed=A capacity=900W outlets=4xC13
    strip PB rack=R feed=B capacity=900W outlets=4xC13
    device x height=1U weight=9kg power=99W supplies=2 ports=2xsfp,1xrj45
    device y height=1U weight=9kg power=99W supplies=1 ports=2xsfp,1xrj45
    link x y type=sfp count=2
    link x y type=rj45
    stock C13 1m
    stock sfp 1m 2m
    stock rj45 2m
    """)
  expect source_parts(room, planner.plan_room(room), []).to_buy == Map.of_pairs([
    (Product { purpose: :network, connector: "sfp", length: 2000 }, 2),
    (Product { purpose: :network, connector: "rj45", length: 2000 }, 1),
    (Product { purpose: :power, connector: "C13", length: 1000 }, 3),
  ])
}
