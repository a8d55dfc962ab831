// Of all the safe plans, NOTES.md and README.md say which one is chosen. These tests check that on
// random rooms, with a tape measure and a map of their own.
import ./planner
import ./plans { Plan }
import ./random_rooms { random_room }
import ./rooms { Point, Room, Spot }

// In micrometers above the bottom of the rack.
fn edges(spot: Spot) -> [Int; 2] { [(spot.bottom - 1) * 44_450, spot.top * 44_450] }

fn widest_gap(one: Spot, other: Spot) -> Int {
  max(edges(one)[1] - edges(other)[0], edges(other)[1] - edges(one)[0])
}

fn climb(room: Room, spot: Spot) -> Int {
  room.racks[spot.rack].height * 44_450 + room.racks[spot.rack].rise * 1000 - edges(spot)[0]
}

fn millimeters_with_slack(room: Room, micrometers: Int) -> Int {
  (micrometers * (100 + room.cabling.slack_percent)).ceil_div(100_000)
}

fn cable_minimum(room: Room, plan: Plan, id: Int) -> Int {
  (from, to) = (plan.placements[room.links[id].from].spot, plan.placements[room.links[id].to].spot)
  level = 2 * room.cabling.lead + plan.cables[id].route.sum(tray => room.trays[tray].length)
  upright = if from.rack == to.rack {
    widest_gap(from, to)
  } else {
    climb(room, from) + climb(room, to)
  }

  millimeters_with_slack(room, level * 1000 + upright)
}

fn cord_minimum(room: Room, spot: Spot, cord: plans.Cord) -> Int {
  unit = room.strips[cord.strip].unit_of(cord.outlet)
  gap = widest_gap(spot, Spot { ..spot, bottom: unit, top: unit })
  millimeters_with_slack(room, room.cabling.lead * 1000 + gap)
}

fn shortest_from(room: Room, connector: Str, minimum: Int) -> Int? {
  room.stock[connector].filter(length => length >= minimum).map(length => Int(length)).min()
}

test "no shorter cable or cord in stock would have reached" (seed: Int) {
  room = random_room(seed)
  plan = planner.plan_room(room) catch _ { return }
  for id, link in room.links {
    expect plan.cables[id].length
      == shortest_from(room, link.connector, cable_minimum(room, plan, id))
  }

  for id, placement in plan.placements {
    for cord in [placement.cord_a, placement.cord_b].filter_map(each => each) {
      minimum = cord_minimum(room, placement.spot, cord)
      expect cord.length == shortest_from(room, room.devices[id].plug, minimum)
    }
  }
}
