// Of all the safe plans, NOTES.md and README.md say which one is chosen. These tests check that on
// random rooms, with a tape measure and a map of their own.
import ./planner
import ./plans { Plan }
import ./printouts
import ./random_rooms { random_room, room_with_high_switches }
import ./report
import ./rooms { DeviceId, Point, Room, Spot }
import ./safety

// In micrometers above the bottom of the rack.
fn edges(spot: Spot) -> [Int; 2] { [(spot.bottom - 1) * 44_450, spot.top * 44_450] }

fn widest_gap(one: Spot, other: Spot) -> Int {
  max(edges(one)[1] - edges(other)[0], edges(other)[1] - edges(one)[0])
}

fn climb(room: Room, spot: Spot) -> Int {
  room.racks[spot.rack].height * 44_450 + room.racks[spot.rack].rise * 1000 - edges(spot)[0]
}

fn millimeters_with_slack(room: Room, micrometers: Int) -> Int {
  (micrometers * (100 + room.cabling.slack_percent)).ceil_div(100_000)
}

fn cable_minimum(room: Room, plan: Plan, id: Int) -> Int {
  (from, to) = (plan.placements[room.links[id].from].spot, plan.placements[room.links[id].to].spot)
  level = 2 * room.cabling.lead + plan.cables[id].route.sum(tray => room.trays[tray].length)
  upright = if from.rack == to.rack {
    widest_gap(from, to)
  } else {
    climb(room, from) + climb(room, to)
  }

  millimeters_with_slack(room, level * 1000 + upright)
}

fn cord_minimum(room: Room, spot: Spot, cord: plans.Cord) -> Int {
  unit = room.strips[cord.strip].unit_of(cord.outlet)
  gap = widest_gap(spot, Spot { ..spot, bottom: unit, top: unit })
  millimeters_with_slack(room, room.cabling.lead * 1000 + gap)
}

fn shortest_from(room: Room, connector: Str, minimum: Int) -> Int? {
  room.stock[connector].filter(length => length >= minimum).map(length => Int(length)).min()
}

test "no shorter cable or cord in stock would have reached" (seed: Int) {
  room = random_room(seed)
  plan = planner.plan_room(room) catch _ { return }
  for id, link in room.links {
    expect plan.cables[id].length
      == shortest_from(room, link.connector, cable_minimum(room, plan, id))
  }

  for id, placement in plan.placements {
    for cord in [placement.cord_a, placement.cord_b].filter_map(each => each) {
      minimum = cord_minimum(room, placement.spot, cord)
      expect cord.length == shortest_from(room, room.devices[id].plug, minimum)
    }
  }
}

// Tries every way that passes no point twice.
fn shortest_way(room: Room, from: Point, to: Point, passed: [Point]) -> Int? {
  if from == to { return 0 }
  if passed.has(from) { return none }
  ways = room.trays.filter(tray => tray.from == from or tray.to == from).filter_map(tray => {
    next = if tray.from == from { tray.to } else { tray.from }
    shortest_way(room, next, to, passed + [from]).map(rest => tray.length + rest)
  })

  ways.min()
}

test "each cable takes the shortest route, and the lowest free ports" (seed: Int) {
  room = random_room(seed)
  plan = planner.plan_room(room) catch _ { return }
  var free = room.devices.map(device => device.ports)
  for id, link in room.links {
    cable = plan.cables[id]
    (from, to) = (plan.placements[link.from].spot.rack, plan.placements[link.to].spot.rack)
    expect shortest_way(room, :rack(from), :rack(to), [])
      == cable.route.sum(tray => room.trays[tray].length)
    for (device, port) in [(link.from, cable.from_port), (link.to, cable.to_port)] {
      expect free[device].find(link.connector) == port
      free[device][port] = "taken"
    }
  }
}

// Whether some device that's free to move could slide down, or stands above a lighter one.
fn is_top_heavy(room: Room, plan: Plan, rack: Int) -> Bool {
  ids = room.device_ids().filter(id => plan.placements[id].spot.rack == rack)
  pinned = ids.filter(id => room.devices[id].pin?.bottom is not none)
  obstacles = pinned.map(id => plan.placements[id].spot)
  var floor = 1, weight_below = Int.max_value()
  for id in ids.sorted_by(each => plan.placements[each].spot.bottom) {
    if pinned.has(id) { continue }
    (spot, height) = (plan.placements[id].spot, room.devices[id].height)
    if room.devices[id].weight > weight_below { return true }
    for lower in floor..spot.bottom {
      if obstacles.all(other => other.top < lower or lower + height <= other.bottom) { return true }
    }

    floor = spot.top + 1
    weight_below = room.devices[id].weight
  }

  false
}

test "a rack has a note exactly if it isn't filled from the bottom, heaviest first" {
  set_time_limit(120s)
  var noted = 0, total = 0
  for seed in 0..100 {
    room = random_room(seed)
    plan = planner.plan_room(room) catch _ { continue }
    names = room.rack_ids()
      .filter(rack => is_top_heavy(room, plan, rack))
      .map(rack => room.racks[rack].name)
    expect printouts.read_printout(report.render(room, plan)).noted_racks == names
    noted += names.size
    total += room.racks.size
  }

  // It happens, but it's the exception.
  expect 0 < noted <= total / 10
}

// The same ports and outlets, with the longest cables and cords that are sold.
fn with_longest_stock(room: Room, take plan: Plan) -> Plan {
  for id, link in room.links {
    plan.cables[id].length = room.longest_in_stock(link.connector)
  }

  for id, device in room.devices {
    edit placement = plan.placements[id]
    if edit placement.cord_a is some(cord) { cord.length = room.longest_in_stock(device.plug) }
    if edit placement.cord_b is some(cord) { cord.length = room.longest_in_stock(device.plug) }
  }

  plan
}

fn is_safe_at(room: Room, take plan: Plan, bottoms: [(DeviceId, Int)]) -> Bool {
  for (id, bottom) in bottoms {
    plan.placements[id].spot = room.devices[id].spot_at(plan.placements[id].spot.rack, bottom)
  }

  safety.is_safe(room, with_longest_stock(room, plan))
}

// Tries every unit down to the first device that's as heavy, and trading places with a lighter one
// that it stands on. Pinned devices are only obstacles.
fn could_be_lower(room: Room, plan: Plan, id: DeviceId) -> Bool {
  (device, spot) = (room.devices[id], plan.placements[id].spot)
  var floor = 1
  for other in plan.devices_in(room, spot.rack) {
    below = plan.placements[other].spot
    if below.top >= spot.bottom or room.devices[other].pin?.bottom is not none { continue }
    if room.devices[other].weight >= device.weight {
      floor = max(floor, below.top + 1)
    } else if below.top + 1 == spot.bottom
        and is_safe_at(room, plan, [(id, below.bottom), (other, below.bottom + device.height)]) {
      return true
    }
  }

  any bottom in floor..spot.bottom { is_safe_at(room, plan, [(id, bottom)]) }
}

test "no device is left high if it could simply be mounted lower" (seed: Int) {
  for room in [random_room(seed), room_with_high_switches(seed)] {
    plan = planner.plan_room(room) catch _ { continue }
    expect room.device_ids().filter(id => could_be_lower(room, plan, id)) == []
  }
}

test "most rooms with high switches have a plan, with a device that had to be lifted" {
  lifted = List.filled_by(20, seed => room_with_high_switches(seed)).count(room => {
    plan = planner.plan_room(room) catch _ { return false }
    room.rack_ids().any(rack => is_top_heavy(room, plan, rack))
  })

  expect lifted > 10
}
