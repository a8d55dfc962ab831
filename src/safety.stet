// The check that every plan passes before it's printed. It works everything out again from the room
// and the finished plan, and deliberately calls none of the code that makes plans.
import ./measures { Millimeters }
import ./plans { Cable, Cord, Placement, Plan }
import ./rooms { Device, DeviceId, Feed, Link, LinkId, Point, RackId, Room, Spot, TrayId }

pub fn is_safe(room: Room, plan: Plan) -> Bool {
  plan.placements.size == room.devices.size
    and plan.cables.size == room.links.size
    and devices_fit(room, plan)
    and outlets_are_sound(room, plan)
    and power_suffices(room, plan)
    and pairs_are_apart(room, plan)
    and ports_are_sound(room, plan)
    and everything_reaches(room, plan)
    and kept_things_stay(room, plan)
}

fn devices_fit(room: Room, plan: Plan) -> Bool {
  every id, device in room.devices { is_mounted(room, device, plan.placements[id].spot) }
    and every id, one in plan.placements {
      every other in 0..id { not overlap(one.spot, plan.placements[other].spot) }
    }
    and every id, rack in room.racks {
      not (rack.max_weight is some(limit) and plan.weight_in(room, id) > limit)
    }
}

fn is_mounted(room: Room, device: Device, spot: Spot) -> Bool {
  rack = room.racks.get(spot.rack) else return false
  if device.pin is some(pin) {
    if spot.rack != pin.rack or (pin.bottom is some(bottom) and spot.bottom != bottom) {
      return false
    }
  }

  1 <= spot.bottom <= spot.top <= rack.height and spot.top - spot.bottom + 1 == device.height
}

fn overlap(one: Spot, other: Spot) -> Bool {
  one.rack == other.rack and one.bottom <= other.top and other.bottom <= one.top
}

fn outlets_are_sound(room: Room, plan: Plan) -> Bool {
  every id, device in room.devices { is_plugged_in(room, device, plan.placements[id]) }
    and every id, one in plan.placements {
      every other in 0..id {
        not share_outlet(one.cord_a, plan.placements[other].cord_a)
          and not share_outlet(one.cord_b, plan.placements[other].cord_b)
      }
    }
}

fn is_plugged_in(room: Room, device: Device, placement: Placement) -> Bool {
  spot = placement.spot
  match (placement.cord_a, placement.cord_b) {
    (none, none) => device.supplies == 0
    (some(a), none) => device.supplies == 1 and plug_fits(room, device, spot, a, :a)
    (none, some(b)) => device.supplies == 1 and plug_fits(room, device, spot, b, :b)
    (some(a), some(b)) => device.supplies == 2
      and plug_fits(room, device, spot, a, :a)
      and plug_fits(room, device, spot, b, :b)
  }
}

fn plug_fits(room: Room, device: Device, spot: Spot, cord: Cord, feed: Feed) -> Bool {
  strip = room.strips.get(cord.strip) else return false
  connector = strip.outlets.get(cord.outlet) else return false
  strip.rack == spot.rack and strip.feed == feed and connector == device.plug
}

fn share_outlet(one: Cord?, other: Cord?) -> Bool {
  one is some(a) and other is some(b) and a.strip == b.strip and a.outlet == b.outlet
}

fn power_suffices(room: Room, plan: Plan) -> Bool {
  plan.peak_on_feed(room, :a) <= room.capacity_a
    and plan.peak_on_feed(room, :b) <= room.capacity_b
    and every id, strip in room.strips { plan.peak_on_strip(room, id) <= strip.capacity }
}

fn pairs_are_apart(room: Room, plan: Plan) -> Bool {
  room.pairs.all(pair => are_apart(plan.placements[pair.first], plan.placements[pair.second]))
}

fn are_apart(one: Placement, other: Placement) -> Bool {
  one.spot.rack != other.spot.rack
    and (one.only_feed() is none or one.only_feed() != other.only_feed())
}

fn ports_are_sound(room: Room, plan: Plan) -> Bool {
  require plan.cables.size == room.links.size
  claim if result {
    every id, link in room.links { ends_fit(room, link, plan.cables[id]) }
  }

  claim if result {
    every id in 0..room.links.size {
      every other in 0..id { not share_port(room, plan, id, other) }
    }
  }

  var taken = Set<(DeviceId, Size)>()
  for id, link in room.links {
    invariant every done in 0..id {
      taken.has((room.links[done].from, plan.cables[done].from_port))
        and taken.has((room.links[done].to, plan.cables[done].to_port))
    }

    from = (link.from, plan.cables[id].from_port)
    to = (link.to, plan.cables[id].to_port)
    if not has_port(room, from, link.connector) or not has_port(room, to, link.connector) {
      return false
    }

    if from == to or taken.has(from) or taken.has(to) { return false }
    taken.add(from)
    taken.add(to)
  }

  true
}

fn has_port(room: Room, end: (DeviceId, Size), connector: Str) -> Bool {
  room.devices[end.0].ports.get(end.1) is some(found) and found == connector
}

spec fn ends_fit(room: Room, link: Link, cable: Cable) -> Bool {
  is_port(room, link.from, cable.from_port, link.connector)
    and is_port(room, link.to, cable.to_port, link.connector)
    and (link.from != link.to or cable.from_port != cable.to_port)
}

spec fn is_port(room: Room, id: DeviceId, port: Size, connector: Text) -> Bool {
  id < room.devices.size
    and port < room.devices[id].ports.size
    and room.devices[id].ports[port] == connector
}

spec fn share_port(room: Room, plan: Plan, one: Int, other: Int) -> Bool {
  is_on_port(room, plan, other, room.links[one].from, plan.cables[one].from_port)
    or is_on_port(room, plan, other, room.links[one].to, plan.cables[one].to_port)
}

pub spec fn is_on_port(room: Room, plan: Plan, cable: Int, device: Int, port: Int) -> Bool {
  (room.links[cable].from == device and plan.cables[cable].from_port == port)
    or (room.links[cable].to == device and plan.cables[cable].to_port == port)
}

fn everything_reaches(room: Room, plan: Plan) -> Bool {
  every id in 0..room.links.size { cable_reaches(room, plan, id) }
    and every id, placement in plan.placements {
      cord_reaches(room, room.devices[id], placement.spot, placement.cord_a)
        and cord_reaches(room, room.devices[id], placement.spot, placement.cord_b)
    }
}

// Paths are measured in micrometers here, so nothing is rounded.
const unit = 44_450
const millimeter = 1000

fn cord_reaches(room: Room, device: Device, spot: Spot, plugged: Cord?) -> Bool {
  cord = plugged else return true
  level = room.strips[cord.strip].unit_of(cord.outlet)
  path = room.cabling.lead * millimeter + farthest(spot, Spot { ..spot, bottom: level, top: level })
  (device.kept_cords.has(cord) or room.stock_of(device.plug).has(cord.length))
    and covers(room, cord.length, path)
}

fn cable_reaches(room: Room, plan: Plan, link_id: LinkId) -> Bool {
  link = room.links[link_id]
  cable = plan.cables[link_id]
  from = plan.placements[link.from].spot
  to = plan.placements[link.to].spot
  if not leads_between(room, cable.route, from.rack, to.rack) { return false }
  level = 2 * room.cabling.lead + cable.route.sum(id => room.trays[id].length)
  vertical = if from.rack == to.rack {
    farthest(from, to)
  } else {
    to_tray(room, from) + to_tray(room, to)
  }

  (room.kept_cables.has(link_id) or room.stock_of(link.connector).has(cable.length))
    and covers(room, cable.length, level * millimeter + vertical)
}

fn leads_between(room: Room, route: [TrayId], from: RackId, to: RackId) -> Bool {
  claim if result { joins(room, route, :rack(from), :rack(to)) }
  claim if result and from == to { route.is_empty() }

  if from == to { return route.is_empty() }
  var point = Point.rack(from)
  for at, id in route {
    invariant joins(room, route[..at], :rack(from), point)

    tray = room.trays.get(id) else return false
    point = tray.far_end(point) else return false
  }

  point == :rack(to)
}

// Whether someone could walk from `start` to `end` along these trays of the room, in this order.
pub spec fn joins(room: Room, route: [TrayId], start: Point, end: Point) -> Bool {
  last = route.last() else return start == end
  tray = room.trays.get(last) else return false
  earlier = route[..route.size - 1]
  (tray.to == end and joins(room, earlier, start, tray.from))
    or (tray.from == end and joins(room, earlier, start, tray.to))
}

// The greatest vertical distance between a point of one spot and a point of the other.
fn farthest(one: Spot, other: Spot) -> Int {
  (max(one.top - other.bottom, other.top - one.bottom) + 1) * unit
}

fn to_tray(room: Room, spot: Spot) -> Int {
  rack = room.racks[spot.rack]
  rack.height * unit + rack.rise * millimeter - (spot.bottom - 1) * unit
}

fn covers(room: Room, length: Millimeters, path: Int) -> Bool {
  i128(length) * millimeter * 100 >= i128(path) * (100 + room.cabling.slack_percent)
}

fn kept_things_stay(room: Room, plan: Plan) -> Bool {
  every id, device in room.devices { device_stays(device, plan.placements[id]) }
    and every id in 0..room.links.size { cable_stays(room, plan, id) }
}

fn device_stays(device: Device, placement: Placement) -> Bool {
  if device.kept_spot is some(spot) and placement.spot != spot { return false }

  // One cord of the plan can't stand for two that are recorded alike.
  every at, cord in device.kept_cords {
    (placement.cord_a == cord or placement.cord_b == cord)
      and every earlier in 0..at { device.kept_cords[earlier] != cord }
  }
}

fn cable_stays(room: Room, plan: Plan, id: LinkId) -> Bool {
  kept = room.kept_cables.get(id) else return true
  from = Point.rack(plan.placements[room.links[id].from].spot.rack)
  to = Point.rack(plan.placements[room.links[id].to].spot.rack)
  plan.cables[id] == kept.cable
    and if from == to { kept.ends is none } else { kept.ends == (from, to) }
}
