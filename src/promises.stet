// What passing the safety check means for the people who use the room. Each promise is worded as a
// harm that can't happen, and not as the check words it, so that a slip in the check breaks a
// proof.
import ./lengths
import ./measures { Millimeters, Watts }
import ./plans { Placement, Plan }
import ./rooms { DeviceId, Feed, RackId, Point, Room, Spot, StripId, TrayId }
import ./safety { is_on_port, is_safe, joins }

spec fn fills(room: Room, plan: Plan, id: Int, rack: Int, unit: Int) -> Bool {
  spot = plan.placements[id].spot
  spot.rack == rack and spot.bottom <= unit < spot.bottom + room.devices[id].height
}

pub proof fn a_unit_holds_one_device(
  room: Room,
  plan: Plan,
  one: DeviceId,
  other: DeviceId,
  rack: RackId,
  unit: Int,
) {
  require is_safe(room, plan), one < room.devices.size, other < room.devices.size
  require fills(room, plan, one, rack, unit), fills(room, plan, other, rack, unit)
  claim one == other
  claim rack < room.racks.size and 1 <= unit <= room.racks[rack].height
}

pub proof fn a_pinned_device_stays_put(room: Room, plan: Plan, id: DeviceId) {
  require is_safe(room, plan), id < room.devices.size
  claim if room.devices[id].pin is some(pin) { plan.placements[id].spot.rack == pin.rack }
  claim if room.devices[id].pin is some(pin) and pin.bottom is some(bottom) {
    plan.placements[id].spot.bottom == bottom
  }
}

pub proof fn no_kept_device_is_moved_or_unplugged(room: Room, plan: Plan, id: DeviceId) {
  require is_safe(room, plan), id < room.devices.size
  claim if room.devices[id].kept_spot is some(spot) { plan.placements[id].spot == spot }
  claim every cord in room.devices[id].kept_cords {
    room.strips.get(cord.strip) is some(strip) and plan.placements[id].cord(strip.feed) == cord
  }
}

pub proof fn no_kept_cable_is_changed(room: Room, plan: Plan, id: Size) {
  require is_safe(room, plan), id < room.links.size
  claim if room.kept_cables.get(id) is some(kept) { plan.cables[id] == kept.cable }
}

pub proof fn no_rack_is_overweight(room: Room, plan: Plan, rack: RackId) {
  require is_safe(room, plan), rack < room.racks.size
  claim if room.racks[rack].max_weight is some(limit) {
    room.device_ids()
        .sum(id => if plan.placements[id].spot.rack == rack { room.devices[id].weight } else { 0 })
      <= limit
  }
}

pub proof fn every_supply_has_a_cord(room: Room, plan: Plan, id: DeviceId) {
  require is_safe(room, plan), id < room.devices.size

  spec placement = plan.placements[id]

  claim Int(placement.cord_a is not none) + Int(placement.cord_b is not none)
    == room.devices[id].supplies
}

pub proof fn a_cord_can_be_bought_and_plugged_in(room: Room, plan: Plan, id: DeviceId, feed: Feed) {
  require is_safe(room, plan), id < room.devices.size

  spec placement = plan.placements[id]
  spec plug = room.devices[id].plug

  claim if placement.cord(feed) is some(cord) {
    is_on_sale(room, plug, cord.length) or room.devices[id].kept_cords.has(cord)
  }

  claim if placement.cord(feed) is some(cord) {
    room.strips.get(cord.strip) is some(strip)
      and strip.rack == placement.spot.rack
      and strip.feed == feed
      and has_socket(strip.outlets, cord.outlet, plug)
  }
}

pub proof fn a_cable_can_be_bought_and_plugged_in(room: Room, plan: Plan, id: Size) {
  require is_safe(room, plan), id < room.links.size

  spec link = room.links[id]
  spec cable = plan.cables[id]

  claim is_on_sale(room, link.connector, cable.length) or room.kept_cables.has(id)
  claim has_socket(room.devices[link.from].ports, cable.from_port, link.connector)
  claim has_socket(room.devices[link.to].ports, cable.to_port, link.connector)
}

spec fn is_on_sale(room: Room, connector: Text, length: Millimeters) -> Bool {
  room.stock.get(connector) is some(stock) and stock.has(length)
}

spec fn has_socket(sockets: [Text], at: Int, connector: Text) -> Bool {
  0 <= at < sockets.size and sockets[at] == connector
}

pub proof fn an_outlet_holds_one_cord(
  room: Room,
  plan: Plan,
  one: (DeviceId, Feed),
  other: (DeviceId, Feed),
) {
  require is_safe(room, plan), one.0 < room.devices.size, other.0 < room.devices.size, one != other
  claim if plan.placements[one.0].cord(one.1) is some(first)
      and plan.placements[other.0].cord(other.1) is some(second) {
    (first.strip, first.outlet) != (second.strip, second.outlet)
  }
}

pub proof fn a_port_holds_one_cable(
  room: Room,
  plan: Plan,
  one: Size,
  other: Size,
  device: DeviceId,
  port: Size,
) {
  require is_safe(room, plan), one < room.links.size, other < room.links.size
  require is_on_port(room, plan, one, device, port), is_on_port(room, plan, other, device, port)
  claim one == other
}

// Whether one of the device's cords goes to a strip that's really wired to this feed.
spec fn is_wired_to(room: Room, placement: Placement, feed: Feed) -> Bool {
  (placement.cord_a is some(a) and room.strips.get(a.strip)?.feed == feed)
    or (placement.cord_b is some(b) and room.strips.get(b.strip)?.feed == feed)
}

pub proof fn two_supplies_outlive_either_feed(room: Room, plan: Plan, id: DeviceId, live: Feed) {
  require is_safe(room, plan), id < room.devices.size, room.devices[id].supplies == 2
  claim is_wired_to(room, plan.placements[id], live)
}

// `draws` says what each device really takes from the feed. That's anything up to its whole
// rating, so it covers the other feed's failure, and any way of sharing the load with it.
spec fn could_be_drawn(room: Room, draws: [Watts]) -> Bool {
  draws.size == room.devices.size and every id, draw in draws { draw <= room.devices[id].power }
}

pub proof fn no_feed_trips(room: Room, plan: Plan, live: Feed, draws: [Watts]) {
  require is_safe(room, plan), could_be_drawn(room, draws)
  claim room.device_ids()
      .sum(id => if is_wired_to(room, plan.placements[id], live) { draws[id] } else { 0 })
    <= if live == :a { room.capacity_a } else { room.capacity_b }
}

pub proof fn no_strip_trips(room: Room, plan: Plan, strip: StripId, draws: [Watts]) {
  require is_safe(room, plan), could_be_drawn(room, draws), strip < room.strips.size
  claim room.device_ids()
      .sum(id => if is_on_strip(plan.placements[id], strip) { draws[id] } else { 0 })
    <= room.strips[strip].capacity
}

spec fn is_on_strip(placement: Placement, strip: Int) -> Bool {
  (placement.cord_a is some(a) and a.strip == strip)
    or (placement.cord_b is some(b) and b.strip == strip)
}

pub proof fn half_of_a_pair_survives(room: Room, plan: Plan, at: Size, lost: RackId, live: Feed) {
  require is_safe(room, plan), at < room.pairs.size

  spec pair = room.pairs[at]

  require pair.first < room.devices.size, pair.second < room.devices.size

  claim plan.placements[pair.first].spot.rack != lost
    or plan.placements[pair.second].spot.rack != lost
  claim if room.devices[pair.first].supplies > 0 and room.devices[pair.second].supplies > 0 {
    is_wired_to(room, plan.placements[pair.first], live)
      or is_wired_to(room, plan.placements[pair.second], live)
  }
}

// Heights are in micrometers above the bottom of the rack.
spec fn is_within(spot: Spot, height: Int) -> Bool {
  (spot.bottom - 1) * 44_450 <= height <= spot.top * 44_450
}

spec fn is_long_enough(room: Room, millimeters: Int, path: Int) -> Bool {
  (millimeters * 1000 - path) * 100 >= path * room.cabling.slack_percent
}

spec fn tray_height(room: Room, rack: Int) -> Int {
  room.racks[rack].height * 44_450 + room.racks[rack].rise * 1000
}

// Without this, a cable could be long enough for a route that stops short of its rack.
pub proof fn a_route_joins_its_racks(room: Room, plan: Plan, id: Size) {
  require is_safe(room, plan), id < room.links.size

  spec from = plan.placements[room.links[id].from].spot.rack
  spec to = plan.placements[room.links[id].to].spot.rack
  spec route = plan.cables[id].route

  claim joins(room, route, :rack(from), :rack(to))
  claim route.is_empty() == (from == to)
}

// Whether these trays of the room lead from each of the stops to the next.
spec fn passes(room: Room, route: [TrayId], stops: [Point]) -> Bool {
  stops.size == route.size + 1 and every at, id in route {
    id < room.trays.size and rooms.is_between(room.trays[id], stops[at], stops[at + 1])
  }
}

// A route is printed as its stops, so they mustn't also fit trays that it wasn't measured for. The
// reader claims what this requires of the room.
pub proof fn stops_mean_one_route(room: Room, stops: [Point], one: [TrayId], other: [TrayId]) {
  require rooms.has_one_tray_per_hop(room), passes(room, one, stops), passes(room, other, stops)
  claim one == other
}

// The ports may be at any heights, `start` and `end`, on their devices.
pub proof fn no_cable_falls_short(room: Room, plan: Plan, id: Size, start: Int, end: Int) {
  require is_safe(room, plan), id < room.links.size
  require room.links[id].from < room.devices.size, room.links[id].to < room.devices.size

  spec from = plan.placements[room.links[id].from].spot
  spec to = plan.placements[room.links[id].to].spot
  spec cable = plan.cables[id]
  spec leads = 2 * room.cabling.lead * 1000

  require is_within(from, start), is_within(to, end)

  claim if from.rack == to.rack {
    is_long_enough(room, cable.length, leads + (start - end).abs())
  }

  claim if from.rack != to.rack {
    climbs = tray_height(room, from.rack) - start + tray_height(room, to.rack) - end
    trays = cable.route.sum(tray => room.trays[tray].length) * 1000
    is_long_enough(room, cable.length, leads + climbs + trays)
  }
}

pub proof fn no_cord_falls_short(
  room: Room,
  plan: Plan,
  id: DeviceId,
  feed: Feed,
  inlet: Int,
  outlet: Int,
) {
  require is_safe(room, plan), id < room.devices.size, is_within(plan.placements[id].spot, inlet)
  claim if plan.placements[id].cord(feed) is some(cord) {
    unit = room.strips[cord.strip].unit_of(cord.outlet)
    if (unit - 1) * 44_450 <= outlet <= unit * 44_450 {
      is_long_enough(room, cord.length, room.cabling.lead * 1000 + (inlet - outlet).abs())
    }
  }
}

// The planner measures for itself. If it asked for more than the check does, it would buy longer
// cables than it had to, and give up on rooms that have a layout.
pub proof fn no_cable_is_overmeasured(room: Room, plan: Plan, id: Size, along_trays: Int) {
  require is_safe(room, plan), id < room.links.size
  require along_trays == plan.cables[id].route.sum(tray => room.trays[tray].length)

  spec from = plan.placements[room.links[id].from].spot
  spec to = plan.placements[room.links[id].to].spot

  claim lengths.cable_needs(room, from, to, along_trays) <= plan.cables[id].length
}

pub proof fn no_cord_is_overmeasured(room: Room, plan: Plan, id: DeviceId, feed: Feed) {
  require is_safe(room, plan), id < room.devices.size
  claim if plan.placements[id].cord(feed) is some(cord) {
    unit = room.strips[cord.strip].unit_of(cord.outlet)
    lengths.cord_needs(room, plan.placements[id].spot, unit) <= cord.length
  }
}
