// What a room needs if it's to have any layout. room_screening claims to refuse only a room that
// lacks one of these, and they're proved here of every room that has a safe plan.
import ./packing
import ./plans { Plan }
import ./rooms { Device, DeviceId, Feed, Link, RackId, Room }
import ./safety { is_on_port, is_safe }

pub spec fn has_all(room: Room) -> Bool {
  has_homes(room)
    and has_separate_fixed_spots(room)
    and has_separable_pairs(room)
    and has_space(room)
    and has_power(room)
    and has_ports(room)
    and has_stock(room)
}

pub proof fn a_safe_plan_needs_all(room: Room, plan: Plan) {
  require is_safe(room, plan)
  claim has_all(room)

  homes_are_needed(room, plan)
  separate_fixed_spots_are_needed(room, plan)
  space_is_needed(room, plan)
  power_is_needed(room, plan)
  ports_are_needed(room, plan)
  stock_is_needed(room, plan)
}

// Each device could be mounted and powered in some rack, if it had that rack to itself.
pub spec fn has_homes(room: Room) -> Bool {
  every device in room.devices {
    any rack in 0..room.racks.size { is_home(room, device, rack) }
  }
}

pub spec fn is_home(room: Room, device: Device, id: Int) -> Bool {
  rack = room.racks[id]
  device.height <= rack.height
    and (if rack.max_weight is some(limit) { device.weight <= limit })
    and (if device.pin is some(pin) { pin.rack == id })
    and (if device.kept_spot is some(spot) { spot.rack == id })
    and device.supplies <= Int(can_feed(room, device, id, :a)) + Int(can_feed(room, device, id, :b))
}

pub spec fn can_feed(room: Room, device: Device, rack: Int, feed: Feed) -> Bool {
  any id, strip in room.strips {
    strip.rack == rack
      and strip.feed == feed
      and device.power <= strip.capacity
      and strip.outlets.has(device.plug)
      and every cord in device.kept_cords {
        cord.strip == id or (device.supplies == 2 and room.strips.get(cord.strip)?.feed != feed)
      }
  }
}

proof fn homes_are_needed(room: Room, plan: Plan) {
  require is_safe(room, plan)
  claim has_homes(room)

  prove every id, device in room.devices {
    is_home(room, device, plan.placements[id].spot.rack)
  } by {
    // Each supply has a cord to one feed or the other.
    a_cord_can_feed(room, plan, id, :a)
    a_cord_can_feed(room, plan, id, :b)
  }
}

proof fn a_cord_can_feed(room: Room, plan: Plan, id: DeviceId, feed: Feed) {
  require is_safe(room, plan), id < room.devices.size
  claim if plan.placements[id].cord(feed) is not none {
    can_feed(room, room.devices[id], plan.placements[id].spot.rack, feed)
  }
}

pub spec fn has_separate_fixed_spots(room: Room) -> Bool {
  every id, device in room.devices {
    every other in 0..id { not fixed_spots_clash(device, room.devices[other]) }
  }
}

spec fn fixed_spots_clash(one: Device, other: Device) -> Bool {
  held_rack(one) == held_rack(other)
    and held_units(one) is some(first)
    and held_units(other) is some(second)
    and first.0 <= second.1
    and second.0 <= first.1
}

// A kept device counts as pinned where it is.
spec fn held_rack(device: Device) -> RackId? {
  if device.kept_spot is some(spot) { spot.rack } else { device.pin?.rack }
}

// Its lowest and highest units.
spec fn held_units(device: Device) -> (Int, Int)? {
  if device.kept_spot is some(spot) { return (spot.bottom, spot.top) }
  bottom = try device.pin?.bottom
  (bottom, bottom + device.height - 1)
}

proof fn separate_fixed_spots_are_needed(room: Room, plan: Plan) {
  require is_safe(room, plan)
  claim has_separate_fixed_spots(room)
}

// No rack is the one that both halves of a pair are pinned to.
pub spec fn has_separable_pairs(room: Room) -> Bool {
  every pair in room.pairs {
    if room.devices.get(pair.first) is some(first)
        and room.devices.get(pair.second) is some(second) {
      held_rack(first) is none or held_rack(first) != held_rack(second)
    }
  }
}

pub spec fn has_space(room: Room) -> Bool {
  room.devices.sum(device => device.height) <= room.racks.sum(rack => rack.height)
    and (room.pairs.is_empty() or room.racks.size >= 2)
}

proof fn space_is_needed(room: Room, plan: Plan) {
  require is_safe(room, plan)
  claim has_space(room)

  spec spots = plan.placements.map(placement => placement.spot)
  packing.spots_fit_racks(spots, room.racks)
}

// Each feed has to carry all the dual-supply devices, and its share of the others.
pub spec fn has_power(room: Room) -> Bool {
  dual = room.devices.sum(device => if device.supplies == 2 { device.power } else { 0 })
  single = room.devices.sum(device => if device.supplies == 1 { device.power } else { 0 })
  dual <= min(room.capacity_a, room.capacity_b)
    and 2 * dual + single <= room.capacity_a + room.capacity_b
}

proof fn power_is_needed(room: Room, plan: Plan) {
  require is_safe(room, plan)
  claim has_power(room)
}

pub spec fn has_ports(room: Room) -> Bool {
  every id, device in room.devices {
    every connector: Text {
      ends_at(room.links, id, connector) <= device.ports.count(port => port == connector)
    }
  }
}

// How many ends of these links need a port with this connector on the device.
pub spec fn ends_at(links: [Link], device: Int, connector: Text) -> Int {
  links.count(link => link.from == device and link.connector == connector)
    + links.count(link => link.to == device and link.connector == connector)
}

proof fn ports_are_needed(room: Room, plan: Plan) {
  require is_safe(room, plan)
  claim has_ports(room)

  prove every id, device in room.devices {
    every connector: Text {
      ends_at(room.links, id, connector) <= device.ports.count(port => port == connector)
    }
  } by {
    ends_fit_below(room, plan, id, connector, device.ports.size)
    prove ends_at(room.links, id, connector)
      == ends_below(room, plan, id, connector, device.ports.size)
  }
}

// How many of those ends the plan puts in the device's first `count` ports.
spec fn ends_below(room: Room, plan: Plan, device: Int, connector: Text, count: Int) -> Int {
  range_list(0, room.links.size).sum(id => {
    (link, cable) = (room.links[id], plan.cables[id])
    Int(link.from == device and link.connector == connector and cable.from_port < count)
      + Int(link.to == device and link.connector == connector and cable.to_port < count)
  })
}

// Each further port holds at most one end, and none if it has another connector.
proof fn ends_fit_below(room: Room, plan: Plan, id: DeviceId, connector: Text, count: Int) {
  require is_safe(room, plan), id < room.devices.size, 0 <= count <= room.devices[id].ports.size
  decreases count
  claim ends_below(room, plan, id, connector, count)
    <= room.devices[id].ports[..count].count(port => port == connector)

  if count > 0 {
    spec last = count - 1
    ends_fit_below(room, plan, id, connector, last)
    spec holders = range_list(0, room.links.size).count(
      link => room.links[link].connector == connector and is_on_port(room, plan, link, id, last)
    )
    prove holders <= 1  // Two would share the port.
    prove if room.devices[id].ports[last] != connector { holders == 0 }
    prove ends_below(room, plan, id, connector, count)
      == ends_below(room, plan, id, connector, last) + holders
  }
}

pub spec fn has_stock(room: Room) -> Bool {
  every id, link in room.links { room.kept_cables.has(id) or is_sold(room, link.connector) }
    and every device in room.devices {
      device.supplies <= device.kept_cords.size or is_sold(room, device.plug)
    }
}

pub spec fn is_sold(room: Room, connector: Text) -> Bool {
  room.stock.get(connector) is some(lengths) and lengths.size > 0
}

proof fn stock_is_needed(room: Room, plan: Plan) {
  require is_safe(room, plan)
  claim has_stock(room)
}
