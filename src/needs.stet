// What a room needs if it's to have any layout. Screening claims to refuse only a room that lacks
// one of these, and they're proved here of every room that has a safe plan.
import ./packing
import ./plans { Plan }
import ./rooms { Device, DeviceId, Feed, Rack, Room }
import ./safety { is_safe }

// Each device could be mounted and powered in some rack, if it had that rack to itself.
pub spec fn has_homes(room: Room) -> Bool {
  every device in room.devices {
    any rack in 0..room.racks.size { is_home(room, device, rack) }
  }
}

pub spec fn is_home(room: Room, device: Device, id: Int) -> Bool {
  rack = room.racks[id]
  device.height <= rack.height
    and (if rack.max_weight is some(limit) { device.weight <= limit })
    and (if device.pin is some(pin) { pin.rack == id })
    and device.supplies <= Int(can_feed(room, device, id, :a)) + Int(can_feed(room, device, id, :b))
}

pub spec fn can_feed(room: Room, device: Device, rack: Int, feed: Feed) -> Bool {
  any strip in room.strips {
    strip.rack == rack
      and strip.feed == feed
      and device.power <= strip.capacity
      and strip.outlets.has(device.plug)
  }
}

pub proof fn homes_are_needed(room: Room, plan: Plan) {
  require is_safe(room, plan)
  claim has_homes(room)

  prove every id, device in room.devices {
    is_home(room, device, plan.placements[id].spot.rack)
  } by {
    a_cord_can_feed(room, plan, id, :a)
    a_cord_can_feed(room, plan, id, :b)
  }
}

proof fn a_cord_can_feed(room: Room, plan: Plan, id: DeviceId, feed: Feed) {
  require is_safe(room, plan), id < room.devices.size
  claim if plan.placements[id].cord(feed) is not none {
    can_feed(room, room.devices[id], plan.placements[id].spot.rack, feed)
  }
}

pub spec fn has_separate_pins(room: Room) -> Bool {
  every id, device in room.devices {
    every other in 0..id { not pins_clash(device, room.devices[other]) }
  }
}

spec fn pins_clash(one: Device, other: Device) -> Bool {
  one.pin?.rack == other.pin?.rack
    and one.pin?.bottom is some(first)
    and other.pin?.bottom is some(second)
    and first < second + other.height
    and second < first + one.height
}

pub proof fn separate_pins_are_needed(room: Room, plan: Plan) {
  require is_safe(room, plan)
  claim has_separate_pins(room)
}

pub spec fn has_space(room: Room) -> Bool {
  room.devices.sum(device => device.height) <= room.racks.sum(rack => rack.height)
    and (room.pairs.is_empty() or room.racks.size >= 2)
}

pub proof fn space_is_needed(room: Room, plan: Plan) {
  require is_safe(room, plan)
  claim has_space(room)

  spec spots = plan.placements.map(placement => placement.spot)
  packing.spots_fit_racks(spots, room.racks)
  prove spots.sum(spot => spot.top - spot.bottom + 1) == room.devices.sum(device => device.height)
  if room.pairs.first() is some(pair) {
    prove plan.placements[pair.first].spot.rack != plan.placements[pair.second].spot.rack
  }
}

// Each feed has to carry all the dual-supply devices, and its share of the others.
pub spec fn has_power(room: Room) -> Bool {
  dual = room.devices.sum(device => if device.supplies == 2 { device.power } else { 0 })
  single = room.devices.sum(device => if device.supplies == 1 { device.power } else { 0 })
  dual <= min(room.capacity_a, room.capacity_b)
    and 2 * dual + single <= room.capacity_a + room.capacity_b
}

pub proof fn power_is_needed(room: Room, plan: Plan) {
  require is_safe(room, plan)
  claim has_power(room)
}

pub spec fn has_stock(room: Room) -> Bool {
  every link in room.links { is_sold(room, link.connector) }
    and every device in room.devices { device.supplies == 0 or is_sold(room, device.plug) }
}

pub spec fn is_sold(room: Room, connector: Text) -> Bool {
  room.stock.get(connector) is some(lengths) and lengths.size > 0
}

pub proof fn stock_is_needed(room: Room, plan: Plan) {
  require is_safe(room, plan)
  claim has_stock(room)
}
