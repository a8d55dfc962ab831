// What the kept things need if they're to stay. kept_screening claims to refuse only a room that
// lacks one of these, and they're proved here of every room that has a safe plan.
import ./lengths
import ./plans { Cord, Plan }
import ./promises
import ./rooms { Device, DeviceId, Feed, LinkId, Point, Room, Spot }
import ./safety { is_safe }

pub spec fn has_all(room: Room) -> Bool {
  every device in room.devices { device_can_stay(room, device) }
    and every id in 0..room.links.size { cable_can_stay(room, id) }
    and racks_bear_it(room)
    and strips_carry_it(room)
    and feed_carries_it(room, :a)
    and feed_carries_it(room, :b)
    and has_pairs_on_both_feeds(room)
}

pub proof fn a_safe_plan_needs_all(room: Room, plan: Plan) {
  require is_safe(room, plan)
  claim has_all(room)

  prove every id, device in room.devices { device_can_stay(room, device) } by {
    a_device_can_stay(room, plan, id)
  }

  prove every id in 0..room.links.size { cable_can_stay(room, id) } by {
    a_cable_can_stay(room, plan, id)
  }

  strong_racks_are_needed(room, plan)
  strong_strips_are_needed(room, plan)
  a_strong_feed_is_needed(room, plan, :a)
  a_strong_feed_is_needed(room, plan, :b)  // The same reason holds for each feed.
}

pub spec fn device_can_stay(room: Room, device: Device) -> Bool {
  spot = device.kept_spot else return true
  place_can_stay(room, device, spot)
    and has_a_supply_per_cord(room, device)
    and every cord in device.kept_cords { cord_can_stay(room, device, spot, cord) }
}

pub spec fn place_can_stay(room: Room, device: Device, spot: Spot) -> Bool {
  room.racks.get(spot.rack) is some(rack)
    and spot.top <= rack.height
    and (if device.pin is some(pin) { pin.rack == spot.rack })
    and (if device.pin?.bottom is some(bottom) { bottom == spot.bottom })
}

pub spec fn has_a_supply_per_cord(room: Room, device: Device) -> Bool {
  cords = device.kept_cords
  cords.size <= device.supplies
    and (if cords.size == 2 { feed_of(room, cords[0]) != feed_of(room, cords[1]) })
}

spec fn feed_of(room: Room, cord: Cord) -> Feed? { room.strips.get(cord.strip)?.feed }

pub spec fn cord_can_stay(room: Room, device: Device, spot: Spot, cord: Cord) -> Bool {
  room.strips.get(cord.strip) is some(strip)
    and strip.rack == spot.rack
    and cord.outlet < strip.outlets.size
    and strip.outlets[cord.outlet] == device.plug
    and lengths.cord_needs(room, spot, strip.unit_of(cord.outlet)) <= cord.length
}

proof fn a_device_can_stay(room: Room, plan: Plan, id: DeviceId) {
  require is_safe(room, plan), id < room.devices.size
  claim device_can_stay(room, room.devices[id])

  promises.no_kept_device_is_moved_or_unplugged(room, plan, id)
  promises.no_cord_is_overmeasured(room, plan, id, :a)
  promises.no_cord_is_overmeasured(room, plan, id, :b)
}

pub spec fn cable_can_stay(room: Room, id: Int) -> Bool {
  kept = room.kept_cables.get(id) else return true
  from = room.devices.get(room.links[id].from)?.kept_spot else return true
  to = room.devices.get(room.links[id].to)?.kept_spot else return true
  if any tray in kept.cable.route { tray >= room.trays.size } { return false }
  along_trays = kept.cable.route.sum(tray => room.trays[tray].length)
  from.rack < room.racks.size
    and to.rack < room.racks.size
    and (if from.rack == to.rack { kept.ends is none })
    and (if from.rack != to.rack { kept.ends == (Point.rack(from.rack), Point.rack(to.rack)) })
    and Int.min_value() <= along_trays <= Int.max_value()
    and lengths.cable_needs(room, from, to, along_trays) <= kept.cable.length
}

proof fn a_cable_can_stay(room: Room, plan: Plan, id: LinkId) {
  require is_safe(room, plan), id < room.links.size
  claim cable_can_stay(room, id)

  spec along_trays = plan.cables[id].route.sum(tray => room.trays[tray].length)
  promises.no_cable_is_overmeasured(room, plan, id, along_trays)
}

pub spec fn racks_bear_it(room: Room) -> Bool {
  every id, rack in room.racks {
    if rack.max_weight is some(limit) {
      room.devices.sum(device => if device.kept_spot?.rack == id { device.weight } else { 0 })
        <= limit
    }
  }
}

proof fn strong_racks_are_needed(room: Room, plan: Plan) {
  require is_safe(room, plan)
  claim racks_bear_it(room)
}

pub spec fn strips_carry_it(room: Room) -> Bool {
  every id, strip in room.strips {
    room.devices.sum(device => if device.kept_cords.any(cord => cord.strip == id) {
      device.power
    } else {
      0
    }) <= strip.capacity
  }
}

proof fn strong_strips_are_needed(room: Room, plan: Plan) {
  require is_safe(room, plan)
  claim strips_carry_it(room)
}

spec fn is_wired_to(room: Room, device: Device, feed: Feed) -> Bool {
  any cord in device.kept_cords { feed_of(room, cord) == feed }
}

pub spec fn feed_carries_it(room: Room, feed: Feed) -> Bool {
  room.devices.sum(device => if is_wired_to(room, device, feed) { device.power } else { 0 })
    <= room.capacity(feed)
}

proof fn a_strong_feed_is_needed(room: Room, plan: Plan, feed: Feed) {
  require is_safe(room, plan)
  claim feed_carries_it(room, feed)
}

spec fn depends_on(room: Room, id: DeviceId, feed: Feed) -> Bool {
  room.devices.get(id) is some(device) and device.supplies == 1 and is_wired_to(room, device, feed)
}

pub spec fn has_pairs_on_both_feeds(room: Room) -> Bool {
  every pair in room.pairs {
    every feed: Feed {
      not (depends_on(room, pair.first, feed) and depends_on(room, pair.second, feed))
    }
  }
}
