// Finds the rules that what's kept breaks by itself, which no search could mend. Its claims use the
// terms of kept_needs. Kept devices that share a unit, or a pair that shares a rack, are left to
// room_screening. A record in which two things share a socket is refused before it gets here.
import ./kept_needs
import ./lengths
import ./measures { length_text, weight_text }
import ./plans { Cord }
import ./records { End, port_text }
import ./rooms { Device, DeviceId, Feed, LinkId, Point, Room, Spot }

pub data Findings {
  obstacles: List<Text>,
  faulty_devices: Set<DeviceId>,  // those whose own place or cords are among the obstacles
}

pub fn screen(room: Room) -> Findings {
  claim if kept_needs.has_all(room) { result.obstacles.is_empty() }

  var found = List<Text>(), faulty_devices = Set<DeviceId>()
  for id in 0..room.devices.size {
    conflicts = of_device(room, id)
    if not conflicts.is_empty() { faulty_devices.add(id) }
    found += conflicts
  }

  for id in 0..room.links.size {
    if of_cable(room, id) is some(conflict) { found.push(conflict) }
  }

  obstacles = found
    + overweight_racks(room)
    + overloaded_strips(room)
    + overloaded_feeds(room)
    + pairs_on_one_feed(room)
  Findings { obstacles, faulty_devices }
}

// What's wrong with its own place and cords.
fn of_device(room: Room, id: DeviceId) -> List<Text> {
  claim if kept_needs.device_can_stay(room, room.devices[id]) { result.is_empty() }

  device = room.devices[id]
  spot = device.kept_spot else return []
  var found = of_place(room, device, spot) + surplus_cords(room, device)
  for cord in device.kept_cords {
    if of_cord(room, device, spot, cord) is some(conflict) { found.push(conflict) }
  }

  found
}

fn of_place(room: Room, device: Device, spot: Spot) -> List<Text> {
  claim if kept_needs.place_can_stay(room, device, spot) { result.is_empty() }

  var found = List<Text>()
  rack = room.racks[spot.rack]
  place = "{device.name} is kept at U{spot.bottom} of {rack.name}"
  if spot.top > rack.height { found.push("{place}, where it sticks out of the top") }
  if device.pin is some(pin) {
    if pin.rack != spot.rack {
      found.push("{place}, but pinned to {room.racks[pin.rack].name}")
    } else if pin.bottom is some(bottom) and bottom != spot.bottom {
      found.push("{place}, but pinned to U{bottom}")
    }
  }

  found
}

fn surplus_cords(room: Room, device: Device) -> List<Text> {
  claim if kept_needs.has_a_supply_per_cord(room, device) { result.is_empty() }

  cords = device.kept_cords
  strips = cords.map(cord => room.strips[cord.strip].name).join(" and ")
  if cords.size > device.supplies {
    ["{device.name} has more kept cords than supplies: to {strips}"]
  } else if cords is [one, other] and feed_of(room, one) == feed_of(room, other) {
    ["{device.name} has both of its kept cords on feed {feed_of(room, one).label}: to {strips}"]
  } else {
    []
  }
}

fn feed_of(room: Room, cord: Cord) -> Feed { room.strips[cord.strip].feed }

fn of_cord(room: Room, device: Device, spot: Spot, cord: Cord) -> Text? {
  claim if kept_needs.cord_can_stay(room, device, spot, cord) { result is none }

  strip = room.strips[cord.strip]
  subject = "the kept cord from {device.name} to outlet {cord.outlet + 1} of {strip.name}"
  if strip.rack != spot.rack {
    return "{subject} leaves its rack, {room.racks[spot.rack].name}"
  }

  connector = strip.outlets[cord.outlet]
  if connector != device.plug {
    return "{subject} has a {device.plug} plug in a {connector} outlet"
  }

  needed = lengths.cord_needs(room, spot, strip.unit_of(cord.outlet))
  if needed > cord.length {
    return "{subject} is {length_text(needed - cord.length)} too short"
  }

  none
}

fn of_cable(room: Room, id: LinkId) -> Text? {
  claim if kept_needs.cable_can_stay(room, id) { result is none }

  kept = try room.kept_cables.get(id)
  link = room.links[id]
  (some(from), some(to)) = (room.devices[link.from].kept_spot, room.devices[link.to].kept_spot)
    else panic("a record mounts both ends of its cables")
  subject = "the kept cable {cable_text(room, id)}"
  (start, end) = (room.racks[from.rack].name, room.racks[to.rack].name)
  if from.rack == to.rack {
    if kept.ends is not none { return "{subject} has stops, but both ends are in {start}" }
  } else if kept.ends != (Point.rack(from.rack), Point.rack(to.rack)) {
    return "{subject} has a route that doesn't lead from {start} to {end}"
  }

  along_trays = kept.cable.route.sum(tray => room.trays[tray].length)
  shortfall = lengths.cable_needs(room, from, to, along_trays) - kept.cable.length
  if shortfall > 0 { "{subject} is {length_text(shortfall)} too short" } else { none }
}

fn cable_text(room: Room, id: LinkId) -> Text {
  link = room.links[id]
  cable = room.kept_cables[id].cable
  from = End { device: room.devices[link.from].name, port: cable.from_port }
  to = End { device: room.devices[link.to].name, port: cable.to_port }
  "from {port_text(from)} to {port_text(to)}"
}

fn overweight_racks(room: Room) -> List<Text> {
  claim if kept_needs.racks_bear_it(room) { result.is_empty() }

  var found = List<Text>()
  for id, rack in room.racks {
    limit = rack.max_weight else continue
    weight =
      room.devices.sum(device => if device.kept_spot?.rack == id { device.weight } else { 0 })
    if weight > limit {
      found.push(
        "rack {rack.name} takes {weight_text(limit)}, but {weight_text(weight)} is kept in it"
      )
    }
  }

  found
}

fn overloaded_strips(room: Room) -> List<Text> {
  claim if kept_needs.strips_carry_it(room) { result.is_empty() }

  var found = List<Text>()
  for id, strip in room.strips {
    load = room.devices.sum(device => if device.kept_cords.any(cord => cord.strip == id) {
      device.power
    } else {
      0
    })

    if load > strip.capacity {
      found.push("strip {strip.name} gives {strip.capacity} W, but {load} W is kept on it")
    }
  }

  found
}

fn overloaded_feeds(room: Room) -> List<Text> {
  claim if kept_needs.feed_carries_it(room, :a) and kept_needs.feed_carries_it(room, :b) {
    result.is_empty()
  }

  var found = List<Text>()
  for feed in Feed.all {
    load = room.devices.sum(device => if is_kept_on(room, device, feed) { device.power } else { 0 })
    if load > room.capacity(feed) {
      found.push("feed {feed.label} gives {room.capacity(feed)} W, but {load} W is kept on it")
    }
  }

  found
}

fn is_kept_on(room: Room, device: Device, feed: Feed) -> Bool {
  device.kept_cords.any(cord => feed_of(room, cord) == feed)
}

fn pairs_on_one_feed(room: Room) -> List<Text> {
  claim if kept_needs.has_pairs_on_both_feeds(room) { result.is_empty() }

  var found = List<Text>()
  for pair in room.pairs {
    first = room.devices[pair.first]
    second = room.devices[pair.second]
    if only_feed(room, first) is some(feed) and only_feed(room, second) == feed {
      found.push("the pair {first.name} and {second.name} are both kept on feed {feed.label} alone")
    }
  }

  found
}

fn only_feed(room: Room, device: Device) -> Feed? {
  if device.supplies == 1 and device.kept_cords is [cord] { feed_of(room, cord) } else { none }
}
