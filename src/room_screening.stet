// Finds, without a search, what rules out any layout of the room. Its claims use the terms of
// room_needs. A device is "fixed" in a rack or a spot if it's either pinned or kept there.
import ./hookups { can_mount, rack_suits }
import ./measures { weight_text }
import ./room_needs
import ./rooms { Device, DeviceId, Feed, Room }

// Reasons why no layout can exist. A room that has none may still turn out to be impossible.
// `faulty_devices` are those whose kept place or cords are at fault, so their racks aren't blamed.
pub fn obstacles(room: Room, faulty_devices: Set<DeviceId> = Set()) -> List<Text> {
  claim if room_needs.has_all(room) { result.is_empty() }
  claim if result.is_empty() { room_needs.has_separable_pairs(room) }

  homeless_devices(room, faulty_devices)
    + devices_fixed_in_one_unit(room)
    + pairs_fixed_in_one_rack(room)
    + space_shortages(room)
    + power_shortages(room)
    + port_shortages(room)
    + missing_stock(room)
}

fn homeless_devices(room: Room, excused: Set<DeviceId> = Set()) -> List<Text> {
  claim if room_needs.has_homes(room) { result.is_empty() }

  var found = List<Text>()
  for id, device in room.devices {
    if excused.has(id) { continue }
    if not room.rack_ids().any(rack => rack_suits(room, device, rack)) {
      found.push("{device.name} {why_homeless(room, device)}")
    }
  }

  found
}

fn why_homeless(room: Room, device: Device) -> Text {
  size = "{device.height}U and {weight_text(device.weight)}"
  feeds = if device.supplies == 2 { "each feed" } else { "either feed" }
  outlet = "a {device.plug} outlet for {device.power} W on {feeds}"
  fits = room.rack_ids().any(rack => can_mount(room, device, rack))
  held = if device.kept_spot is none { "is pinned to" } else { "is kept in" }
  match (device.fixed_rack(), fits) {
    (none, false) => "has no rack that can take {size}"
    (none, true) => "fits no rack that has {outlet}"
    (some(rack), false) => "{held} {room.racks[rack].name}, which can't take {size}"
    (some(rack), true) => "{held} {room.racks[rack].name}, which needs {outlet}"
  }
}

fn devices_fixed_in_one_unit(room: Room) -> List<Text> {
  claim if room_needs.has_separate_fixed_spots(room) { result.is_empty() }

  var found = List<Text>()
  for id, device in room.devices {
    spot = device.fixed_spot() else continue
    for earlier in room.devices[..id] {
      other = earlier.fixed_spot() else continue
      unit = max(spot.bottom, other.bottom)
      if other.rack == spot.rack and unit <= min(spot.top, other.top) {
        rack = room.racks[spot.rack]
        found.push("{both_held(earlier, device)} U{unit} of {rack.name}")
      }
    }
  }

  found
}

fn pairs_fixed_in_one_rack(room: Room) -> List<Text> {
  claim result.is_empty() == room_needs.has_separable_pairs(room)

  var found = List<Text>()
  for pair in room.pairs {
    (first, second) = (room.devices[pair.first], room.devices[pair.second])
    if first.fixed_rack() is some(rack) and second.fixed_rack() == rack {
      found.push("the pair {both_held(first, second)} {room.racks[rack].name}")
    }
  }

  found
}

fn both_held(one: Device, other: Device) -> Text {
  is_pinned = one.kept_spot is none and other.kept_spot is none
  "{one.name} and {other.name} {if is_pinned { "are both pinned to" } else { "would both be in" }}"
}

fn space_shortages(room: Room) -> List<Text> {
  claim if room_needs.has_space(room) { result.is_empty() }

  var found = List<Text>()
  needed = room.devices.sum(device => device.height)
  available = room.racks.sum(rack => rack.height)
  if needed > available {
    found.push("the devices need {needed}U, and the racks have {available}U")
  }

  if room.racks.size < 2 and not room.pairs.is_empty() {
    found.push("a redundant pair needs two racks")
  }

  found
}

fn power_shortages(room: Room) -> List<Text> {
  claim if room_needs.has_power(room) { result.is_empty() }

  var found = List<Text>()
  dual = room.devices.sum(device => if device.supplies == 2 { device.power } else { 0 })
  single = room.devices.sum(device => if device.supplies == 1 { device.power } else { 0 })
  for feed in Feed.all {
    capacity = room.capacity(feed)
    if dual > capacity {
      found.push("feed {feed.label} gives {capacity} W, but {dual} W would fall back on it")
    }
  }

  spare = room.capacity_a + room.capacity_b - 2 * dual
  if found.is_empty() and single > spare {
    found.push("the single-supply devices draw {single} W, and the feeds can spare {spare} W")
  }

  found
}

fn port_shortages(room: Room) -> List<Text> {
  claim if room_needs.has_ports(room) { result.is_empty() }

  var wanted = Map<(DeviceId, Text), Int>(), found = List<Text>()
  for at, link in room.links {
    invariant every key: (DeviceId, Text) {
      (wanted.get(key) else 0) == room_needs.ends_at(room.links[..at], key.0, key.1)
    }

    wanted.increment((link.from, link.connector))
    wanted.increment((link.to, link.connector))
  }

  for (id, connector), count in wanted {
    device = room.devices[id]
    ports = device.ports.count(port => port == connector)
    if count > ports {
      found.push("{device.name} has too few {connector} ports: it needs {count}, and has {ports}")
    }
  }

  found
}

fn missing_stock(room: Room) -> List<Text> {
  claim if room_needs.has_stock(room) { result.is_empty() }

  var connectors = Set<Text>()
  for id, link in room.links {
    if not room.kept_cables.has(id) { connectors.add(link.connector) }
  }

  for device in room.devices {
    invariant if room_needs.has_stock(room) {
      every connector: Text {
        if connectors.has(connector) { room_needs.is_sold(room, connector) }
      }
    }

    if device.supplies > device.kept_cords.size { connectors.add(device.plug) }
  }

  connectors.keys()
    .filter(connector => room.stock_of(connector).is_empty())
    .map(name => "{name} has no stock lengths, so add a line such as: stock {name} 1m 2m 3m")
}
