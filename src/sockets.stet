// Hands out the outlets of a power strip, and the ports of the devices.
import ./lengths
import ./rooms { DeviceId, Room, Spot, Strip }

pub data Outlet { index: Size, unit: Int }

// The strip's outlets that take this plug, from the bottom up.
pub fn outlets_for(strip: Strip, plug: Str) -> List<Outlet> {
  var outlets = List<Outlet>()
  for index, connector in strip.outlets {
    if connector == plug { outlets.push(Outlet { index, unit: strip.unit_of(index) }) }
  }

  outlets
}

// Gives each spot its own outlet, or none if no free one is within reach of the longest cord. Both
// lists run from the bottom up. Cords never cross, since swapping two that do never hurts.
pub fn assign_outlets(room: Room, spots: [Spot], outlets: [Outlet], longest: Int) -> List<Size?> {
  // Taking the lowest outlet in reach leaves the most for the devices above.
  var picks = List<Int?>(), next = 0
  for spot in spots {
    while next < outlets.size and is_too_low(room, spot, outlets[next], longest) { next += 1 }
    if next < outlets.size and needs(room, spot, outlets[next]) <= longest {
      picks.push(next)
      next += 1
    } else {
      picks.push(none)
    }
  }

  // Then each cord moves up to the nearest outlet that they left free.
  var end = outlets.size
  for at, spot in reverse spots {
    var pick = picks[at] else continue
    while pick + 1 < end
        and is_below_middle(spot, outlets[pick])
        and needs(room, spot, outlets[pick + 1]) <= needs(room, spot, outlets[pick]) {
      pick += 1
    }

    picks[at] = pick
    end = pick
  }

  picks.map(pick => pick.map(at => outlets[at].index))
}

fn is_too_low(room: Room, spot: Spot, outlet: Outlet, longest: Int) -> Bool {
  is_below_middle(spot, outlet) and needs(room, spot, outlet) > longest
}

// The inlet may be at any height on a device, so the nearest outlet is level with its middle.
fn is_below_middle(spot: Spot, outlet: Outlet) -> Bool {
  outlet.unit < (spot.bottom + spot.top) / 2
}

fn needs(room: Room, spot: Spot, outlet: Outlet) -> Int {
  lengths.cord_needs(room, spot, outlet.unit)
}

pub data OutOfPorts { device: DeviceId, connector: Text }

// Returns the ports at the two ends of each link. A kept cable has its own, and a new one takes the
// lowest free ones that fit.
pub fn assign_ports(room: Room) -> List<(Size, Size)> {
  var kept_ports = Set<(DeviceId, Size)>()
  for id, kept in room.kept_cables {
    kept_ports.add((room.links[id].from, kept.cable.from_port))
    kept_ports.add((room.links[id].to, kept.cable.to_port))
  }

  var next = Map<(DeviceId, Text), Size>(), ports = List<(Size, Size)>()
  for id, link in room.links {
    if room.kept_cables.get(id) is some(kept) {
      ports.push((kept.cable.from_port, kept.cable.to_port))
      continue
    }

    from = take_port(room, kept_ports, edit next, link.from, link.connector)
    to = take_port(room, kept_ports, edit next, link.to, link.connector)
    ports.push((from, to))
  }

  ports
}

fn take_port(
  room: Room,
  kept_ports: Set<(DeviceId, Size)>,
  edit next: Map<(DeviceId, Text), Size>,
  device: DeviceId,
  connector: Text,
) -> Size {
  edit start = next.get_or_insert((device, connector), 0)
  loop {
    skipped = room.devices[device].ports[start..].find(connector)
      else fail OutOfPorts { device, connector }
    port = start + skipped
    start = port + 1
    if not kept_ports.has((device, port)) { return port }
  }
}
