// The record of what's installed, with a line for each device, cord and cable. It goes by names,
// since it may tell of things that the room no longer has.
import ./measures { Millimeters, length_word }
import ./plans { Cord, Part, Plan }
import ./products { Product, cables_below, cords_below, times_among, times_used }
import ./rooms { Device, Feed, Room, Spot }
import ./statements { Statement }

// Outlets and ports count from 0 here, and from 1 when they're written. A line that's read needn't
// name its plug or its connector.
pub data MountEntry { device: Text, rack: Text, bottom: Int }
pub data CordEntry { device: Text, strip: Text, outlet: Size, length: Millimeters, plug: Text? }
pub data CableEntry { from: End, to: End, stops: List<Text>, length: Millimeters, connector: Text? }
pub data End { device: Text, port: Size }

pub type Entry = mounted(MountEntry) | cord(CordEntry) | cable(CableEntry)

pub data Line { number: Int, entry: Entry }

// Only refuses a line that's malformed, whatever the other lines and the room may say.
pub fn read_record(text: Str) -> List<Line> {
  var lines = List<Line>(), found = statements.parse(text, :record)
  for edit statement in found {
    entry: Entry = match statement.keyword {
      :mounted => :mounted(read_mount(edit statement))
      :cord => :cord(read_cord(edit statement))
      :cable => :cable(read_cable(edit statement))
      else => panic("a record is only parsed into its own statements")
    }

    statement.finish()
    lines.push(Line { number: statement.line, entry })
  }

  lines
}

fn read_mount(edit statement: Statement) -> MountEntry {
  MountEntry {
    device: statement.name(),
    rack: statement.text("rack"),
    bottom: statement.number("at"),
  }
}

fn read_cord(edit statement: Statement) -> CordEntry {
  CordEntry {
    device: statement.name(),
    strip: statement.text("strip"),
    outlet: statement.socket("outlet"),
    length: statement.length("length"),
    plug: if statement.has("plug") { statement.text("plug") } else { none },
  }
}

fn read_cable(edit statement: Statement) -> CableEntry {
  words = copy statement.words
  [from, to, ..] = words else fail statement.mistake("cable takes two devices, and then its stops")
  if from == to { fail statement.mistake("cable takes two different devices") }
  stops = words[2..]
  if stops.size == 1 {
    fail statement.mistake("a route has at least two stops, or none within a rack")
  }

  ports = statement.two_sockets("ports")
  CableEntry {
    from: End { device: from, port: ports.0 },
    to: End { device: to, port: ports.1 },
    stops,
    length: statement.length("length"),
    connector: if statement.has("type") { statement.text("type") } else { none },
  }
}

pub fn write(entries: [Entry]) -> Text { entries.map(entry => "{line_for(entry)}\n").join("") }

pub fn line_for(entry: Entry) -> Text {
  match entry {
    :mounted(mount) => "mounted {mount.device} rack={mount.rack} at={mount.bottom}"
    :cord(cord) => {
      socket = "strip={cord.strip} outlet={cord.outlet + 1}"
      plug = cord.plug.map(name => " plug={name}") else ""
      "cord {cord.device} {socket} length={length_word(cord.length)}{plug}"
    }
    :cable(cable) => {
      names = ([cable.from.device, cable.to.device] + cable.stops).join(" ")
      ports = "{cable.from.port + 1},{cable.to.port + 1}"
      connector = cable.connector.map(name => " type={name}") else ""
      "cable {names} ports={ports} length={length_word(cable.length)}{connector}"
    }
  }
}

// A port, as a message names it.
pub fn port_text(end: End) -> Text { "port {end.port + 1} of {end.device}" }

pub fn record_of(room: Room, plan: Plan) -> Text {
  write_parts(room, plan, parts_of(room, plan, :everything))
}

pub fn write_parts(room: Room, plan: Plan, parts: [Part]) -> Text {
  write(parts.map(part => entry_for(room, plan, part)))
}

pub type Extent = everything | only_new

// The parts of a plan, in a saved record's order.
pub fn parts_of(room: Room, plan: Plan, extent: Extent) -> List<Part> {
  require plan.cables.size == room.links.size, plan.placements.size == room.devices.size
  claim if extent == :only_new {
    every product: Product {
      times_among(room, plan, result, product) == times_used(room, plan, product)
    }
  }

  with_kept = extent == :everything
  var parts = List<Part>()
  for id, device in room.devices {
    invariant every product: Product {
      with_kept
        or times_among(room, plan, parts, product)
          == cords_below(room, plan, product, :a, id) + cords_below(room, plan, product, :b, id)
    }

    if with_kept or device.kept_spot is none { parts.push(:device(id)) }
    for feed in Feed.all {
      cord = plan.placements[id].cord(feed) else continue
      if with_kept or not device.kept_cords.has(cord) { parts.push(:cord(id, cord)) }
    }
  }

  for id in 0..room.links.size {
    invariant every product: Product {
      with_kept
        or times_among(room, plan, parts, product)
          == cables_below(room, plan, product, id)
            + cords_below(room, plan, product, :a, room.devices.size)
            + cords_below(room, plan, product, :b, room.devices.size)
    }

    if with_kept or not room.kept_cables.has(id) { parts.push(:cable(id)) }
  }

  parts
}

pub fn entry_for(room: Room, plan: Plan, part: Part) -> Entry {
  match part {
    :device(id) => mount_entry(room, room.devices[id], plan.placements[id].spot)
    :cord(id, cord) => cord_entry(room, room.devices[id], cord)
    :cable(id) => cable_entry(room, plan, id)
  }
}

fn mount_entry(room: Room, device: Device, spot: Spot) -> Entry {
  :mounted(MountEntry {
    device: device.name,
    rack: room.racks[spot.rack].name,
    bottom: spot.bottom,
  })
}

fn cord_entry(room: Room, device: Device, cord: Cord) -> Entry {
  :cord(CordEntry {
    device: device.name,
    strip: room.strips[cord.strip].name,
    outlet: cord.outlet,
    length: cord.length,
    plug: device.plug,
  })
}

fn cable_entry(room: Room, plan: Plan, id: Size) -> Entry {
  link = room.links[id]
  cable = plan.cables[id]
  start = plan.placements[link.from].spot.rack
  :cable(CableEntry {
    from: End { device: room.devices[link.from].name, port: cable.from_port },
    to: End { device: room.devices[link.to].name, port: cable.to_port },
    stops: if cable.route.is_empty() { [] } else { room.stops_along(start, cable.route) },
    length: cable.length,
    connector: link.connector,
  })
}
