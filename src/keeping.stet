// Sorts a record into what stays and what goes. Whether what stays is safe is for the planner.
import ./directories { Directory, ids_by_name }
import ./plans { Cable, Cord }
import ./records { CableEntry, CordEntry, End, Entry, Line, MountEntry, port_text }
import ./rooms { Device, DeviceId, KeptCable, Link, LinkId, Point, Room, Spot, TrayId }
import ./statements { Mistake }

// The room with what stays marked in it, and what goes, in the record's order.
pub data Refit { room: Room, taken_out: List<Entry> }

pub fn keep(room: Room, record: Str) -> Refit {
  // A record can't change what the room file says.
  claim if succeeds {
    marked = result.room
    identical(marked, Room { ..room, devices: marked.devices, kept_cables: marked.kept_cables })
      and marked.devices.size == room.devices.size
      and every id, device in marked.devices {
        device == Device {
          ..room.devices[id],
          kept_spot: device.kept_spot,
          kept_cords: device.kept_cords,
        }
      }
  }

  // No cord or cable is listed twice, so none can both stay and go, or count as two spares.
  claim if succeeds {
    any records.read_record(_) returned listed {
      every at, line in listed {
        every earlier in 0..at { not share_socket(listed[earlier].entry, line.entry) }
      }
    }
  }

  // Whatever is kept is on a line of the record, and that names no connector but the one it needs.
  claim if succeeds {
    any records.read_record(_) returned listed {
      every device in result.room.devices {
        every cord in device.kept_cords { has_cord(room, listed, device, cord) }
      } and every id, kept in result.room.kept_cables { has_cable(room, listed, id, kept.cable) }
    }
  }

  lines = records.read_record(record)
  var keeper = Keeper(room, lines), taken_out = List<Entry>(), users = Map<Socket, Int>()
  for at, line in lines {
    invariant identical(keeper.room, room)
    invariant keeper.cords.size == room.devices.size
    invariant every id, cords in keeper.cords {
      every cord in cords { has_cord(room, lines, room.devices[id], cord) }
    }

    invariant every id, kept in keeper.cables { has_cable(room, lines, id, kept.cable) }
    invariant every done in 0..at { is_among(users, lines[done].entry) }
    invariant every done in 0..at {
      every earlier in 0..done { not share_socket(lines[earlier].entry, lines[done].entry) }
    }

    stays = {
      occupy_sockets(edit users, line)
      keeper.add(line)
    } catch refusal {
      fail Mistake { line: line.number, message: refusal.message }
    }

    if not stays { taken_out.push(line.entry) }
  }

  devices = List.filled_by(room.devices.size, id => {
    Device { ..room.devices[id], kept_spot: keeper.spots[id], kept_cords: keeper.cords[id] }
  })

  Refit { room: Room { ..room, devices, kept_cables: keeper.cables }, taken_out }
}

// What's wrong with a line. `keep` adds its number.
type Refusal { message: Text }

// These go by name, since a line that's taken out may use one that the room lacks.
type Socket = outlet(strip: Text, outlet: Size) | port(End)

// `users` has the number of the line that uses each socket.
fn occupy_sockets(edit users: Map<Socket, Int>, line: Line) {
  match line.entry {
    :mounted(_) => {}
    :cord(cord) => occupy(edit users, :outlet(cord.strip, cord.outlet), line.number)
    :cable(cable) => {
      occupy(edit users, :port(cable.from), line.number)
      occupy(edit users, :port(cable.to), line.number)
    }
  }
}

fn occupy(edit users: Map<Socket, Int>, take socket: Socket, line: Int) {
  if users.get(socket) is some(earlier) {
    fail Refusal { message: "{socket_text(socket)} is already used on line {earlier}" }
  }

  users[socket] = line
}

spec fn is_among(users: Map<Socket, Int>, entry: Entry) -> Bool {
  match entry {
    :mounted(_) => true
    :cord(cord) => users.has(:outlet(cord.strip, cord.outlet))
    :cable(cable) => users.has(:port(cable.from)) and users.has(:port(cable.to))
  }
}

spec fn share_socket(one: Entry, other: Entry) -> Bool {
  match (one, other) {
    (:cord(a), :cord(b)) => a.strip == b.strip and a.outlet == b.outlet
    (:cable(a), :cable(b)) => a.from == b.from or a.from == b.to or a.to == b.from or a.to == b.to
    else => false
  }
}

spec fn has_cord(room: Room, lines: [Line], device: Device, cord: Cord) -> Bool {
  any line in lines { is_cord(room, line.entry, device, cord) }
}

spec fn is_cord(room: Room, entry: Entry, device: Device, cord: Cord) -> Bool {
  :cord(listed) = entry else return false
  listed.device == device.name
    and room.strips.get(cord.strip)?.name == listed.strip
    and listed.outlet == cord.outlet
    and (listed.plug is none or listed.plug == device.plug)
}

spec fn has_cable(room: Room, lines: [Line], id: LinkId, cable: Cable) -> Bool {
  any line in lines { is_cable(room, line.entry, id, cable) }
}

spec fn is_cable(room: Room, entry: Entry, id: LinkId, cable: Cable) -> Bool {
  :cable(listed) = entry else return false
  link = room.links.get(id) else return false
  (listed.connector is none or listed.connector == link.connector)
    and ((is_end(room, listed.from, link.from, cable.from_port)
        and is_end(room, listed.to, link.to, cable.to_port))
      or (is_end(room, listed.to, link.from, cable.from_port)
        and is_end(room, listed.from, link.to, cable.to_port)))
}

spec fn is_end(room: Room, end: End, id: DeviceId, port: Size) -> Bool {
  room.devices.get(id)?.name == end.device and end.port == port
}

type Keeper {
  room: read Room,
  directory: Directory,
  racks: Map<Text, Size>,
  junctions: Map<Text, Size>,
  trays: Map<(Point, Point), TrayId> = Map(),
  mount_lines: Map<Text, Int> = Map(),        // the first line that mounts each device
  unserved: Map<Link, List<LinkId>> = Map(),  // by `undirected`, from the last link to the first

  // What stays.
  spots: List<Spot?>,
  cords: List<List<Cord>>,
  cables: Map<LinkId, KeptCable> = Map(),
}
  claim identical(@directory.room, @room)
  claim every key, ids in @unserved {
    every id in ids {
      @room.links.get(id) is some(link) and undirected(link) == key
    }
  }

fn Keeper.new(room: Room, lines: [Line]) -> Keeper {
  var keeper = Keeper {
    room,
    directory: Directory(room),
    racks: ids_by_name(room.racks.map(rack => rack.name)),
    junctions: ids_by_name(room.junctions),
    spots: List.filled(room.devices.size, none),
    cords: List.filled(room.devices.size, List<Cord>()),
  }

  for id, tray in room.trays { keeper.trays[(tray.from, tray.to)] = id }
  for id, link in reverse room.links {
    keeper.unserved.get_or_insert(undirected(link), []).push(id)
  }

  for line in reverse lines {
    if line.entry is :mounted(mount) { keeper.mount_lines[mount.device] = line.number }
  }

  keeper
}

fn undirected(link: Link) -> Link {
  Link { ..link, from: min(link.from, link.to), to: max(link.from, link.to) }
}

// This and the three below return whether the thing stays.
fn Keeper.add(edit self, line: Line) -> Bool {
  match line.entry {
    :mounted(mount) => @add_mount(mount, line.number)
    :cord(cord) => @add_cord(cord)
    :cable(cable) => @add_cable(cable)
  }
}

fn Keeper.add_mount(edit self, mount: MountEntry, line: Int) -> Bool {
  first = @mount_lines[mount.device]
  if first != line {
    fail Refusal { message: "{mount.device} is already mounted on line {first}" }
  }

  id = @directory.devices.get(mount.device) else return false
  rack = @racks.get(mount.rack) else fail unknown("rack", mount.rack)
  @spots[id] = @room.devices[id].spot_at(rack, mount.bottom)
  true
}

fn Keeper.add_cord(edit self, cord: CordEntry) -> Bool {
  id = @mounted_device(cord.device) else return false
  if cord.plug is some(plug) and plug != @room.devices[id].plug { return false }
  strip = @directory.strips.get(cord.strip) else fail unknown("strip", cord.strip)
  if cord.outlet >= @room.strips[strip].outlets.size {
    fail Refusal { message: "{cord.strip} has no outlet {cord.outlet + 1}" }
  }

  @cords[id].push(Cord { strip, outlet: cord.outlet, length: cord.length })
  true
}

fn Keeper.add_cable(edit self, cable: CableEntry) -> Bool {
  claim every id, kept in @cables {
    (old @cables).get(id) == kept or is_cable(@room, :cable(cable), id, kept.cable)
  }

  ends = (@mounted_device(cable.from.device), @mounted_device(cable.to.device))
  (some(from), some(to)) = ends else return false
  connector = @fitting_connector(cable) else return false
  edit links = @unserved.get(undirected(Link { from, to, connector })) else return false
  id = links.pop() else return false
  kept = @traced(cable)
  @cables[id] = if @room.links[id].from == from { kept } else { turned_round(kept) }
  true
}

// Returns none if the device is no longer in the room.
fn Keeper.mounted_device(self, name: Str) -> DeviceId? {
  if not @mount_lines.has(name) { fail Refusal { message: "the record doesn't mount {name}" } }
  @directory.devices.get(name)
}

// Returns the connector of the cable's ports, or none if it names one that they don't both have.
// A cable that names none is refused unless its ports exist and match.
fn Keeper.fitting_connector(self, cable: CableEntry) -> Text? {
  at_from = @directory.port_connector(cable.from)
  at_to = @directory.port_connector(cable.to)
  if cable.connector is some(named) and (at_from != named or at_to != named) { return none }
  one = at_from else fail missing_port(cable.from)
  other = at_to else fail missing_port(cable.to)
  if one != other {
    fail Refusal {
      message: "{port_text(cable.from)} is {one}, but {port_text(cable.to)} is {other}",
    }
  }

  one
}

// Follows the cable's stops through the room's trays.
fn Keeper.traced(self, cable: CableEntry) -> KeptCable {
  var points = List<Point>(), route = List<TrayId>()
  for stop in cable.stops { points.push(@point(stop)) }
  for at in 1..points.size { route.push(@tray_between(points[at - 1], points[at])) }
  KeptCable {
    cable: Cable {
      from_port: cable.from.port,
      to_port: cable.to.port,
      route,
      length: cable.length,
    },
    ends: points.last().map(last => (points[0], last)),
  }
}

fn Keeper.point(self, name: Str) -> Point {
  if @racks.get(name) is some(rack) { return :rack(rack) }
  :junction(@junctions.get(name) else fail unknown("rack or junction", name))
}

fn Keeper.tray_between(self, one: Point, other: Point) -> TrayId {
  @trays.get((one, other)) else @trays.get((other, one)) else fail Refusal {
    message: "there's no tray between {@room.name_of(one)} and {@room.name_of(other)}",
  }
}

fn turned_round(kept: KeptCable) -> KeptCable {
  cable = kept.cable
  KeptCable {
    cable: Cable {
      ..cable,
      from_port: cable.to_port,
      to_port: cable.from_port,
      route: cable.route.reversed(),
    },
    ends: kept.ends.map(((first, last)) => (last, first)),
  }
}

fn unknown(kind: Str, name: Str) -> Refusal {
  Refusal { message: "there's no {kind} named {name}" }
}

fn missing_port(end: End) -> Refusal {
  Refusal { message: "{end.device} has no port {end.port + 1}" }
}

fn socket_text(socket: Socket) -> Text {
  match socket {
    :outlet(strip, outlet) => "outlet {outlet + 1} of {strip}"
    :port(end) => port_text(end)
  }
}
