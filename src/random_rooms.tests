// Random rooms for the other tests, and the files that describe them. Most have a layout, and many
// have a limit that gets in its way.
import random { Rng }
import ./measures
import ./rooms { Cabling, Device, Feed, Link, Pair, Pin, Point, Rack, Room, Strip, Tray }
import ./samples

const plugs: List<Text> = ["C13", "C13", "C19"]

// C13 is here too, so that cables and cords can have the same connector and length.
const link_types: List<Text> = ["rj45", "sfp", "C13"]
const device_names: List<Text> = ["d", "配線盤", "a-long-name-"]

pub fn random_room(seed: Int) -> Room {
  var rng = random.new(seed), room = Room {}
  room.capacity_a = between(edit rng, 1500, 6000)
  room.capacity_b = between(edit rng, 1500, 6000)
  room.cabling = Cabling { slack_percent: rng.below(30), lead: rng.below(600) }
  for _ in 0..between(edit rng, 1, 5) { add_rack(edit rng, edit room) }
  add_trays(edit rng, edit room)
  for _ in 0..between(edit rng, 2, 8) { add_device(edit rng, edit room) }
  add_ties(edit rng, edit room)
  for connector in Set.of(plugs + link_types) {
    var lengths: List<measures.Millimeters> = [1000, 2500, between(edit rng, 4000, 15_000)]
    for _ in 0..8 { lengths.push(between(edit rng, 1, 7000)) }
    room.stock[connector] = lengths
  }

  room
}

// Each rack has a switch at its top, and their cables are too short to reach the floor.
pub fn room_with_high_switches(seed: Int) -> Room {
  var rng = random.new(seed), lines: List<Text> = ["stock C13 1.2m"]
  lines.push("stock dac {meters(between(edit rng, 1500, 2100))}")
  for rack in 0..between(edit rng, 1, 2) {
    panel = "height=1U weight=5kg power=0W rack=R{rack}"
    lines += [
      "rack R{rack} height=30U rise=0m",
      "strip P{rack} rack=R{rack} feed=A capacity=900W outlets=8xC13",
      "device switch{rack} {panel} at=30 ports=8xdac",
      "device shelf{rack} {panel} at={between(edit rng, 1, 29)}",
    ]

    for at in 0..between(edit rng, 2, 6) {
      size = "height={between(edit rng, 1, 5)}U weight={10 * between(edit rng, 1, 9)}kg"
      lines.push("device d{rack}{at} {size} power=50W supplies=1 ports=1xdac")
      if rng.chance(0.5) { lines.push("link d{rack}{at} switch{rack} type=dac") }
    }
  }

  samples.room_with(lines.join("\n"))
}

fn between(edit rng: Rng, low: Int, high: Int) -> Int { low + rng.below(high - low + 1) }

fn one_of<T: Copy>(edit rng: Rng, options: [T]) -> T { options[rng.below(options.size)] }

// Sockets of every kind, in any order.
fn sockets(edit rng: Rng, kinds: [Text], fewest: Int) -> List<Text> {
  var mixed = List<Text>()
  for kind in kinds { mixed.grow_by(between(edit rng, fewest, fewest + 4), kind) }
  rng.shuffle(edit mixed)
  mixed
}

fn add_rack(edit rng: Rng, edit room: Room) {
  (rack, height) = (room.racks.size, between(edit rng, 4, 16))
  room.racks.push(Rack {
    name: "R{rack}",
    height,
    rise: rng.below(900),
    max_weight: if rng.chance(0.5) { between(edit rng, 40_000, 150_000) } else { none },
  })

  // The strips of different racks and feeds are mixed, so that their ids follow no pattern.
  for at in 0..between(edit rng, 2, 4) {
    from = between(edit rng, 1, height)
    room.strips.insert(rng.below(room.strips.size + 1), Strip {
      name: "P{room.strips.size}",
      rack,
      feed: Feed.all[at % 2],
      capacity: between(edit rng, 400, 3000),
      outlets: sockets(edit rng, plugs, 1),
      from,
      to: between(edit rng, from, height),
    })
  }
}

// The trays join everything in a rough line, so routes can be long, and the spare ones make loops.
fn add_trays(edit rng: Rng, edit room: Room) {
  room.junctions = List.filled_by(between(edit rng, 1, 3), id => "J{id}")
  var points = List.filled_by(room.racks.size, id => Point.rack(id))
    + List.filled_by(room.junctions.size, id => Point.junction(id))
  rng.shuffle(edit points)
  for at in 1..points.size {
    for _ in 0..between(edit rng, 1, 2) {
      to = one_of(edit rng, points[..at].last_items(2))
      tray = Tray { from: points[at], to, length: rng.below(2000) }
      if room.trays.all(other => other.far_end(tray.from) != to) { room.trays.push(tray) }
    }
  }
}

fn add_device(edit rng: Rng, edit room: Room) {
  (height, supplies) = (between(edit rng, 1, 4), rng.below(3))
  rack = rng.below(room.racks.size)
  bottom = between(edit rng, 1, room.racks[rack].height - height + 1)
  room.devices.push(Device {
    name: "{one_of(edit rng, device_names)}{room.devices.size}",
    height,
    weight: rng.below(40_000),
    power: if supplies == 0 { 0 } else { rng.below(700) },
    supplies,
    plug: one_of(edit rng, plugs),
    ports: sockets(edit rng, link_types, 12),
    pin: match rng.below(6) {
      0 => Pin { rack, bottom }
      1 => Pin { rack, bottom: none }
      else => none
    },
  })
}

fn add_ties(edit rng: Rng, edit room: Room) {
  for _ in 0..rng.below(8) {
    ends = rng.sample(room.device_ids(), 2)
    link = Link { from: ends[0], to: ends[1], connector: one_of(edit rng, link_types) }
    room.links.grow_by(between(edit rng, 1, 3), link)
  }

  // The search keeps most links inside a rack, but one between a pair has to use the trays.
  for _ in 0..rng.below(room.racks.size) {
    halves = rng.sample(room.device_ids(), 2)
    room.pairs.push(Pair { first: halves[0], second: halves[1] })
    room.links.push(Link {
      from: halves[0],
      to: halves[1],
      connector: one_of(edit rng, link_types),
    })
  }
}

// Names are used before they're declared, as a room file allows.
pub fn file_for(room: Room) -> Text {
  names = room.devices.map(device => device.name)
  var lines =
    room.links.map(link => "link {names[link.from]} {names[link.to]} type={link.connector}")
  lines += room.pairs.map(pair => "pair {names[pair.first]} {names[pair.second]}")
  lines += room.devices.map(device => device_line(room, device))
  for tray in room.trays {
    lines.push(
      "tray {room.name_of(tray.from)} {room.name_of(tray.to)} length={meters(tray.length)}"
    )
  }

  lines += room.junctions.map(name => "junction {name}")
  for strip in room.strips {
    place = "rack={room.racks[strip.rack].name} from={strip.from} to={strip.to}"
    power = "feed={if strip.feed == :a { "A" } else { "B" }} capacity={strip.capacity}W"
    lines.push("strip {strip.name} {place} {power} outlets={socket_list(strip.outlets)}")
  }

  for rack in room.racks {
    limit = rack.max_weight.map(grams => "max-weight={thousandths(grams)}kg") else ""
    lines.push("rack {rack.name} height={rack.height}U rise={meters(rack.rise)} {limit}")
  }

  for connector, lengths in room.stock {
    for pair in lengths.chunks(2) {
      lines.push("stock {connector} {pair.map(length => meters(length)).join(" ")}")
    }
  }

  lines.push("cabling slack={room.cabling.slack_percent}% lead={meters(room.cabling.lead)}")
  lines += ["feed B capacity={room.capacity_b}W", "feed A capacity={room.capacity_a}W"]
  lines.join("\n")
}

fn device_line(room: Room, device: Device) -> Text {
  var line = "device {device.name} height={device.height}U weight={thousandths(device.weight)}kg"
  line += " power={device.power}W plug={device.plug} ports={socket_list(device.ports)}"
  if device.supplies > 0 { line += " supplies={device.supplies}" }
  if device.pin is some(pin) { line += " rack={room.racks[pin.rack].name}" }
  if device.pin?.bottom is some(bottom) { line += " at={bottom}" }
  line
}

fn socket_list(connectors: [Text]) -> Text {
  connectors.chunks_by(connector => connector).map(run => "{run.size}x{run[0]}").join(",")
}

fn meters(millimeters: Int) -> Text { "{thousandths(millimeters)}m" }

fn thousandths(count: Int) -> Text { "{count / 1000}.{(count % 1000).zero_pad(3)}" }
