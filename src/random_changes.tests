// Random ways to change a room that's built, or its record.
import random { Rng }
import ./record_lines {
  Words, connector_of, device_named, ends, ports_at, turned, without_connector,
}
import ./rooms { Pair, Pin, Room }

// Devices are replaced by their twins and links are dropped, so the old layout would still do.
pub fn replace_and_unlink(edit rng: Rng, edit room: Room) {
  room.links.retain(_ => rng.chance(0.8))
  for edit device in room.devices {
    if rng.chance(0.2) { device.name += "-mk2" }
  }
}

// Two connectors may trade places throughout the room, and devices lose or renumber their ports.
pub fn rewire(edit rng: Rng, edit room: Room) {
  if rng.chance(0.5) {
    for edit strip in room.strips {
      for edit outlet in strip.outlets { trade(edit outlet, "C13", "C19") }
    }

    for edit device in room.devices { trade(edit device.plug, "C13", "C19") }
  }

  if rng.chance(0.5) {
    for edit link in room.links { trade(edit link.connector, "rj45", "sfp") }
    for edit device in room.devices {
      for edit port in device.ports { trade(edit port, "rj45", "sfp") }
    }
  }

  for id in room.device_ids() {
    used = room.links.filter(link => link.from == id or link.to == id).map(link => link.connector)
    edit ports = room.devices[id].ports
    if rng.chance(0.3) { ports.retain(port => used.has(port)) }
    if rng.chance(0.3) { rng.shuffle(edit ports) }
  }
}

fn trade(edit connector: Text, one: Text, other: Text) {
  if connector == one { connector = other } else if connector == other { connector = one }
}

// A change that calls for nothing new, but that what's installed may not stand.
pub fn tighten(edit rng: Rng, edit room: Room) {
  ids = rng.sample(room.device_ids(), 2)
  edit device = room.devices[ids[0]]
  match rng.below(9) {
    0 => device.height += 1
    1 => device.weight += 60_000
    2 => device.power *= 3
    3 => device.supplies = min(device.supplies, 1)
    4 => device.plug = "C19"
    5 => device.pin = Pin {
      rack: rng.below(room.racks.size),
      bottom: if rng.chance(0.5) { 1 } else { none },
    }
    6 => room.pairs.push(Pair { first: ids[0], second: ids[1] })
    7 => room.cabling.slack_percent += 10
    else => room.capacity_a /= 4
  }
}

// As someone might write it down: incomplete, in any order, and with cables either way round.
pub fn from_memory(edit rng: Rng, room: Room, record: [Words]) -> List<Words> {
  missed = room.devices.map(device => device.name).filter(_ => rng.chance(0.2))
  var lines = List<Words>()
  for words in record {
    if words.any(word => missed.has(word)) or (words[0] != "mounted" and rng.chance(0.2)) {
      continue
    }

    lines.push(if rng.chance(0.5) { turned(words) } else { words })
  }

  rng.shuffle(edit lines)
  lines
}

pub fn forget_some_connectors(edit rng: Rng, edit record: List<Words>) {
  record = record.map(words => if rng.chance(0.5) { without_connector(words) } else { words })
}

// Changes one line's place or socket, or the direction of its stops.
pub fn misrecord(edit rng: Rng, room: Room, edit words: Words) {
  is_number = rng.chance(0.5)
  match (words[0], is_number) {
    ("mounted", true) => words[3] = "at={1 + rng.below(16)}"
    ("mounted", false) => words[2] = "rack=R{rng.below(room.racks.size)}"
    ("cord", true) => words[3] = "outlet={1 + rng.below(3)}"
    ("cord", false) => (words[2], words[3]) = ("strip=P{rng.below(room.strips.size)}", "outlet=1")
    (_, true) => {
      lowest =
        device_named(room, words[1]).ports.find(connector_of(room, words)) else panic("it has one")
      words[ports_at(words)] = "ports={lowest + 1},{ends(words)[1].1}"
    }
    (_, false) => words[3..ports_at(words)].reverse()
  }
}
