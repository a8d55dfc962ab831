// A plain model of --keep and --reuse, which shares no code with them. Where a function takes
// `built`, the old connectors come from the room as it was built, which the program isn't shown.
import ./printouts { Printout }
import ./record_lines {
  Words, connector_of, device_named, ends, is_as_long, is_connector, setting, sockets_of, things,
  with_connector,
}
import ./rooms { Room }
import ./statements { Mistake }

// What the program printed and saved.
pub data Outcome {
  taken_out: List<Words>,
  put_in: List<Words>,
  saved: List<Words>,
  printout: Printout,

  // These two are from the report with --reuse.
  reused: List<Words>,
  reusing_printout: Printout,
}

pub fn check_outcome(built: Room, room: Room, record: [Words], outcome: Outcome) {
  staying = record.filter(words => not outcome.taken_out.has(words))
  expect staying.all(
    words => words[0] == "mounted" or fits(room, words, connector_of(built, words))
  )
  expect outcome.taken_out == expected_take_out(built, room, record)
  expect things(outcome.saved)
    == things((staying + outcome.put_in).map(words => with_connector(room, words)))
  expect outcome.put_in == outcome.saved.filter(words => outcome.put_in.has(words))
  check_shopping(room, outcome.put_in, outcome.printout)
  check_reuse(built, room, outcome)
  check_ports(room, staying, outcome.put_in)
}

// Whether a cord or a cable with this connector would plug into its devices.
fn fits(room: Room, words: Words, connector: Text) -> Bool {
  if words[0] == "cord" { return device_named(room, words[1]).plug == connector }
  ends(words).all(((name, port)) => device_named(room, name).ports.get(port - 1) == connector)
}

// A device that has left the room goes, with its cords and cables. So does a cord or a cable that
// no longer plugs in, and a cable for which the earlier ones have left no link to serve.
fn expected_take_out(built: Room, room: Room, record: [Words]) -> List<Words> {
  names = room.devices.map(device => device.name)
  var unserved =
    room.links.map(link => ([names[link.from], names[link.to]].sorted(), link.connector))
  record.filter(words => {
    if not names.has(words[1]) { return true }
    if words[0] == "mounted" { return false }
    connector = connector_of(built, words)
    if words[0] == "cord" { return not fits(room, words, connector) }
    at = unserved.find((words[1..3].sorted(), connector)) else return true
    if not fits(room, words, connector) { return true }
    _ = unserved.remove(at)
    false
  })
}

fn check_shopping(room: Room, lines: [Words], printout: Printout) {
  needed = lines.filter(words => words[0] != "mounted").map(words => {
    purpose = if words[0] == "cord" { "power cord" } else { "network cable" }
    "{connector_of(room, words)} {purpose} {setting(words, "length")}"
  })

  bought = printout.purchases.flat_map(row => {
    List.filled(row.count, "{row.item} {F64(row.length) / 1000.0}m")
  })

  expect bought.sorted() == needed.sorted()
}

fn check_reuse(built: Room, room: Room, outcome: Outcome) {
  names = room.devices.map(device => device.name)
  var spares = outcome.taken_out.filter(words => {
    words[0] == "cord" or words.any(is_connector) or names.has(words[1]) or names.has(words[2])
  })

  var matches = List<Words>(), unmatched = List<Words>()
  for words in outcome.put_in {
    first = spares.find_where(spare => {
      is_as_long(spare, words) and connector_of(built, spare) == connector_of(room, words)
    })

    if first is some(at) {
      matches.push(spares.remove(at) + ["->"] + words)
    } else {
      unmatched.push(words)
    }
  }

  expect outcome.reused == matches
  check_shopping(room, unmatched, outcome.reusing_printout)
  expect outcome.reusing_printout.purchases.all(row => row.count > 0)
}

fn check_ports(room: Room, staying: [Words], put_in: [Words]) {
  var used = Set.of(staying.filter(words => words[0] == "cable").flat_map(words => ends(words)))
  for (name, port) in put_in.filter(words => words[0] == "cable").flat_map(words => ends(words)) {
    ports = device_named(room, name).ports
    expect every lower in 1..port {
      used.has((name, lower)) or ports[lower - 1] != ports[port - 1]
    }

    used.add((name, port))
  }
}

// The refusal of the first line that uses an earlier one's socket.
pub fn first_clash(record: [Words]) -> Mistake? {
  for at, words in record {
    for socket in sockets_of(words) {
      earlier = record[..at].find_where(other => sockets_of(other).has(socket)) else continue
      return Mistake { line: at + 1, message: "{socket} is already used on line {earlier + 1}" }
    }
  }

  none
}
