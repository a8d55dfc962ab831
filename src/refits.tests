// Saves random rooms, changes them and plans them again. The records and the lists of changes are
// compared as text, without the program's reader.
import random { Rng }
import ./keeping
import ./planner { NoPlan }
import ./printouts { Printout }
import ./random_rooms { random_room }
import ./read_back
import ./records
import ./report { Changes }
import ./rooms { Device, Pair, Pin, Room }
import ./statements { Mistake }

type Words = List<Text>

fn lines_of(text: Str) -> List<Words> {
  text.lines()
    .filter(line => line != "" and line != "None.")
    .map(line => line.words().map(word => Text(word)))
}

fn text_of(lines: [Words]) -> Text { lines.map(words => words.join(" ")).join("\n") }

fn setting(words: Words, key: Str) -> Text {
  word = words.first_where(each => each.starts_with("{key}=")) else panic("there's no {key}=")
  word[key.size + 1..]
}

fn device_named(room: Room, name: Str) -> Device {
  room.devices.first_where(device => device.name == name) else panic("there's no {name}")
}

// The device and the port at each end of a cable.
fn ends(cable: Words) -> List<(Text, Int)> {
  ports = setting(cable, "ports").split(',').filter_map(port => port.to_int())
  [(cable[1], ports[0]), (cable[2], ports[1])]
}

// The position of a cable's `ports=`, which follows its stops.
fn ports_at(cable: Words) -> Int {
  cable.find_where(word => word.starts_with("ports=")) else panic("there's no ports=")
}

fn turned(words: Words) -> Words {
  if words[0] != "cable" { return words }
  start: Words = ["cable", words[2], words[1]]
  ports: Words = ["ports={ends(words)[1].1},{ends(words)[0].1}"]
  start + words[3..ports_at(words)].reversed() + ports + words[ports_at(words) + 1..]
}

fn is_connector(word: Str) -> Bool { word.starts_with("plug=") or word.starts_with("type=") }

fn without_connector(words: Words) -> Words { words.filter(word => not is_connector(word)) }

// The line as it's saved, which ends with the connector that the room gives it.
fn with_connector(room: Room, words: Words) -> Words {
  if words[0] == "mounted" { return words }
  key = if words[0] == "cord" { "plug" } else { "type" }
  without_connector(words) + ["{key}={connector_of(room, words)}"]
}

// The same for any order of the lines, and either direction of a cable.
fn things(lines: [Words]) -> List<Words> {
  lines.map(words => if turned(words) < words { turned(words) } else { copy words }).sorted()
}

fn first_record(room: Room) -> List<Words>? {
  plan = planner.plan_room(room) catch _ { return none }
  lines_of(records.record_of(room, plan))
}

data Outcome {
  taken_out: List<Words>,
  put_in: List<Words>,
  saved: List<Words>,
  printout: Printout,

  // These two are from the report with --reuse.
  reused: List<Words>,
  reusing_printout: Printout,
}

fn plan_again(room: Room, record: [Words], seed: Int) -> Outcome {
  refit = keeping.keep(room, text_of(record))
  plan = planner.plan_room(refit.room, seed)
  text = report.render(refit.room, plan, Changes { taken_out: refit.taken_out })
  (layout, some(changes)) = text.cut_text("Take out\n========\n") else panic("no Take out")
  (taken_out, some(rest)) = changes.cut_text("Put in\n======\n") else panic("no Put in")
  (put_in, some(shopping)) = rest.cut_text("Shopping list") else panic("no Shopping list")
  printout = printouts.read_printout("{layout}Shopping list{shopping}")
  read_back.check_layout(room, plan, printout)
  saved = lines_of(records.record_of(refit.room, plan))

  reusing =
    report.render(refit.room, plan, Changes { taken_out: refit.taken_out, is_reusing: true })
  (unchanged, some(ending)) = reusing.cut_text("Reuse\n=====\n") else panic("no Reuse")
  (reused, some(shorter)) = ending.cut_text("Shopping list") else panic("no Shopping list")
  expect "{unchanged}Shopping list{shopping}" == text
  Outcome {
    taken_out: lines_of(taken_out),
    put_in: lines_of(put_in),
    saved,
    printout,
    reused: lines_of(reused),
    reusing_printout: printouts.read_printout("{layout}Shopping list{shorter}"),
  }
}

test "keeping a record just saved changes nothing, with any seed" (
  seed: Int,
  other: Int,
  is_sold_out: Bool,
) {
  var room = random_room(seed)
  plan = planner.plan_room(room) catch _ { return }
  record = records.record_of(room, plan)
  if is_sold_out { room.stock = Map() }
  expect planner.plan_room(keeping.keep(room, record).room, other) == plan

  outcome = plan_again(room, lines_of(record), other)
  expect outcome.taken_out == [] and outcome.put_in == [] and outcome.saved == lines_of(record)
  expect outcome.printout.purchases == [] and outcome.printout.noted_racks == []
}

// As someone might write it down: incomplete, in any order, and with cables either way round.
fn from_memory(edit rng: Rng, room: Room, record: [Words]) -> List<Words> {
  missed = room.devices.map(device => device.name).filter(_ => rng.chance(0.2))
  var lines = List<Words>()
  for words in record {
    if words.any(word => missed.has(word)) or (words[0] != "mounted" and rng.chance(0.2)) {
      continue
    }

    lines.push(if rng.chance(0.5) { turned(words) } else { words })
  }

  rng.shuffle(edit lines)
  lines
}

// Whether a cord or a cable with this connector would plug into its devices.
fn fits(room: Room, words: Words, connector: Text) -> Bool {
  if words[0] == "cord" { return device_named(room, words[1]).plug == connector }
  ends(words).all(((name, port)) => device_named(room, name).ports.get(port - 1) == connector)
}

// What the ticket says goes. Here and below, the old connectors come from the room as it was built,
// which the program isn't shown.
fn expected_take_out(built: Room, room: Room, record: [Words]) -> List<Words> {
  names = room.devices.map(device => device.name)
  var unserved =
    room.links.map(link => ([names[link.from], names[link.to]].sorted(), link.connector))
  record.filter(words => {
    if not names.has(words[1]) { return true }
    if words[0] == "mounted" { return false }
    connector = connector_of(built, words)
    if words[0] == "cord" { return not fits(room, words, connector) }
    at = unserved.find((words[1..3].sorted(), connector)) else return true
    if not fits(room, words, connector) { return true }
    _ = unserved.remove(at)
    false
  })
}

fn connector_of(room: Room, words: Words) -> Text {
  device = device_named(room, words[1])
  if words[0] == "cord" { device.plug } else { device.ports[ends(words)[0].1 - 1] }
}

fn check_shopping(room: Room, lines: [Words], printout: Printout) {
  needed = lines.filter(words => words[0] != "mounted").map(words => {
    purpose = if words[0] == "cord" { "power cord" } else { "network cable" }
    "{connector_of(room, words)} {purpose} {setting(words, "length")}"
  })

  bought = printout.purchases.flat_map(row => {
    List.filled(row.count, "{row.item} {F64(row.length) / 1000.0}m")
  })

  expect bought.sorted() == needed.sorted()
}

fn is_as_long(one: Words, other: Words) -> Bool {
  one[0] != "mounted" and one[0] == other[0] and setting(one, "length") == setting(other, "length")
}

fn check_reuse(built: Room, room: Room, outcome: Outcome) {
  names = room.devices.map(device => device.name)
  var spares = outcome.taken_out.filter(words => {
    words[0] == "cord" or words.any(is_connector) or names.has(words[1]) or names.has(words[2])
  })

  var matches = List<Words>(), unmatched = List<Words>()
  for words in outcome.put_in {
    first = spares.find_where(spare => {
      is_as_long(spare, words) and connector_of(built, spare) == connector_of(room, words)
    })

    if first is some(at) {
      matches.push(spares.remove(at) + ["->"] + words)
    } else {
      unmatched.push(words)
    }
  }

  expect outcome.reused == matches
  check_shopping(room, unmatched, outcome.reusing_printout)
  expect outcome.reusing_printout.purchases.all(row => row.count > 0)
}

fn check_ports(room: Room, staying: [Words], put_in: [Words]) {
  var used = Set.of(staying.filter(words => words[0] == "cable").flat_map(words => ends(words)))
  for (name, port) in put_in.filter(words => words[0] == "cable").flat_map(words => ends(words)) {
    ports = device_named(room, name).ports
    expect every lower in 1..port {
      used.has((name, lower)) or ports[lower - 1] != ports[port - 1]
    }

    used.add((name, port))
  }
}

// Two connectors may trade places throughout the room, and devices lose or renumber their ports.
fn rewire(edit rng: Rng, edit room: Room) {
  if rng.chance(0.5) {
    for edit strip in room.strips {
      for edit outlet in strip.outlets { trade(edit outlet, "C13", "C19") }
    }

    for edit device in room.devices { trade(edit device.plug, "C13", "C19") }
  }

  if rng.chance(0.5) {
    for edit link in room.links { trade(edit link.connector, "rj45", "sfp") }
    for edit device in room.devices {
      for edit port in device.ports { trade(edit port, "rj45", "sfp") }
    }
  }

  for id in room.device_ids() {
    used = room.links.filter(link => link.from == id or link.to == id).map(link => link.connector)
    edit ports = room.devices[id].ports
    if rng.chance(0.3) { ports.retain(port => used.has(port)) }
    if rng.chance(0.3) { rng.shuffle(edit ports) }
  }
}

fn trade(edit connector: Text, one: Text, other: Text) {
  if connector == one { connector = other } else if connector == other { connector = one }
}

// Devices are replaced by their twins and links are dropped, so the old layout would still do.
// With `has_few_lengths`, unlike cords and cables are often equally long. `is_rewired` needs that,
// so that every connector has the same stock.
fn checked_change(seed: Int, has_few_lengths: Bool = false, is_rewired: Bool = false) -> Outcome? {
  var rng = random.new(seed), room = random_room(seed)
  if has_few_lengths {
    for connector in room.stock.keys() { room.stock[connector] = [1000, 2500, 15_000] }
  }

  var record = from_memory(edit rng, room, try first_record(room))
  built = copy room
  room.links.retain(_ => rng.chance(0.8))
  for edit device in room.devices {
    if rng.chance(0.2) { device.name += "-mk2" }
  }

  // Only a line that names its connector can be trusted once the sockets have changed.
  if is_rewired {
    rewire(edit rng, edit room)
  } else {
    record = record.map(words => if rng.chance(0.5) { without_connector(words) } else { words })
  }

  outcome = plan_again(room, record, seed)
  staying = record.filter(words => not outcome.taken_out.has(words))
  expect staying.all(
    words => words[0] == "mounted" or fits(room, words, connector_of(built, words))
  )
  expect outcome.taken_out == expected_take_out(built, room, record)
  expect things(outcome.saved)
    == things((staying + outcome.put_in).map(words => with_connector(room, words)))
  expect outcome.put_in == outcome.saved.filter(words => outcome.put_in.has(words))
  check_shopping(room, outcome.put_in, outcome.printout)
  check_reuse(built, room, outcome)
  check_ports(room, staying, outcome.put_in)
  outcome
}

test "taking out and putting in what's listed turns the old record into the new" (seed: Int) {
  _ = checked_change(seed)
}

test "random changes keep, take out and put in every kind of thing" {
  outcomes = List.filled_by(20, seed => seed).filter_map(seed => checked_change(seed))
  for kind in ["mounted", "cord", "cable"] {
    expect outcomes.any(each => {
      each.taken_out.any(words => words[0] == kind)
        and 0
          < each.put_in.count(words => words[0] == kind)
          < each.saved.count(words => words[0] == kind)
    })
  }
}

test "what's put in is reused if it can be, and otherwise bought" (seed: Int) {
  _ = checked_change(seed, has_few_lengths: true)
}

test "random changes reuse cords and cables, and pass over some of the right length" {
  outcomes =
    List.filled_by(20, seed => seed).filter_map(seed => checked_change(seed, has_few_lengths: true))
  for kind in ["cord", "cable"] {
    expect outcomes.any(each => each.reused.count(words => words[0] == kind) >= 2)
  }

  expect outcomes.any(each => {
    reused = text_of(each.reused)
    left = each.taken_out.filter(words => not reused.contains(words.join(" ")))
    bought = each.put_in.filter(words => not reused.contains(words.join(" ")))
    left.any(spare => bought.any(words => is_as_long(spare, words)))
  })
}

test "whatever happens to the sockets, what's kept or reused plugs in" (seed: Int) {
  _ = checked_change(seed, has_few_lengths: true, is_rewired: true)
}

test "rewired rooms lose cords and cables from devices that stay, and reuse some of them" {
  outcomes = List
    .filled_by(20, seed => seed)
    .filter_map(seed => checked_change(seed, has_few_lengths: true, is_rewired: true))
  for kind in ["cord", "cable"] {
    expect outcomes.any(each => {
      gone = each.taken_out.filter(words => words[0] == "mounted").map(words => words[1])
      each.reused.any(words => words[0] == kind and not words[1..3].any(name => gone.has(name)))
    })
  }
}

// A change that calls for nothing new, but that what's installed may not stand.
fn tighten(edit rng: Rng, edit room: Room) {
  ids = rng.sample(room.device_ids(), 2)
  edit device = room.devices[ids[0]]
  match rng.below(9) {
    0 => device.height += 1
    1 => device.weight += 60_000
    2 => device.power *= 3
    3 => device.supplies = min(device.supplies, 1)
    4 => device.plug = "C19"
    5 => device.pin = Pin {
      rack: rng.below(room.racks.size),
      bottom: if rng.chance(0.5) { 1 } else { none },
    }
    6 => room.pairs.push(Pair { first: ids[0], second: ids[1] })
    7 => room.cabling.slack_percent += 10
    else => room.capacity_a /= 4
  }
}

// Changes one line's place or socket, or the direction of its stops.
fn misrecord(edit rng: Rng, room: Room, edit words: Words) {
  is_number = rng.chance(0.5)
  match (words[0], is_number) {
    ("mounted", true) => words[3] = "at={1 + rng.below(16)}"
    ("mounted", false) => words[2] = "rack=R{rng.below(room.racks.size)}"
    ("cord", true) => words[3] = "outlet={1 + rng.below(3)}"
    ("cord", false) => (words[2], words[3]) = ("strip=P{rng.below(room.strips.size)}", "outlet=1")
    (_, true) => {
      lowest =
        device_named(room, words[1]).ports.find(connector_of(room, words)) else panic("it has one")
      words[ports_at(words)] = "ports={lowest + 1},{ends(words)[1].1}"
    }
    (_, false) => words[3..ports_at(words)].reverse()
  }
}

fn sockets_of(words: Words) -> List<Text> {
  match words[0] {
    "cord" => ["outlet {setting(words, "outlet")} of {setting(words, "strip")}"]
    "cable" => ends(words).map(((name, port)) => "port {port} of {name}")
    else => []
  }
}

// The refusal of the first line that uses an earlier one's socket.
fn first_clash(record: [Words]) -> Mistake? {
  for at, words in record {
    for socket in sockets_of(words) {
      earlier = record[..at].find_where(other => sockets_of(other).has(socket)) else continue
      return Mistake { line: at + 1, message: "{socket} is already used on line {earlier + 1}" }
    }
  }

  none
}

// Returns whether it's refused. The planner panics if a plan fails the safety check.
fn is_refused_when_disturbed(seed: Int) -> Bool {
  var rng = random.new(seed), room = random_room(seed)
  saved = first_record(room) else return false

  // A cord that named its plug would be replaced if its device got another.
  var record = saved.map(words => without_connector(words))
  at = rng.below(record.size)
  if rng.chance(0.5) {
    tighten(edit rng, edit room)
  } else {
    misrecord(edit rng, room, edit record[at])
  }

  if first_clash(record) is some(clash) {
    expect keeping.keep(room, text_of(record)) fails mistake and mistake == clash
    return true
  }

  outcome = plan_again(room, record, seed) catch NoPlan.impossible(_) { return true }
  expect outcome.taken_out == []
    and outcome.put_in == []
    and things(outcome.saved) == things(record.map(words => with_connector(room, words)))
  false
}

test "with nothing new, a room is kept whole or refused before any search" (seed: Int) {
  _ = is_refused_when_disturbed(seed)
}

test "disturbed rooms get both answers" {
  expect 8 <= List.filled_by(40, seed => seed).count(seed => is_refused_when_disturbed(seed)) <= 28
}
