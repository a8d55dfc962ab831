// Reads and rewrites a record's lines as plain words, so that tests needn't trust the program's
// reader.
import ./rooms { Device, Room }

pub type Words = List<Text>

pub fn lines_of(text: Str) -> List<Words> {
  text.lines()
    .filter(line => line != "" and line != "None.")
    .map(line => line.words().map(word => Text(word)))
}

pub fn text_of(lines: [Words]) -> Text { lines.map(words => words.join(" ")).join("\n") }

pub fn setting(words: Words, key: Str) -> Text {
  word = words.first_where(each => each.starts_with("{key}=")) else panic("there's no {key}=")
  word[key.size + 1..]
}

// The device and the port at each end of a cable.
pub fn ends(cable: Words) -> List<(Text, Int)> {
  ports = setting(cable, "ports").split(',').filter_map(port => port.to_int())
  [(cable[1], ports[0]), (cable[2], ports[1])]
}

// The position of a cable's `ports=`, which follows its stops.
pub fn ports_at(cable: Words) -> Int {
  cable.find_where(word => word.starts_with("ports=")) else panic("there's no ports=")
}

pub fn sockets_of(words: Words) -> List<Text> {
  match words[0] {
    "cord" => ["outlet {setting(words, "outlet")} of {setting(words, "strip")}"]
    "cable" => ends(words).map(((name, port)) => "port {port} of {name}")
    else => []
  }
}

pub fn turned(words: Words) -> Words {
  if words[0] != "cable" { return words }
  start: Words = ["cable", words[2], words[1]]
  ports: Words = ["ports={ends(words)[1].1},{ends(words)[0].1}"]
  start + words[3..ports_at(words)].reversed() + ports + words[ports_at(words) + 1..]
}

// The same for any order of the lines, and either direction of a cable.
pub fn things(lines: [Words]) -> List<Words> {
  lines.map(words => if turned(words) < words { turned(words) } else { copy words }).sorted()
}

pub fn is_as_long(one: Words, other: Words) -> Bool {
  one[0] != "mounted" and one[0] == other[0] and setting(one, "length") == setting(other, "length")
}

pub fn is_connector(word: Str) -> Bool { word.starts_with("plug=") or word.starts_with("type=") }

pub fn without_connector(words: Words) -> Words { words.filter(word => not is_connector(word)) }

// The line as it's saved, which ends with the connector that the room gives it.
pub fn with_connector(room: Room, words: Words) -> Words {
  if words[0] == "mounted" { return words }
  key = if words[0] == "cord" { "plug" } else { "type" }
  without_connector(words) + ["{key}={connector_of(room, words)}"]
}

pub fn connector_of(room: Room, words: Words) -> Text {
  device = device_named(room, words[1])
  if words[0] == "cord" { device.plug } else { device.ports[ends(words)[0].1 - 1] }
}

pub fn device_named(room: Room, name: Str) -> Device {
  room.devices.first_where(device => device.name == name) else panic("there's no {name}")
}
