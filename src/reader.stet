// Turns a room file into a Room. A statement may use a name that's declared further down.
import ./measures { Number, Units }
import ./rooms { Device, Feed, Link, Pair, Pin, Point, Rack, RackId, Room, Strip, Supplies, Tray }
import ./statements { Keyword, Mistake, Statement }

type Reader {
  room: Room = Room {},
  ids: Map<(Keyword, Text), Size> = Map(),
  hops: Set<(Point, Point)> = Set(),  // the ends of each tray
  has_cabling: Bool = false,
}
  claim every tray in @room.trays { @hops.has((tray.from, tray.to)) }
  claim rooms.has_one_tray_per_hop(@room)

pub fn read_room(text: Str) -> Room {
  claim if succeeds { rooms.has_one_tray_per_hop(result) }

  var reader = Reader {}, found = statements.parse(text)
  found.sort_by(statement => Int(statement.keyword))
  for edit statement in found {
    reader.add(edit statement)
    statement.finish()
  }

  for feed in Feed.all {
    if not reader.ids.has((:feed, feed.label)) {
      fail Mistake { line: none, message: "add a line such as: feed {feed.label} capacity=7400W" }
    }
  }

  reader.room
}

fn Reader.add(edit self, edit statement: Statement) {
  match statement.keyword {
    :feed => @add_feed(edit statement)
    :rack => @add_rack(edit statement)
    :strip => @add_strip(edit statement)
    :junction => @room.junctions.push(@declare(statement, @room.junctions.size))
    :tray => @add_tray(edit statement)
    :device => @add_device(edit statement)
    :link => @add_links(edit statement)
    :pair => @add_pair(statement)
    :stock => @add_stock(statement)
    :cabling => @set_cabling(edit statement)
    :mounted | :cord | :cable => panic("a room file is only parsed into its own statements")
  }
}

// Gives the statement's name this id, and returns the name.
fn Reader.declare(edit self, statement: Statement, id: Size) -> Text {
  name = statement.name()
  if @ids.has((statement.keyword, name)) {
    fail statement.mistake("there's already a {statement.keyword.name} named {name}")
  }

  @ids[(statement.keyword, name)] = id
  name
}

fn Reader.look_up(self, statement: Statement, kind: Keyword, name: Str) -> Size {
  @ids.get((kind, name)) else fail statement.mistake("there's no {kind.name} named {name}")
}

fn feed_named(statement: Statement, name: Str) -> Feed {
  Feed.all.first_where(feed => feed.label == name)
    else fail statement.mistake("a feed is A or B, not {name}")
}

fn Reader.add_feed(edit self, edit statement: Statement) {
  feed = feed_named(statement, statement.name())
  _ = @declare(statement, Int(feed))
  match feed {
    :a => @room.capacity_a = statement.watts("capacity")
    :b => @room.capacity_b = statement.watts("capacity")
  }
}

fn Reader.add_rack(edit self, edit statement: Statement) {
  name = @declare(statement, @room.racks.size)
  @room.racks.push(Rack {
    name,
    height: statement.height("height"),
    rise: statement.length("rise"),
    max_weight: if statement.has("max-weight") { statement.weight("max-weight") } else { none },
  })
}

fn Reader.add_strip(edit self, edit statement: Statement) {
  name = @declare(statement, @room.strips.size)
  rack = @rack_setting(edit statement)
  height = @room.racks[rack].height
  from = if statement.has("from") { statement.number("from") } else { 1 }
  to = if statement.has("to") { statement.number("to") } else { height }
  if not from <= to <= height {
    fail statement.mistake("from= and to= have to run upward within units 1 to {height}")
  }

  feed_name = statement.text("feed")
  @room.strips.push(Strip {
    name,
    rack,
    feed: feed_named(statement, feed_name),
    capacity: statement.watts("capacity"),
    outlets: statement.sockets("outlets"),
    from,
    to,
  })
}

fn Reader.rack_setting(self, edit statement: Statement) -> RackId {
  name = statement.text("rack")
  @look_up(statement, :rack, name)
}

fn Reader.add_tray(edit self, edit statement: Statement) {
  (first, second) = statement.two_names()
  length = statement.length("length")
  (from, to) = (@point(statement, first), @point(statement, second))
  if @hops.has((from, to)) or @hops.has((to, from)) {
    fail statement.mistake("there's already a tray between {first} and {second}")
  }

  @hops.add((from, to))
  @room.trays.push(Tray { from, to, length })
}

fn Reader.point(self, statement: Statement, name: Str) -> Point {
  match (@ids.get((:rack, name)), @ids.get((:junction, name))) {
    (some(rack), none) => :rack(rack)
    (none, some(junction)) => :junction(junction)
    (none, none) => fail statement.mistake("there's no rack or junction named {name}")
    (some(_), some(_)) => fail statement.mistake("{name} is both a rack and a junction")
  }
}

fn Reader.add_device(edit self, edit statement: Statement) {
  name = @declare(statement, @room.devices.size)
  height = statement.height("height")
  power = statement.watts("power")
  pin = @pin(edit statement, height)
  @room.devices.push(Device {
    name,
    height,
    weight: statement.weight("weight"),
    power,
    supplies: if power > 0 or statement.has("supplies") { supplies(edit statement) } else { 0 },
    plug: if statement.has("plug") { statement.text("plug") } else { "C13" },
    ports: if statement.has("ports") { statement.sockets("ports") } else { [] },
    pin,
  })
}

fn supplies(edit statement: Statement) -> Supplies {
  match statement.text("supplies") {
    "1" => 1
    "2" => 2
    else => fail statement.mistake("supplies= is 1 or 2, or is left out along with power=0W")
  }
}

fn Reader.pin(self, edit statement: Statement, height: Units) -> Pin? {
  if not statement.has("rack") {
    if statement.has("at") { fail statement.mistake("at= needs rack= too") }
    return none
  }

  rack = @rack_setting(edit statement)
  bottom: Number? = if statement.has("at") { statement.number("at") } else { none }
  if (bottom else 1) + height - 1 > @room.racks[rack].height {
    fail statement.mistake("it would stick out of the top of {@room.racks[rack].name}")
  }

  Pin { rack, bottom: bottom.map(unit => Units(unit)) }
}

fn Reader.add_links(edit self, edit statement: Statement) {
  (from, to) = @two_devices(statement)
  connector = statement.text("type")
  count = if statement.has("count") { statement.count("count") } else { 1 }
  @room.links.grow_by(count, Link { from, to, connector })
}

fn Reader.add_pair(edit self, statement: Statement) {
  (first, second) = @two_devices(statement)
  @room.pairs.push(Pair { first, second })
}

fn Reader.two_devices(self, statement: Statement) -> (rooms.DeviceId, rooms.DeviceId) {
  (first, second) = statement.two_names()
  (@look_up(statement, :device, first), @look_up(statement, :device, second))
}

fn Reader.add_stock(edit self, statement: Statement) {
  if statement.words.size < 2 {
    fail statement.mistake("stock takes a connector and its lengths")
  }

  edit lengths = @room.stock.get_or_insert(statement.words[0], [])
  for word in statement.words[1..] {
    length = measures.parse_length(word) else fail statement.mistake(
      "{word}: expected a length such as 1.5m, {statements.length_limit}"
    )
    lengths.push(length)
  }
}

fn Reader.set_cabling(edit self, edit statement: Statement) {
  if not statement.words.is_empty() { fail statement.mistake("cabling takes only settings") }
  if @has_cabling { fail statement.mistake("cabling is given twice") }
  @has_cabling = true
  if statement.has("slack") { @room.cabling.slack_percent = statement.percent("slack") }
  if statement.has("lead") { @room.cabling.lead = statement.length("lead") }
}
