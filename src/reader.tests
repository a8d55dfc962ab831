import ./random_rooms { file_for, random_room }
import ./samples { office_bytes }

const start = """
  feed A capacity=3000W
  feed B capacity=2000W
  rack R1 height=10U rise=0.3m
  device sw height=1U weight=5kg power=90W supplies=1 ports=2xrj45
  """

test "a room is read, whatever the order of its lines" {
  room = read_room("""
    link db sw type=rj45 count=2
    pair sw db
    tray R1 door length=2.5m
    strip P rack=R1 feed=B capacity=900W outlets=1xC19 from=3
    device db height=2U weight=20.5kg power=400W supplies=2 plug=C19 rack=R1 at=9
    junction door
    stock rj45 2m 0.5m
    cabling slack=15%
    {start}
    """)
  expect room.capacity(:a) == 3000 and room.capacity(:b) == 2000
  expect room.racks == [Rack { name: "R1", height: 10, rise: 300, max_weight: none }]
  expect room.strips
    == [Strip { name: "P", rack: 0, feed: :b, capacity: 900, outlets: ["C19"], from: 3, to: 10 }]
  expect room.trays == [Tray { from: :rack(0), to: :junction(0), length: 2500 }]
  expect room.devices[0] == Device {
    name: "db",
    height: 2,
    weight: 20_500,
    power: 400,
    supplies: 2,
    plug: "C19",
    ports: [],
    pin: Pin { rack: 0, bottom: 9 },
  }

  expect room.links == List.filled(2, Link { from: 0, to: 1, connector: "rj45" })
  expect room.pairs == [Pair { first: 1, second: 0 }]
  expect room.stock_of("rj45") == [2000, 500] and room.stock_of("sfp").is_empty()
  expect room.cabling == rooms.Cabling { slack_percent: 15, lead: 500 }
}

test "every limit and name in a file is read as it was written" (seed: Int) {
  room = random_room(seed)
  expect read_room(file_for(room)) == room
}

test "one more tray is refused exactly if its ends are already joined" (seed: Int) {
  room = random_room(seed)
  (file, names) = (file_for(room), room.racks.map(rack => rack.name) + room.junctions)
  joined = room.trays.map(tray => [room.name_of(tray.from), room.name_of(tray.to)].sorted())
  for from in names {
    for to in names.filter(name => name != from) {
      longer = "{file}\ntray {from} {to} length=1m"
      if joined.has([from, to].sorted()) {
        message = "there's already a tray between {from} and {to}"
        expect read_room(longer) fails mistake
          and mistake == Mistake { line: longer.lines().size, message }
      } else {
        expect read_room(longer).trays.size == room.trays.size + 1
      }
    }
  }
}

test "settings that are left out have the defaults that the README gives" {
  room = read_room("{start}\nstrip P rack=R1 feed=A capacity=1W outlets=1xC13")
  expect room.cabling == rooms.Cabling { slack_percent: 10, lead: 500 }
  expect (room.strips[0].from, room.strips[0].to) == (1, 10)
  expect room.devices[0].plug == "C13"
}

const panel = "device p height=2U weight=1kg"

const mistakes: List<(Text, Text)> = [
  ("feed C capacity=1W", "a feed is A or B, not C"),
  ("feed A capacity=1W", "there's already a feed named A"),
  ("rack R1 height=1U rise=0m", "there's already a rack named R1"),
  ("rack R2 height=1U", "rack needs rise="),
  ("rack R2 height=1U rise=0m max-wieght=1kg", "rack has no setting max-wieght="),
  ("rack R2 height=0U", "height=0U: expected a height such as 2U, up to 100U"),
  ("strip P rack=R1 to=11", "from= and to= have to run upward within units 1 to 10"),
  ("strip P rack=R1 from=101", "from= and to= have to run upward within units 1 to 10"),
  ("tray R1 R2 length=1m", "there's no rack or junction named R2"),
  ("{panel} power=5W", "device needs supplies="),
  ("{panel} power=0W at=1", "at= needs rack= too"),
  ("{panel} power=0W rack=R1 at=10", "it would stick out of the top of R1"),
  ("{panel} power=0W rack=R1 at=1000000", "it would stick out of the top of R1"),
  ("link sw db type=rj45", "there's no device named db"),
  ("pair sw sw", "pair takes two different names"),
  ("stock rj45 3ft", "3ft: expected a length such as 1.5m, up to 1,000 m"),
  ("stock rj45", "stock takes a connector and its lengths"),
  ("{panel} power=5W supplies=0", "supplies= is 1 or 2, or is left out along with power=0W"),
  ("tray R1 J length=1m\njunction R1\njunction J", "R1 is both a rack and a junction"),
  ("cabling 20%", "cabling takes only settings"),
  ("cabling slack=20", "slack=20: expected a whole percentage such as 10%, up to 100%"),
]

test "a mistake is reported with its line" {
  for (line, message) in mistakes {
    expect read_room("{start}\n{line}") fails mistake and mistake == Mistake { line: 5, message }
  }
}

test "both feeds have to be declared" {
  expect read_room("feed A capacity=1W") fails Mistake {
    line: none,
    message: "add a line such as: feed B capacity=7400W",
  }
}

test "a second cabling line can't quietly lower the slack" {
  expect read_room("{start}\ncabling slack=20%\ncabling slack=0%") fails Mistake {
    line: 6,
    message: "cabling is given twice",
  }
}

test "a damaged file is read or refused, and never crashes the reader" (position: u16, byte: u8?) {
  var input = copy office_bytes
  index = Int(position) % input.size
  if byte is some(new_byte) { input[index] = new_byte } else { input.truncate(index) }
  _ = read_room(input.utf8_lossy()) catch _ {}
}
