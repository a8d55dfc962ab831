// The limits that README.md lists. They're written out here, and not taken from the program.
import random
import ./planner
import ./random_rooms { file_for, random_room }
import ./reader
import ./report
import ./rooms { Room }
import ./statements { Mistake }

const start = """
  feed A capacity=1W
  rack R height=100U rise=0m
  junction J
  device x height=1U weight=1kg power=0W
  device y height=1U weight=1kg power=0W
  """

// Each of the lines has a _ in the place of the number.
data Limit { most: Int, unit: Text, shown: Text, lines: List<Text> }

const limits: List<Limit> = [
  Limit {
    most: 100,
    unit: "U",
    shown: "100U",
    lines: ["rack S height=_ rise=0m", "device z height=_ weight=1kg power=0W"],
  },
  Limit {
    most: 10_000,
    unit: "kg",
    shown: "10,000 kg",
    lines: ["rack S height=1U rise=0m max-weight=_", "device z height=1U weight=_ power=0W"],
  },
  Limit {
    most: 1000,
    unit: "m",
    shown: "1,000 m",
    lines: ["rack S height=1U rise=_", "tray R J length=_", "cabling lead=_", "stock sfp 1m _ 2m"],
  },
  Limit { most: 100, unit: "%", shown: "100%", lines: ["cabling slack=_"] },
  Limit {
    most: 10_000,
    unit: "",
    shown: "10,000",
    lines: [
      "link x y type=sfp count=_",
      "device z height=1U weight=1kg power=0W ports=10000xsfp,_xsfp",
      "strip P rack=R feed=A capacity=1W outlets=_xC13,10000xC19",
    ],
  },
  Limit {
    most: 1_000_000,
    unit: "W",
    shown: "1,000,000",
    lines: [
      "device z height=1U weight=1kg power=_ supplies=1",
      "strip P rack=R feed=A capacity=_ outlets=1xC13",
    ],
  },
]

fn read_with(line: Str, value: Str) -> Room {
  reader.read_room("{start}\n{line.replace("_", value)}\nfeed B capacity=1000000W")
}

test "a value at its limit is read, and any above it is refused with the line, value and limit" {
  limit = each(limits)
  line = each(limit.lines)
  _ = read_with(line, "{limit.most}{limit.unit}")

  number = each("{limit.most}.001", "{limit.most + 1}", "{limit.most * 100}", "9".repeat(30))
  value = "{number}{limit.unit}"
  expect read_with(line, value) fails Mistake { line: 6, message }
    and message.contains(value)
    and message.ends_with("up to {limit.shown}")
}

// A random room in which some of the quantities have been raised to their limits.
fn room_at_limits(seed: Int) -> Room {
  var rng = random.new(seed), room = random_room(seed)
  (room.capacity_a, room.capacity_b) = (1_000_000, 1_000_000)
  if rng.chance(0.5) { room.cabling.slack_percent = 100 }
  if rng.chance(0.1) { room.cabling.lead = 1_000_000 }
  for _, edit lengths in room.stock { lengths.push(1_000_000) }
  for edit tray in room.trays {
    if rng.chance(0.1) { tray.length = 1_000_000 }
  }

  for edit strip in room.strips {
    if rng.chance(0.8) { strip.capacity = 1_000_000 }
  }

  for edit rack in room.racks {
    rack.height = 100
    if rng.chance(0.1) { rack.rise = 1_000_000 }
    rack.max_weight = if rng.chance(0.3) { 10_000_000 } else { none }
  }

  for edit device in room.devices {
    if rng.chance(0.1) and device.pin is none { device.height = 100 }
    if rng.chance(0.5) { device.weight = 10_000_000 }
    if rng.chance(0.1) and device.supplies > 0 { device.power = 1_000_000 }
  }

  room
}

fn report_at_limits(seed: Int) -> Text? {
  room = reader.read_room(file_for(room_at_limits(seed)))
  plan = planner.plan_room(room) catch _ { return none }
  report.render(room, plan)
}

test "a room at the limits gets a plan or a reason, and never a crash" (seed: Int) {
  _ = report_at_limits(seed)
}

test "rooms at the limits get both answers" {
  expect 5 <= List.filled_by(30, seed => report_at_limits(seed)).count(text => text is none) <= 25
}
