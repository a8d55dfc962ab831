import ./samples { room_with, with_kept }

fn passive(name: Str, height: Int, kilograms: Int, more: Str = "") -> Text {
  "device {name} height={height}U weight={kilograms}kg power=0W ports=24xsfp {more}"
}

fn plan_for(lines: [Str]) -> Plan { plan_room(room_with(lines.join("\n"))) }

fn Plan.racks(self) -> List<Size> { @placements.map(placement => placement.spot.rack) }

fn Plan.bottoms(self) -> List<Int> { @placements.map(placement => placement.spot.bottom) }

const two_racks = """
  rack R1 height=10U rise=0.2m
  rack R2 height=10U rise=0.2m
  tray R1 R2 length=1m
  strip A1 rack=R1 feed=A capacity=1000W outlets=4xC13
  strip B1 rack=R1 feed=B capacity=1000W outlets=4xC13
  strip A2 rack=R2 feed=A capacity=1000W outlets=4xC13
  strip B2 rack=R2 feed=B capacity=1000W outlets=4xC13
  stock C13 1m 2m
  stock sfp 2m 5m
  """

fn server(name: Str, watts: Int, supplies: Int) -> Text {
  "device {name} height=1U weight=9kg power={watts}W supplies={supplies} ports=9xsfp"
}

test "an empty room has an empty plan" {
  expect plan_for([]) == Plan { placements: [], cables: [] }
}

test "a rack is filled from the bottom, heaviest first" {
  plan = plan_for([
    "rack R height=42U rise=0m",
    passive("x", 1, 5),
    passive("y", 4, 60),
    passive("z", 2, 20),
  ])
  expect plan.bottoms() == [7, 1, 5]
}

test "a pair is split across racks and feeds, however many cables join it" {
  plan = plan_for([
    two_racks,
    server("x", 50, 1),
    server("y", 50, 1),
    "link x y type=sfp count=9",
    "pair x y",
  ])
  expect plan.racks().sorted() == [0, 1]
  expect plan.placements[0].only_feed() != plan.placements[1].only_feed()
  expect plan.cables.all(cable => cable.length == 5000 and cable.route == [0])
}

test "strips that would only cope while sharing the load aren't enough" {
  lines = [two_racks, server("x", 600, 2), server("y", 600, 2), server("z", 600, 2)]
  expect plan_for(lines) fails :not_found(faults)
    and faults.size == 2
    and faults.all(fault => fault.ends_with("is 200 W over capacity"))
}

test "racks can be filled to the last unit" {
  devices = List.filled_by(6, at => passive("d{at}", [5, 4, 4, 3, 2, 2][at], 10))
  racks = plan_for([two_racks, devices.join("\n")]).racks()
  expect racks[0] == racks[3] and racks[1] == racks[2]
}

test "each group of connected devices shares a rack, and the busiest groups are neighbors" {
  var lines: List<Text> = ["tray R0 R1 length=3m", "tray R1 R2 length=3m", "stock sfp 20m"]
  for group in 0..3 {
    lines.push("rack R{group} height=4U rise=0.2m")
    for member in 0..4 { lines.push(passive("d{group}{member}", 1, 10)) }
    for member in 1..4 {
      lines.push("link d{group}0 d{group}{member} type=sfp count=4")
    }
  }

  lines += ["link d00 d10 type=sfp", "link d00 d20 type=sfp"]
  groups = plan_for([lines.join("\n")]).racks().chunks(4).map(racks => Set.of(racks).keys())
  expect groups == [[1], [0], [2]] or groups == [[1], [2], [0]]
}

test "two heavy devices each get the bottom of a rack" {
  expect plan_for([two_racks, passive("x", 4, 80), passive("y", 4, 70)]).bottoms() == [1, 1]
}

test "a light device goes below a heavy one if that's the only way to fit" {
  plan = plan_for([
    "rack R height=6U rise=0m",
    passive("shelf", 1, 1, "rack=R at=2"),
    passive("heavy", 4, 60),
    passive("light", 1, 5),
  ])
  expect plan.bottoms() == [2, 3, 1]
}

test "a device is lifted just far enough for its cable to reach" {
  plan = plan_for([
    "rack R height=42U rise=0m",
    passive("switch", 1, 5, "rack=R at=42"),
    passive("storage", 4, 60),
    passive("server", 1, 9),
    "link server switch type=sfp",
    "stock sfp 2m",
  ])

  // Two leads and 18 units are 1.8 m, and with slack 1.98 m.
  expect plan.bottoms() == [42, 1, 25]
}

test "a heavy device stays down when the one above it has to be lifted" {
  plan = plan_for([
    "rack R height=24U rise=0m",
    passive("switch", 1, 5, "rack=R at=24"),
    passive("chassis", 10, 90),
    passive("server", 2, 30),
    "link server switch type=sfp",
    "stock sfp 1.7m",
  ])

  // Two leads and 12 units are 1.53 m, and with slack 1.69 m.
  expect plan.bottoms() == [24, 1, 13]
}

// Heights used to be rounded up before the slack was added, and then again after it.
test "a cable that reaches by less than a millimeter is long enough" {
  room = [
    "rack R height=3U rise=0m",
    passive("x", 2, 9),
    passive("y", 1, 9),
    "link x y type=sfp",
  ].join("\n")

  // Two leads and three units are 1133.35 mm, and with slack 1246.685 mm.
  expect plan_for([room, "stock sfp 1.247m"]).cables[0].length == 1247
  expect plan_for([room, "stock sfp 1.246m"]) fails :not_found(_)
}

// The planner would crash if the check were stricter than its own measuring.
test "a cable or a cord that's exactly as long as its path and slack passes the check" {
  plan = plan_for([
    "rack R height=20U rise=0m",
    "strip P rack=R feed=A capacity=900W outlets=1xC13 from=20",
    server("x", 900, 1) + " rack=R at=1",
    passive("y", 1, 9, "rack=R at=20"),
    "link x y type=sfp",
    "cabling slack=100%",
    "stock C13 2.778m",
    "stock sfp 3.778m",
  ])

  // Twenty units are exactly 889 mm.
  expect plan.placements[0].cord_a?.length == 2778 and plan.cables[0].length == 3778
}

// Its cord used to be measured over its whole height, wherever the outlet was.
test "a tall device reaches an outlet that's level with its middle" {
  plan = plan_for([
    "rack R height=10U rise=0m",
    "strip P rack=R feed=A capacity=900W outlets=10xC13",
    "device chassis height=10U weight=90kg power=900W supplies=1",
    "stock C13 {each("0.844m", "1m")}",
  ])

  // A lead and six units are 766.7 mm, and with slack 843.37 mm.
  expect plan.placements[0].cord_a?.outlet == 4
}

test "single-supply devices are balanced between the feeds" {
  servers = [400, 300, 200, 100].map(watts => server("s{watts}", watts, 1) + " rack=R1")
  room = room_with("{two_racks}\n{servers.join("\n")}")
  expect plan_room(room).peak_on_feed(room, :a) == 500
}

// A search from a random start gave up on rooms like this one.
test "full racks of servers that short cables tie to their switches" {
  var lines: List<Text> = ["stock sfp 2m 3m"]
  for rack in 0..5 {
    lines += ["rack R{rack} height=20U rise=0.3m", passive("switch{rack}", 1, 5)]
    if rack > 0 { lines.push("tray R{rack - 1} R{rack} length=0.8m") }
    for at, height in [4, 4, 4, 2, 2, 2, 1] {
      lines += [
        passive("s{rack}{at}", height, 10 * height),
        "link s{rack}{at} switch{rack} type=sfp",
      ]
    }
  }

  expect plan_for([lines.join("\n")]).cables.all(cable => cable.route.is_empty())
}

fn plan_around(record: [Str], lines: [Str]) -> Plan {
  plan_room(with_kept(room_with(lines.join("\n")), record.join("\n")))
}

test "new devices are stacked around kept ones, however badly those are placed" {
  plan = plan_around(
    ["mounted light rack=R at=2", "mounted heavy rack=R at=9"],
    [
      "rack R height=10U rise=0m",
      passive("light", 1, 1),
      passive("heavy", 2, 90),
      passive("x", 1, 5),
      passive("y", 2, 20),
    ],
  )
  expect plan.bottoms() == [2, 9, 5, 3]
}

test "a kept device is never moved to make room" {
  lines = ["rack R height=3U rise=0m", passive("old", 1, 1), passive("new", 2, 9)]
  expect plan_around(["mounted old rack=R at=2"], lines) fails :not_found(faults)
    and faults == ["rack R is 1U too short"]
}

test "a kept device's missing cord is planned, and no new cord takes a kept one's outlet" {
  plan = plan_around(
    ["mounted x rack=R2 at=9", "cord x strip=B2 outlet=1 length=1.8m"],
    [two_racks, server("x", 50, 2), server("y", 50, 2) + " rack=R2"],
  )
  expect plan.placements[0].cord_a == plans.Cord { strip: 2, outlet: 3, length: 1000 }
  expect plan.placements[0].cord_b == plans.Cord { strip: 3, outlet: 0, length: 1800 }
  expect plan.placements[1].cord_a?.outlet == 0 and plan.placements[1].cord_b?.outlet == 1
}

test "the new half of a pair avoids the kept half's rack and feed" {
  (strip, other) = each(("A1", rooms.Feed.b), ("B1", rooms.Feed.a))
  record = ["mounted x rack=R1 at=1", "cord x strip={strip} outlet=1 length=1m"]
  plan = plan_around(record, [two_racks, server("x", 50, 1), server("y", 50, 1), "pair x y"])
  expect plan.racks() == [0, 1] and plan.placements[1].only_feed() == other
}

test "a kept cable stays on its long way round, and new ones take the lowest ports left" {
  mounts = "mounted x rack=R1 at=1\nmounted y rack=R2 at=1"
  plan = plan_around(
    [mounts, "cable y x R2 J R1 ports=1,2 length=12m"],
    [
      two_racks,
      "junction J\ntray R1 J length=3m\ntray J R2 length=3m",
      passive("x", 1, 5),
      passive("y", 1, 5),
      "link x y type=sfp count=3",
    ],
  )
  expect plan.cables == [
    Cable { from_port: 1, to_port: 0, route: [1, 2], length: 12_000 },
    Cable { from_port: 0, to_port: 1, route: [0], length: 5000 },
    Cable { from_port: 2, to_port: 2, route: [0], length: 5000 },
  ]
}
