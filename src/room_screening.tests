import ./hookups { Hookup, hookups_for }
import ./kept_screening
import ./samples { room_with, with_kept }

const one_rack = """
  rack R height=4U rise=0m max-weight=50kg
  strip A1 rack=R feed=A capacity=9000W outlets=4xC13,1xC19
  strip A2 rack=R feed=A capacity=100W outlets=4xC13
  strip B1 rack=R feed=B capacity=9000W outlets=4xC13
  stock C13 2m
  stock C19 2m
  """

const small = "height=1U weight=1kg"

fn obstacles_with(lines: [Str]) -> List<Text> {
  obstacles(room_with("{one_rack}\n{lines.join("\n")}"))
}

test "a device may use any strip that has its plug and its watts" {
  room = room_with(
    "{one_rack}\ndevice x {small} power=100W supplies=2\ndevice y {small} power=101W supplies=1"
  )
  expect hookups_for(room, room.devices[0], 0) == [Hookup { a: 0, b: 2 }, Hookup { a: 1, b: 2 }]
  expect hookups_for(room, room.devices[1], 0) == [Hookup { a: 0 }, Hookup { b: 2 }]
  expect obstacles(room).is_empty()
}

test "a device that suits no rack is named" {
  expect obstacles_with(["device x height=1U weight=51kg power=0W"])
    == ["x has no rack that can take 1U and 51 kg"]
  expect obstacles_with(["device x {small} power=5W supplies=2 plug=C19"])
    == ["x fits no rack that has a C19 outlet for 5 W on each feed"]
  expect obstacles_with(["device x {small} power=9001W supplies=1"])
    == ["x fits no rack that has a C13 outlet for 9001 W on either feed"]
}

test "a device that's kept from a suitable rack isn't told that there's none" {
  frail = "rack S height=9U rise=0m max-weight=1kg"
  expect obstacles_with([frail, "device x height=1U weight=2kg power=0W rack=S"])
    == ["x is pinned to S, which can't take 1U and 2 kg"]
  expect obstacles_with([frail, "device x {small} power=5W supplies=2 rack=S"])
    == ["x is pinned to S, which needs a C13 outlet for 5 W on each feed"]
  expect obstacles_with([frail, "device x height=5U weight=1kg power=5W supplies=1"])
    == ["x fits no rack that has a C13 outlet for 5 W on either feed"]
}

test "a reason still holds when a limit that it doesn't mention is taken away" {
  var lines = List<Text>()
  for rack in ["R", "S"] {
    lines.push("rack {rack} height=1U rise=0m max-weight={each(0, 1)}kg")
    lines.push("strip A{rack} rack={rack} feed=A capacity={each(0, 5)}W outlets=1xC13")
    lines.push("strip B{rack} rack={rack} feed=B capacity=5W outlets=1x{each("C13", "C19")}")
  }

  lines.push("device x {small} power=5W supplies={each(1, 2)} {each("", "rack=S")}")
  var room = room_with(lines.join("\n"))
  reasons = homeless_devices(room)
  reason = reasons.first() else return
  if not reason.contains("pinned to S") { room.devices[0].pin = none }
  if not reason.contains("outlet") { room.devices[0].supplies = 0 }
  if not reason.contains("kg") and not reason.contains("fits") {
    for edit rack in room.racks { rack.max_weight = none }
  }

  expect not homeless_devices(room).is_empty()
}

test "all the obstacles are listed at once" {
  expect obstacles_with([
    "device x height=3U weight=1kg power=0W rack=R at=1 ports=2xsfp",
    "device y height=2U weight=1kg power=0W rack=R at=3 ports=1xsfp",
    "link x y type=sfp count=2",
    "pair x y",
  ])
    == [
      "x and y are both pinned to U3 of R",
      "the pair x and y are both pinned to R",
      "the devices need 5U, and the racks have 4U",
      "a redundant pair needs two racks",
      "y has too few sfp ports: it needs 2, and has 1",
      "sfp has no stock lengths, so add a line such as: stock sfp 1m 2m 3m",
    ]
}

test "each pair that's pinned to one rack is listed, in the order of the file" {
  names = ["x", "y", "z"]
  racks = names.map(_ => each("", "S", "T"))
  var lines: List<Text> = ["rack S height=3U rise=0m", "rack T height=3U rise=0m"]
  for id, name in names {
    pin = if racks[id] == "" { "" } else { "rack={racks[id]} {each("", "at={id + 1}")}" }
    lines.push("device {name} {small} power=0W {pin}")
  }

  var expected = List<Text>()
  for (one, other) in [(2, 1), (0, 1), (0, 2)] {
    lines.push("pair {names[one]} {names[other]}")
    if racks[one] != "" and racks[one] == racks[other] {
      expected.push("the pair {names[one]} and {names[other]} are both pinned to {racks[one]}")
    }
  }

  expect obstacles_with(lines) == expected
}

test "a load that the feeds could only carry together is refused" {
  dual = "{small} power=6000W supplies=2"
  expect obstacles_with(["device x {dual}", "device y {dual}"]) == [
    "feed A gives 10000 W, but 12000 W would fall back on it",
    "feed B gives 10000 W, but 12000 W would fall back on it",
  ]
  expect obstacles_with(["device x {dual}", "device y {small} power=8001W supplies=1"])
    == ["the single-supply devices draw 8001 W, and the feeds can spare 8000 W"]
}

test "a room that's exactly at a limit isn't refused" {
  expect obstacles_with(["device x height=4U weight=50kg power=9000W supplies=2"]) == []
  expect obstacles_with([
    "device x {small} power=6000W supplies=2",
    "device y {small} power=4000W supplies=2",
  ]) == []
  expect obstacles_with([
    "device x {small} power=6000W supplies=2",
    "device y {small} power=4000W supplies=1",
    "device z {small} power=4000W supplies=1",
  ]) == []
  expect obstacles_with([
    "device x height=2U weight=1kg power=0W rack=R at=1 ports=2xsfp",
    "device y height=2U weight=1kg power=0W rack=R at=3 ports=2xsfp",
    "link x y type=sfp",
    "link y x type=sfp",
    "stock sfp 2m",
  ]) == []
}

fn obstacles_around(record: Str, lines: [Str]) -> List<Text> {
  room = with_kept(room_with("{one_rack}\n{lines.join("\n")}"), record)
  obstacles(room, kept_screening.screen(room).faulty_devices)
}

test "a kept device clashes with a kept or a pinned one, and isn't said to be pinned" {
  (pin, mount) = each(("rack=R at=2", ""), ("", "mounted y rack=R at=2"))
  expect obstacles_around("mounted x rack=R at=1\n{mount}", [
    "rack S height=4U rise=0m",
    "device x height=2U weight=1kg power=0W",
    "device y {small} power=0W {pin}",
    "pair x y",
  ]) == ["x and y would both be in U2 of R", "the pair x and y would both be in R"]
}

test "a kept device's missing cord needs an outlet and stock, and its kept one doesn't" {
  record = "mounted x rack=R at=1\ncord x strip=A3 outlet=1 length=2m"
  strip = "strip A3 rack=R feed=A capacity=9W outlets=1xC7"
  expect obstacles_around(record, [strip, "device x {small} power=5W plug=C7 supplies=1"]) == []
  expect obstacles_around(record, [strip, "device x {small} power=5W plug=C7 supplies=2"]) == [
    "x is kept in R, which needs a C7 outlet for 5 W on each feed",
    "C7 has no stock lengths, so add a line such as: stock C7 1m 2m 3m",
  ]
}

test "a rack is said to need an outlet exactly if it does, whichever cords are kept" {
  supplies = each(1, 2)
  var lines: List<Text> = ["rack R height=1U rise=0m", "stock C13 2m"]
  var record: List<Text> = ["mounted x rack=R at=1"], good_feeds = Set<Text>()
  var used_outlets = List<Text>()
  lines.push("device x {small} power=5W supplies={supplies}")
  for feed in ["A", "B"] {
    kept = each(none, 1, 2)
    for number in 1..=2 {
      (watts, connector) = each((5, "C13"), (4, "C13"), (5, "C19"))
      name = "{feed}{number}"
      lines.push("strip {name} rack=R feed={feed} capacity={watts}W outlets=1x{connector}")
      if watts == 5 and connector == "C13" { good_feeds.add(feed) }
      if kept == number {
        record.push("cord x strip={name} outlet=1 length=2m")
        used_outlets.push(connector)
      }
    }
  }

  room = with_kept(room_with(lines.join("\n")), record.join("\n"))
  findings = kept_screening.screen(room)
  is_blamed =
    obstacles(room, findings.faulty_devices).any(reason => reason.contains("needs a C13 outlet"))
  cords_are_wrong = used_outlets.size > supplies or used_outlets.has("C19")
  expect is_blamed == (good_feeds.size < supplies and not cords_are_wrong)

  // The search is never left with a device that it can't plug in.
  expect is_blamed
    or not findings.obstacles.is_empty()
    or not hookups_for(room, room.devices[0], 0).is_empty()
}
