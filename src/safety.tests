import ./records
import ./samples { room_with, with_kept }

// Every capacity here is exactly used up by the plan below.
const room = Room {
  ..room_with("""
    rack R1 height=10U rise=0.2m max-weight=25kg
    rack R2 height=10U rise=0.2m
    junction J
    tray R1 J length=1m
    tray R2 J length=1m
    strip A1 rack=R1 feed=A capacity=600W outlets=2xC13,1xC19
    strip B1 rack=R1 feed=B capacity=500W outlets=2xC13
    strip B2 rack=R2 feed=B capacity=100W outlets=2xC13
    strip A2 rack=R2 feed=A capacity=100W outlets=2xC13
    device db height=2U weight=20kg power=500W supplies=2 ports=2xrj45,1xsfp
    device sw1 height=1U weight=5kg power=100W supplies=1 ports=2xrj45
    device sw2 height=1U weight=5kg power=100W supplies=1 ports=2xrj45 rack=R2 at=1
    link db sw1 type=rj45
    link sw2 db type=rj45
    pair sw1 sw2
    stock C13 0.5m 1m
    stock rj45 2m 4.717m 4.718m
    """),
  capacity_a: 600,
  capacity_b: 600,
}

fn cord(strip: Size, outlet: Size, length: Millimeters = 1000) -> Cord {
  Cord { strip, outlet, length }
}

fn spot(rack: Size, bottom: Int, top: Int) -> Spot { Spot { rack, bottom, top } }

const good = Plan {
  placements: [
    Placement { spot: spot(0, 1, 2), cord_a: cord(0, 0), cord_b: cord(1, 0) },
    Placement { spot: spot(0, 3, 3), cord_a: cord(0, 1) },
    Placement { spot: spot(1, 1, 1), cord_b: cord(2, 0) },
  ],
  cables: [
    Cable { from_port: 0, to_port: 0, route: [], length: 2000 },
    Cable { from_port: 0, to_port: 1, route: [1, 0], length: 4718 },
  ],
}

// Whether the good plan, once it's damaged, breaks this rule and is refused.
fn breaks(rule: fn(Room, Plan) -> Bool, damage: fn(edit Plan)) -> Bool {
  var plan = copy good
  damage(edit plan)
  not rule(room, plan) and not is_safe(room, plan)
}

test "a good plan passes, and an incomplete one doesn't" {
  expect is_safe(room, good)
  expect not is_safe(room, Plan { ..good, cables: [] })
  expect not is_safe(room, Plan { ..good, placements: [] })
}

test "space is checked" {
  for bad in [spot(0, 2, 2), spot(0, 0, 0), spot(0, 11, 11), spot(0, 3, 4), spot(2, 1, 1)] {
    expect breaks(devices_fit, plan => plan.placements[1].spot = bad)
  }
}

test "a pinned device has to be in its rack, and at its unit" {
  expect breaks(devices_fit, plan => plan.placements[2].spot = spot(1, 2, 2))

  var pinned = copy room
  rack: Size = each(0, 1)
  pinned.devices[0].pin = rooms.Pin { rack, bottom: each(none, 1) }
  expect is_safe(pinned, good) == (rack == 0)
}

test "an outlet has to be free, fit the plug, and be on the right feed in the right rack" {
  for bad in [cord(0, 0), cord(0, 2), cord(0, 3), cord(1, 1), cord(3, 0), cord(4, 0)] {
    expect breaks(outlets_are_sound, plan => plan.placements[1].cord_a = bad)
  }

  expect breaks(outlets_are_sound, plan => plan.placements[0].cord_b = none)
}

test "a device has one cord for each supply, even if it isn't in a pair" {
  var changed = Room { ..room, pairs: [] }, plan = copy good
  supplies: rooms.Supplies = each(0, 1, 2)
  (has_a, has_b) = (each(false, true), each(false, true))
  changed.devices[0].supplies = supplies
  if not has_a { plan.placements[0].cord_a = none }
  if not has_b { plan.placements[0].cord_b = none }
  expect is_safe(changed, plan) == (Int(has_a) + Int(has_b) == supplies)
}

test "a cord has to be in stock, however long it is" {
  expect breaks(everything_reaches, plan => plan.placements[0].cord_a = cord(0, 0, 2000))
  expect breaks(everything_reaches, plan => plan.placements[0].cord_b = cord(1, 0, 2000))
}

test "one watt or one gram too many is refused" {
  var tighter = copy room
  match each(0..4) {
    0 => tighter.capacity_a -= 1
    1 => tighter.capacity_b -= 1
    2 => tighter.strips[1].capacity -= 1
    else => tighter.devices[0].weight += 1
  }

  expect not is_safe(tighter, good)
}

test "a pair can't share a rack, or depend on one feed" {
  expect breaks(pairs_are_apart, plan => plan.placements[1].spot = spot(1, 2, 2))
  expect breaks(pairs_are_apart, plan => plan.placements[2] = Placement {
    spot: spot(1, 1, 1),
    cord_a: cord(3, 0),
  })
}

test "a port has to exist, be free and fit the cable" {
  expect breaks(ports_are_sound, plan => plan.cables[1].to_port = each(0, 2, 3))
}

test "a cable has to be in stock, follow real trays, and not be a millimeter short" {
  expect breaks(everything_reaches, plan => plan.cables[1].length = 4717)
  expect breaks(everything_reaches, plan => plan.cables[1].length = 9000)
  expect breaks(everything_reaches, plan => plan.cables[1].route = [])
  expect breaks(everything_reaches, plan => plan.cables[1].route = [1])
  expect breaks(everything_reaches, plan => plan.cables[1].route = [0, 1])
  expect breaks(everything_reaches, plan => plan.cables[1].route = [1, 2])
  expect breaks(everything_reaches, plan => plan.placements[0].cord_b = cord(1, 0, 500))
}

test "a cable within a rack stays out of the trays, even if it's long enough for them" {
  expect breaks(everything_reaches, plan => plan.cables[0] = Cable {
    ..good.cables[0],
    route: [0, 0],
    length: 4718,
  })
}

const good_record = records.record_of(room, good)

test "whatever is kept has to be in the plan as it's recorded" {
  expect is_safe(with_kept(room, good_record), good)

  (planned, recorded) = each(
    ("sw1 rack=R1 at=3", "sw1 rack=R1 at=4"),
    ("sw1 rack=R1", "sw1 rack=R2"),
    ("strip=B1 outlet=1", "strip=B1 outlet=2"),
    ("strip=B2", "strip=A2"),
    ("outlet=2 length=1m", "outlet=2 length=2m"),
    ("ports=1,1", "ports=1,2"),
    ("length=2m", "length=3m"),
    ("R2 J R1", "R2 J R2 J R1"),
    ("R2 J R1", "R1 J R2"),
  )
  expect not is_safe(with_kept(room, good_record.replace(planned, recorded)), good)
}

test "one cord of the plan can't stand for two that are kept" {
  var doubled = with_kept(room, good_record)
  doubled.devices[0].kept_cords.push(cord(1, 0))
  expect not is_safe(doubled, good)
}

test "only what's kept may be out of stock" {
  bare = Room { ..room, stock: Map() }
  expect is_safe(with_kept(bare, good_record), good)

  line = each("cord db strip=B1", "cord sw1", "cable db", "cable sw2")
  expect not is_safe(with_kept(bare, good_record.replace(line, "#")), good)
}
