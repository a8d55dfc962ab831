// The proofs are about a Plan, but the team works from the text. These tests read that text back,
// and compare every name and number in it with the room and the plan.
import ./planner
import ./plans { Plan }
import ./printouts { CableEnd, Face, OutletRow, Outage, Printout, RackView, StripView, Usage }
import ./random_rooms { random_room }
import ./report
import ./rooms { Room, TrayId }

fn expected_rack(room: Room, plan: Plan, rack: Int) -> RackView {
  var faces = List<Face>()
  for id, device in room.devices {
    spot = plan.placements[id].spot
    if spot.rack != rack { continue }
    faces.push(Face {
      device: device.name,
      weight: device.weight,
      bottom: spot.bottom,
      top: spot.top,
    })
  }

  RackView {
    name: room.racks[rack].name,
    units: Usage {
      used: faces.sum(face => face.top - face.bottom + 1),
      of: room.racks[rack].height,
    },
    weight: faces.sum(face => face.weight),
    faces: faces.sorted_by(face => face.bottom),
  }
}

fn expected_strip(room: Room, plan: Plan, id: Int) -> StripView {
  strip = room.strips[id]
  var rows = List<OutletRow>()
  for at, device in room.devices {
    for plugged in [plan.placements[at].cord_a, plan.placements[at].cord_b] {
      if plugged is some(cord) and cord.strip == id {
        rows.push(OutletRow {
          outlet: cord.outlet + 1,
          plug: strip.outlets[cord.outlet],
          device: device.name,
          watts: device.power,
          length: cord.length,
        })
      }
    }
  }

  StripView {
    name: strip.name,
    rack: room.racks[strip.rack].name,
    feed: if strip.feed == :a { "A" } else { "B" },
    outlets: Usage { used: rows.size, of: strip.outlets.size },
    watts: Usage { used: rows.sum(row => row.watts), of: strip.capacity },
    rows: rows.sorted_by(row => row.outlet),
  }
}

// Works out what happens from the printed outlet plan.
fn expected_outage(
  room: Room,
  printout: Printout,
  failed: Str,
  live: Str,
  capacity: Int,
) -> Outage {
  fed = printout.strips.filter(strip => strip.feed == live).flat_map(strip => strip.rows)
  lost =
    room.devices.filter(device => device.supplies > 0 and fed.all(row => row.device != device.name))
  Outage {
    failed,
    live,
    watts: Usage { used: fed.sum(row => row.watts), of: capacity },
    lost: lost.map(device => device.name),
  }
}

fn check_cables(room: Room, plan: Plan, printout: Printout) {
  expect printout.cables.size == room.links.size
  for id, row in printout.cables {
    (link, cable) = (room.links[id], plan.cables[id])
    expect row.from == CableEnd { device: room.devices[link.from].name, port: cable.from_port + 1 }
    expect row.to == CableEnd { device: room.devices[link.to].name, port: cable.to_port + 1 }
    expect row.connector == link.connector and row.length == cable.length
    expect row.stops.first() == rack_showing(printout, row.from.device)
    expect row.stops.last() == rack_showing(printout, row.to.device)
    expect row.stops.size == cable.route.size + 1
    for at, tray in cable.route { expect trays_between(room, row.stops[at..at + 2]) == [tray] }
  }
}

// Every tray that a fitter could take to be the one between these two names.
fn trays_between(room: Room, names: [Text]) -> List<TrayId> {
  List.filled_by(room.trays.size, id => TrayId(id)).filter(id => {
    [room.name_of(room.trays[id].from), room.name_of(room.trays[id].to)].sorted() == names.sorted()
  })
}

fn rack_showing(printout: Printout, device: Str) -> Text {
  rack = printout.racks.first_where(each => each.faces.any(face => face.device == device))
    else panic("{device} isn't drawn")
  rack.name
}

// Buys what the list says, and uses one item for each printed cable and cord.
fn check_shopping(printout: Printout) {
  bought = printout.purchases.flat_map(row => List.filled(row.count, (copy row.item, row.length)))
  cables = printout.cables.map(row => ("{row.connector} network cable", row.length))
  cords =
    printout.strips.flat_map(strip => strip.rows).map(row => ("{row.plug} power cord", row.length))
  expect bought.sorted() == (cables + cords).sorted()
  expect printout.purchases.size == Set.of(bought).size
}

// Checks all but the shopping list.
pub fn check_layout(room: Room, plan: Plan, printout: Printout) {
  expect printout.racks == List.filled_by(room.racks.size, id => expected_rack(room, plan, id))
  strips = List.filled_by(room.strips.size, id => expected_strip(room, plan, id))
  expect printout.strips
    == room.racks.flat_map(rack => strips.filter(strip => strip.rack == rack.name))
  expect printout.outages == [
    expected_outage(room, printout, "A", "B", room.capacity_b),
    expected_outage(room, printout, "B", "A", room.capacity_a),
  ]
  check_cables(room, plan, printout)
}

// Returns none if the room gets no plan.
fn checked_printout(seed: Int) -> Printout? {
  room = random_room(seed)
  plan = planner.plan_room(room, seed) catch _ { return none }
  printout = printouts.read_printout(report.render(room, plan))
  check_layout(room, plan, printout)
  check_shopping(printout)
  printout
}

test "the text of a random room says just what its plan does" (seed: Int) {
  _ = checked_printout(seed)
}

// Otherwise the test above could pass without having read anything of interest.
test "random rooms mostly get plans, and those have every kind of line" {
  found = List.filled_by(30, seed => seed).filter_map(seed => checked_printout(seed))
  racks = found.flat_map(printout => printout.racks)
  cables = found.flat_map(printout => printout.cables)
  strips = found.flat_map(printout => printout.strips)
  outages = found.flat_map(printout => printout.outages)
  expect found.size >= 20 and found.any(printout => printout.racks.size == 5)
  expect racks.any(rack => rack.faces.is_empty())
  expect racks.any(rack => rack.faces.any(face => face.top >= 10 and face.top - face.bottom >= 2))
  expect strips.any(strip => strip.rows.is_empty()) and strips.any(strip => strip.rows.size >= 3)
  expect outages.any(each => each.lost.is_empty()) and outages.any(each => each.lost.size >= 2)
  expect cables.any(row => row.stops.size == 1) and cables.any(row => row.stops.size >= 4)
}
