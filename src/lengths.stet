// How long a cable has to be, and which stock length to buy for it. Lengths are in millimeters.
//
// A room file doesn't say where on a device its sockets are, so each path allows for the farthest.
import ./measures { Millimeters, Percent }
import ./rooms { Room, Spot }

// A rack unit is 44.45 mm.
pub fn height_of(units: Int) -> Int { (units * 4445).ceil_div(100) }

// A cord goes to the side of the rack, and then up or down to its outlet.
pub fn cord_needs(room: Room, spot: Spot, outlet_unit: Int) -> Int {
  units = max(spot.top - outlet_unit, outlet_unit - spot.bottom) + 1
  with_slack(room.cabling.lead, units, room.cabling.slack_percent)
}

// Within a rack, a cable runs along its side. Between racks, it climbs to the trays, follows them
// for `along_trays`, and comes down again.
pub fn cable_needs(room: Room, from: Spot, to: Spot, along_trays: Int) -> Int {
  (millimeters, units) = if from.rack == to.rack {
    (0, max(from.top, to.top) - min(from.bottom, to.bottom) + 1)
  } else {
    rises = room.racks[from.rack].rise + room.racks[to.rack].rise
    (rises + along_trays, units_to_top(room, from) + units_to_top(room, to))
  }

  with_slack(2 * room.cabling.lead + millimeters, units, room.cabling.slack_percent)
}

fn units_to_top(room: Room, spot: Spot) -> Int { room.racks[spot.rack].height - spot.bottom + 1 }

// The path is some millimeters and some rack units, which aren't a whole number of millimeters.
fn with_slack(millimeters: Int, units: Int, percent: Percent) -> Int {
  // Rounding never eats into the slack, and adds less than a millimeter to the exact length.
  claim 0 <= result * 10_000 - (millimeters * 100 + units * 4445) * (100 + percent) < 10_000

  scale = 100 + percent
  (millimeters * scale + height_of(units * scale)).ceil_div(100)
}

pub fn shortest_in_stock(stock: [Millimeters], needed: Int) -> Millimeters? {
  claim (result is none) == stock.all(length => length < needed)
  claim if result is some(chosen) { chosen >= needed and stock.has(chosen) }
  claim if result is some(chosen) { stock.all(length => length < needed or length >= chosen) }

  var shortest: Millimeters? = none
  for length in stock {
    if length >= needed { shortest = min(length, shortest else length) }
  }

  shortest
}
