// How long a cable has to be, and which stock length to buy for it. Lengths are in millimeters.
//
// A room file doesn't say where on a device its sockets are, so each path allows for the farthest.
import ./measures { Count, Millimeters }
import ./rooms { Room, Spot }

// A rack unit is 44.45 mm.
pub fn height_of(units: Int) -> Int { (units * 4445).ceil_div(100) }

// A cord goes to the side of the rack, and then up or down to its outlet.
pub fn cord_needs(room: Room, spot: Spot, outlet_unit: Int) -> Int {
  units = max(spot.top, outlet_unit) - min(spot.bottom, outlet_unit) + 1
  with_slack(room.cabling.lead + height_of(units), room.cabling.slack_percent)
}

// Within a rack, a cable runs along its side. Between racks, it climbs to the trays, follows them
// for `along_trays`, and comes down again.
pub fn cable_needs(room: Room, from: Spot, to: Spot, along_trays: Int) -> Int {
  between = if from.rack == to.rack {
    height_of(max(from.top, to.top) - min(from.bottom, to.bottom) + 1)
  } else {
    climb(room, from) + along_trays + climb(room, to)
  }

  with_slack(2 * room.cabling.lead + between, room.cabling.slack_percent)
}

fn climb(room: Room, spot: Spot) -> Int {
  rack = room.racks[spot.rack]
  height_of(rack.height - spot.bottom + 1) + rack.rise
}

fn with_slack(path: Int, percent: Count) -> Int {
  // Rounding never eats into the slack, and adds less than a millimeter.
  claim 0 <= result * 100 - path * (100 + percent) < 100

  (path * (100 + percent)).ceil_div(100)
}

pub fn shortest_in_stock(stock: [Millimeters], needed: Int) -> Millimeters? {
  claim (result is none) == stock.all(length => length < needed)
  claim if result is some(chosen) { chosen >= needed and stock.has(chosen) }
  claim if result is some(chosen) { stock.all(length => length < needed or length >= chosen) }

  var shortest: Millimeters? = none
  for length in stock {
    if length >= needed { shortest = min(length, shortest else length) }
  }

  shortest
}
