// A proof that spots which don't overlap can't add up to more units than their racks have.
import ./rooms { Rack, Spot }

spec fn is_packed(spots: [Spot], racks: [Rack]) -> Bool {
  every spot in spots {
    spot.rack < racks.size and 1 <= spot.bottom <= spot.top <= racks[spot.rack].height
  }
    and every at, one in spots {
      every other in 0..at {
        one.rack != spots[other].rack
          or one.top < spots[other].bottom
          or spots[other].top < one.bottom
      }
    }
}

// How many of a rack's units the spot fills, from the first up to `unit`.
spec fn filled(spot: Spot, rack: Int, unit: Int) -> Int {
  if spot.rack == rack { max(min(spot.top, unit) - spot.bottom + 1, 0) } else { 0 }
}

// Going up by one unit adds at most one to the total, since at most one spot fills it.
proof fn spots_fit_below(spots: [Spot], racks: [Rack], rack: Int, unit: Int) {
  require is_packed(spots, racks), unit >= 0
  decreases unit
  claim spots.sum(spot => filled(spot, rack, unit)) <= unit

  if unit > 0 {
    spots_fit_below(spots, racks, rack, unit - 1)
    spec holders = spots.count(spot => spot.rack == rack and spot.bottom <= unit <= spot.top)
    prove holders <= 1  // Two would overlap.
    prove spots.sum(spot => filled(spot, rack, unit))
      == spots.sum(spot => filled(spot, rack, unit - 1)) + holders
  }
}

pub proof fn spots_fit_racks(spots: [Spot], racks: [Rack]) {
  require is_packed(spots, racks)
  claim spots.sum(spot => spot.top - spot.bottom + 1) <= racks.sum(rack => rack.height)

  spots_fit_first(spots, racks, racks.size)
}

spec fn height_in_first(spot: Spot, count: Int) -> Int {
  if spot.rack < count { spot.top - spot.bottom + 1 } else { 0 }
}

// The same, of the first `count` racks and the spots in them.
proof fn spots_fit_first(spots: [Spot], racks: [Rack], count: Int) {
  require is_packed(spots, racks), 0 <= count <= racks.size
  decreases count
  claim spots.sum(spot => height_in_first(spot, count)) <= racks[..count].sum(rack => rack.height)

  if count > 0 {
    spec last = count - 1
    spots_fit_first(spots, racks, last)
    spots_fit_below(spots, racks, last, racks[last].height)
    prove spots.sum(spot => height_in_first(spot, count))
      == spots.sum(spot => height_in_first(spot, last))
        + spots.sum(spot => filled(spot, last, racks[last].height))
  }
}
