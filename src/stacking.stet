// Stacks devices in one rack, in a given order, around those whose place is fixed.
import ./measures { Units }
import ./rooms { Spot }

// `floor` asks for the item to start no lower than that unit.
pub data Item { height: Units, floor: Int = 1 }

// Returns the lowest unit of each item. Both lists run from the bottom up. A floor gives way to
// keep the items inside the rack, so they only stick out of the top if they can't fit in this
// order.
pub fn stack(rack_height: Units, fixed: [Spot], items: [Item]) -> List<Int> {
  var bottoms = highest_bottoms(rack_height, fixed, items), next = 1
  for at, item in items {
    var bottom = max(next, min(item.floor, bottoms[at]))
    for spot in fixed {
      if collides(spot, bottom, item) { bottom = spot.top + 1 }
    }

    bottoms[at] = bottom
    next = bottom + item.height
  }

  bottoms
}

// Where the items would be if they all hung from the top of the rack.
fn highest_bottoms(rack_height: Units, fixed: [Spot], items: [Item]) -> List<Int> {
  var bottoms = List.filled(items.size, 0), bottom = rack_height + 1
  for at, item in reverse items {
    bottom -= item.height
    for spot in reverse fixed {
      if collides(spot, bottom, item) { bottom = spot.bottom - item.height }
    }

    bottoms[at] = bottom
  }

  bottoms
}

fn collides(spot: Spot, bottom: Int, item: Item) -> Bool {
  bottom <= spot.top and spot.bottom < bottom + item.height
}
