// The kinds of cord and cable that can be bought or reused. The spec functions say how many of each
// a plan uses and doesn't keep, which is what the shopping list is proved against.
import ./measures { Millimeters }
import ./plans { Part, Plan }
import ./rooms { Feed, Room }

pub table Purpose | label: Str {
  network         | "network cable"
  power           | "power cord"
}

pub data Product { purpose: Purpose, connector: Text, length: Millimeters }

pub spec fn times_used(room: Room, plan: Plan, product: Product) -> Int {
  uses_as_cable(room, plan, product)
    + uses_as_cord(room, plan, product, :a)
    + uses_as_cord(room, plan, product, :b)
}

spec fn uses_as_cable(room: Room, plan: Plan, product: Product) -> Int {
  cables_below(room, plan, product, room.links.size)
}

spec fn uses_as_cord(room: Room, plan: Plan, product: Product, feed: Feed) -> Int {
  cords_below(room, plan, product, feed, room.devices.size)
}

// These two count the uses by the links or the devices whose ids are below `end`.
pub spec fn cables_below(room: Room, plan: Plan, product: Product, end: Int) -> Int {
  range_list(0, end).count(
    id => product.purpose == :network
      and room.links[id].connector == product.connector
      and plan.cables[id].length == product.length
      and not room.kept_cables.has(id)
  )
}

pub spec fn cords_below(room: Room, plan: Plan, product: Product, feed: Feed, end: Int) -> Int {
  range_list(0, end).count(
    id => product.purpose == :power
      and room.devices[id].plug == product.connector
      and plan.placements[id].cord(feed) is some(cord)
      and cord.length == product.length
      and not room.devices[id].kept_cords.has(cord)
  )
}

pub spec fn times_among(room: Room, plan: Plan, parts: [Part], product: Product) -> Int {
  parts.count(part => is_product(room, plan, part, product))
}

pub spec fn is_product(room: Room, plan: Plan, part: Part, product: Product) -> Bool {
  match part {
    :device(_) => false
    :cord(id, cord) => product.purpose == :power
      and room.devices.get(id)?.plug == product.connector
      and cord.length == product.length
    :cable(id) => product.purpose == :network
      and room.links.get(id)?.connector == product.connector
      and plan.cables.get(id)?.length == product.length
  }
}
