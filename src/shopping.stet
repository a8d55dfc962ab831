// The cables and cords to buy for a plan, which are those that aren't kept.
import ./measures { Millimeters }
import ./plans { Part, Plan }
import ./rooms { Feed, Room }

pub table Purpose | label: Str {
  network         | "network cable"
  power           | "power cord"
}

pub data Product { purpose: Purpose, connector: Text, length: Millimeters }

// Returns how many of each product to buy.
pub fn quantities(room: Room, plan: Plan) -> Map<Product, Int> {
  require plan.cables.size == room.links.size, plan.placements.size == room.devices.size
  claim every product: Product {
    (result.get(product) else 0) == times_used(room, plan, product)
  }

  tally(cables(room, plan) + cords(room, plan, :a) + cords(room, plan, :b))
}

pub spec fn times_used(room: Room, plan: Plan, product: Product) -> Int {
  uses_as_cable(room, plan, product)
    + uses_as_cord(room, plan, product, :a)
    + uses_as_cord(room, plan, product, :b)
}

spec fn uses_as_cable(room: Room, plan: Plan, product: Product) -> Int {
  cables_below(room, plan, product, room.links.size)
}

spec fn uses_as_cord(room: Room, plan: Plan, product: Product, feed: Feed) -> Int {
  cords_below(room, plan, product, feed, room.devices.size)
}

// These two count the uses by the links or the devices whose ids are below `end`.
pub spec fn cables_below(room: Room, plan: Plan, product: Product, end: Int) -> Int {
  range_list(0, end).count(
    id => product.purpose == :network
      and room.links[id].connector == product.connector
      and plan.cables[id].length == product.length
      and not room.kept_cables.has(id)
  )
}

pub spec fn cords_below(room: Room, plan: Plan, product: Product, feed: Feed, end: Int) -> Int {
  range_list(0, end).count(
    id => product.purpose == :power
      and room.devices[id].plug == product.connector
      and plan.placements[id].cord(feed) is some(cord)
      and cord.length == product.length
      and not room.devices[id].kept_cords.has(cord)
  )
}

pub spec fn times_among(room: Room, plan: Plan, parts: [Part], product: Product) -> Int {
  parts.count(part => is_product(room, plan, part, product))
}

pub spec fn is_product(room: Room, plan: Plan, part: Part, product: Product) -> Bool {
  match part {
    :device(_) => false
    :cord(id, cord) => product.purpose == :power
      and room.devices.get(id)?.plug == product.connector
      and cord.length == product.length
    :cable(id) => product.purpose == :network
      and room.links.get(id)?.connector == product.connector
      and plan.cables.get(id)?.length == product.length
  }
}

fn cables(room: Room, plan: Plan) -> List<Product> {
  require plan.cables.size == room.links.size
  claim every product: Product {
    result.count(each => each == product) == uses_as_cable(room, plan, product)
  }

  var products = List<Product>()
  for id, link in room.links {
    if room.kept_cables.has(id) { continue }
    products.push(Product {
      purpose: :network,
      connector: link.connector,
      length: plan.cables[id].length,
    })
  }

  products
}

fn cords(room: Room, plan: Plan, feed: Feed) -> List<Product> {
  claim every product: Product {
    result.count(each => each == product) == uses_as_cord(room, plan, product, feed)
  }

  var products = List<Product>()
  for id, device in room.devices {
    cord = plan.placements[id].cord(feed) else continue
    if device.kept_cords.has(cord) { continue }
    products.push(Product { purpose: :power, connector: device.plug, length: cord.length })
  }

  products
}

fn tally(products: [Product]) -> Map<Product, Int> {
  claim every product: Product {
    (result.get(product) else 0) == products.count(each => each == product)
  }

  var counts = Map<Product, Int>()
  for product in products { counts.increment(product) }
  counts
}
