// Matches new cords and cables with those that are taken out, so that they needn't be bought.
import ./keeping
import ./plans { Part, Plan }
import ./records { End, Entry }
import ./rooms { Room }
import ./shopping { Product }

pub data Reuse {
  put_in: List<Part>,
  sources: List<Size?>,       // for each of those, which of the things taken out it takes, if any
  to_buy: Map<Product, Int>,  // how many of each product are still needed
}

pub fn match_up(room: Room, plan: Plan, taken_out: [Entry]) -> Reuse {
  put_in = records.parts_of(room, plan, :only_new)
  needed = put_in.map(part => product_for(room, plan, part))
  sources = first_alike(identify(room, taken_out), needed)
  var to_buy = Map<Product, Int>()
  for at, need in needed {
    if need is some(product) and sources[at] is none { to_buy.increment(product) }
  }

  Reuse { put_in, sources, to_buy }
}

// Returns none for a device, which is neither bought nor reused.
fn product_for(room: Room, plan: Plan, part: Part) -> Product? {
  match part {
    :device(_) => none
    :cord(id, cord) => Product {
      purpose: :power,
      connector: room.devices[id].plug,
      length: cord.length,
    }
    :cable(id) => Product {
      purpose: :network,
      connector: room.links[id].connector,
      length: plan.cables[id].length,
    }
  }
}

// A record doesn't name connectors, so each is that of a socket which the cord or cable comes out
// of. If the room no longer has one, there's no telling what it fits, and it gets none.
fn identify(room: Room, taken_out: [Entry]) -> List<Product?> {
  strips = keeping.ids_by_name(room.strips.map(strip => strip.name))
  devices = keeping.ids_by_name(room.devices.map(device => device.name))
  taken_out.map(entry => product_of(room, strips, devices, entry))
}

fn product_of(
  room: Room,
  strips: Map<Text, Size>,
  devices: Map<Text, Size>,
  entry: Entry,
) -> Product? {
  match entry {
    :mounted(_) => none
    :cord(cord) => {
      connector = try room.strips[try strips.get(cord.strip)].outlets.get(cord.outlet)
      Product { purpose: :power, connector, length: cord.length }
    }
    :cable(cable) => {
      connector =
        try (connector_at(room, devices, cable.from) else connector_at(room, devices, cable.to))
      Product { purpose: :network, connector, length: cable.length }
    }
  }
}

fn connector_at(room: Room, devices: Map<Text, Size>, end: End) -> Text? {
  room.devices[try devices.get(end.device)].ports.get(end.port)
}

// Gives each need in turn the position of the first spare like it that's still free.
fn first_alike(spares: [Product?], needed: [Product?]) -> List<Size?> {
  var free = Map<Product, List<Size>>()  // from the last to the first
  for at, spare in reverse spares {
    if spare is some(product) { free.get_or_insert(product, []).push(at) }
  }

  var sources = List<Size?>()
  for need in needed {
    if need is some(product) and edit free.get(product) is some(alike) {
      sources.push(alike.pop())
    } else {
      sources.push(none)
    }
  }

  sources
}
