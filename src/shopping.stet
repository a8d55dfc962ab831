// Works out what to buy, which is each cord and cable of a plan that isn't kept or reused.
import ./plans { Part, Plan }
import ./products { Product, is_product, times_among, times_used }
import ./records { Entry }
import ./reuse { takes_none_twice, was_used_as }
import ./rooms { Room }

// Where a plan's new things come from.
pub data Sourcing {
  put_in: List<Part>,
  sources: List<Size?>,       // for each of those, which of the spares it takes, if any
  to_buy: Map<Product, Int>,  // how many of each product are still needed
}

// `spares` are the things taken out that may be reused, so there are none without --reuse.
pub fn source_parts(room: Room, plan: Plan, spares: [Entry]) -> Sourcing {
  require plan.cables.size == room.links.size, plan.placements.size == room.devices.size
  claim result.sources.size == result.put_in.size and takes_none_twice(result.sources)

  // Nobody is left holding a cord or a cable that's too short or won't plug in.
  claim every at, source in result.sources {
    if source is some(from) {
      from < spares.size and can_stand_in(room, plan, spares[from], result.put_in[at])
    }
  }

  // What isn't reused is bought, and nothing else is.
  claim every product: Product {
    (result.to_buy.get(product) else 0) == range_list(0, result.put_in.size).count(
      at => result.sources[at] is none and is_product(room, plan, result.put_in[at], product)
    )
  }

  claim every _, count in result.to_buy { count > 0 }

  // Buying and reusing together cover all that the plan uses and doesn't keep.
  claim every product: Product {
    times_among(room, plan, result.put_in, product) == times_used(room, plan, product)
  }

  // With nothing to reuse, all of that is bought.
  claim if spares.is_empty() {
    every product: Product {
      (result.to_buy.get(product) else 0) == times_used(room, plan, product)
    }
  }

  put_in = records.parts_of(room, plan, :only_new)
  needed = put_in.map(part => new_product(room, plan, part))
  sources = reuse.match_up(room, spares, needed)
  prove every at, part in put_in {
    every product: Product {
      (needed[at] == product) == is_product(room, plan, part, product)
    }
  }

  Sourcing { put_in, sources, to_buy: unmet(needed, sources) }
}

spec fn can_stand_in(room: Room, plan: Plan, entry: Entry, part: Part) -> Bool {
  any product: Product {
    was_used_as(room, entry, product) and is_product(room, plan, part, product)
  }
}

// Returns none for a device, which is neither bought nor reused.
fn new_product(room: Room, plan: Plan, part: Part) -> Product? {
  claim every product: Product { (result == product) == is_product(room, plan, part, product) }

  match part {
    :device(_) => none
    :cord(id, cord) => Product {
      purpose: :power,
      connector: room.devices[id].plug,
      length: cord.length,
    }
    :cable(id) => Product {
      purpose: :network,
      connector: room.links[id].connector,
      length: plan.cables[id].length,
    }
  }
}

fn unmet(needed: [Product?], sources: [Size?]) -> Map<Product, Int> {
  require sources.size == needed.size
  claim every product: Product {
    (result.get(product) else 0)
      == range_list(0, needed.size).count(at => sources[at] is none and needed[at] == product)
  }

  claim every _, count in result { count > 0 }

  var counts = Map<Product, Int>()
  for at, need in needed {
    if need is some(product) and sources[at] is none { counts.increment(product) }
  }

  counts
}
