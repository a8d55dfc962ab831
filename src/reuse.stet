// Matches new cords and cables with those that are taken out, so that they needn't be bought.
import ./directories { Directory }
import ./products { Product }
import ./records { CordEntry, End, Entry }
import ./rooms { Room }

// For each need, returns the position of the old cord or cable that meets it, if there is one.
pub fn match_up(room: Room, taken_out: [Entry], needed: [Product?]) -> List<Size?> {
  claim result.size == needed.size and takes_none_twice(result)
  claim every at, source in result {
    if source is some(from) {
      from < taken_out.size
        and needed[at] is some(product)
        and was_used_as(room, taken_out[from], product)
    }
  }

  first_alike(old_products(room, taken_out), needed)
}

pub spec fn takes_none_twice(sources: [Size?]) -> Bool {
  every at, source in sources {
    every earlier in 0..at { source is none or sources[earlier] != source }
  }
}

pub spec fn was_used_as(room: Room, entry: Entry, product: Product) -> Bool {
  match entry {
    :mounted(_) => false
    :cord(cord) => product.purpose == :power
      and cord.length == product.length
      and if cord.plug is some(plug) {
        plug == product.connector
      } else {
        was_in_outlet(room, cord, product.connector)
      }
    :cable(cable) => product.purpose == :network
      and cable.length == product.length
      and if cable.connector is some(connector) {
        connector == product.connector
      } else {
        was_in_port(room, cable.from, product.connector)
          or was_in_port(room, cable.to, product.connector)
      }
  }
}

spec fn was_in_outlet(room: Room, cord: CordEntry, connector: Text) -> Bool {
  any strip in room.strips {
    strip.name == cord.strip and strip.outlets.get(cord.outlet) == connector
  }
}

spec fn was_in_port(room: Room, end: End, connector: Text) -> Bool {
  any device in room.devices {
    device.name == end.device and device.ports.get(end.port) == connector
  }
}

fn old_products(room: Room, taken_out: [Entry]) -> List<Product?> {
  claim result.size == taken_out.size
  claim every at, found in result {
    if found is some(product) { was_used_as(room, taken_out[at], product) }
  }

  directory = Directory(room)
  taken_out.map(entry => old_product(directory, entry))
}

// A line that names no connector is taken to have that of a socket which the cord or cable comes
// out of. If the room no longer has one, there's no telling what it fits, and it gets none.
fn old_product(directory: Directory, entry: Entry) -> Product? {
  claim if result is some(product) { was_used_as(directory.room, entry, product) }

  match entry {
    :mounted(_) => none
    :cord(cord) => {
      connector = cord.plug else try directory.outlet_connector(cord.strip, cord.outlet)
      Product { purpose: :power, connector, length: cord.length }
    }
    :cable(cable) => {
      connector = cable.connector
        else directory.port_connector(cable.from)
        else try directory.port_connector(cable.to)
      Product { purpose: :network, connector, length: cable.length }
    }
  }
}

// Gives each need in turn the position of the first spare like it that's still free.
fn first_alike(spares: [Product?], needed: [Product?]) -> List<Size?> {
  claim result.size == needed.size and takes_none_twice(result)
  claim every at, source in result {
    if source is some(from) {
      from < spares.size and needed[at] is not none and spares[from] == needed[at]
    }
  }

  // A spare is only passed over if an earlier need has taken it.
  claim every at, source in result {
    every passed in 0..(source else spares.size) {
      if needed[at] is not none and spares[passed] == needed[at] { result[..at].has(passed) }
    }
  }

  var free = Map<Product, List<Size>>()  // from the last to the first
  for at, spare in reverse spares {
    invariant every product, alike in free { is_stack_of(spares, product, alike) }
    invariant every _, alike in free {
      every from in alike { at <= from }
    }

    invariant every from in at..spares.size {
      if spares[from] is some(product) { free.get(product) is some(alike) and alike.has(from) }
    }

    if spare is some(product) { free.get_or_insert(product, []).push(at) }
  }

  var sources = List<Size?>()
  for done, need in needed {
    invariant sources.size == done and takes_none_twice(sources)
    invariant every product, alike in free { is_stack_of(spares, product, alike) }
    invariant every _, alike in free {
      every from in alike { not sources.has(from) }
    }

    invariant every from, spare in spares {
      if spare is some(product) {
        sources.has(from) or (free.get(product) is some(alike) and alike.has(from))
      }
    }

    invariant every at, source in sources {
      if source is some(from) {
        from < spares.size and needed[at] is not none and spares[from] == needed[at]
      }
    }

    invariant every at, source in sources {
      every passed in 0..(source else spares.size) {
        if needed[at] is not none and spares[passed] == needed[at] { sources[..at].has(passed) }
      }
    }

    if need is some(product) and edit free.get(product) is some(alike) {
      sources.push(alike.pop())
    } else {
      sources.push(none)
    }
  }

  sources
}

spec fn is_stack_of(spares: [Product?], product: Product, positions: [Size]) -> Bool {
  every at, from in positions {
    from < spares.size
      and spares[from] == product
      and every below in 0..at { positions[below] > from }
  }
}
