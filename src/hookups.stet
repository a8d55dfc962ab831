// Which racks suit a device, and the ways that it can be plugged in there.
import ./room_needs
import ./rooms { Device, Feed, RackId, Room, Strip, StripId }

// The strips that a device is plugged into.
pub data Hookup { a: StripId? = none, b: StripId? = none }

pub fn Hookup.on(self, feed: Feed) -> StripId? {
  match feed {
    :a => @a
    :b => @b
  }
}

pub fn Hookup.only_feed(self) -> Feed? {
  match (@a, @b) {
    (some(_), none) => :a
    (none, some(_)) => :b
    (none, none) | (some(_), some(_)) => none
  }
}

// The ways to power a device in a rack that's otherwise empty. There are none if it can't go there.
pub fn hookups_for(room: Room, device: Device, rack: RackId) -> List<Hookup> {
  claim if room_needs.is_home(room, device, rack) { not result.is_empty() }

  if not can_mount(room, device, rack) { return [] }
  on_a = usable_strips(room, device, rack, :a)
  on_b = usable_strips(room, device, rack, :b)
  match device.supplies {
    0 => [Hookup {}]
    1 => on_a.map(a => Hookup { a }) + on_b.map(b => Hookup { b })
    2 => on_a.flat_map(a => on_b.map(b => Hookup { a, b }))
  }
}

// Whether the rack could hold and power the device, whichever strips its kept cords are on.
pub fn rack_suits(room: Room, device: Device, rack: RackId) -> Bool {
  claim if room_needs.is_home(room, device, rack) { result }

  if not can_mount(room, device, rack) { return false }
  on_a = room.strips.any(strip => can_power(strip, device, rack, :a))
  on_b = room.strips.any(strip => can_power(strip, device, rack, :b))
  device.supplies <= Int(on_a) + Int(on_b)
}

pub fn can_mount(room: Room, device: Device, id: RackId) -> Bool {
  rack = room.racks[id]
  if device.fixed_rack() is some(fixed) and fixed != id { return false }
  if rack.max_weight is some(limit) and device.weight > limit { return false }
  device.height <= rack.height
}

fn can_power(strip: Strip, device: Device, rack: RackId, feed: Feed) -> Bool {
  strip.rack == rack
    and strip.feed == feed
    and strip.capacity >= device.power
    and strip.outlets.has(device.plug)
}

// A kept cord ties its supply to its strip, and only leaves a choice to a second supply.
fn usable_strips(room: Room, device: Device, rack: RackId, feed: Feed) -> List<StripId> {
  claim if room_needs.can_feed(room, device, rack, feed) { not result.is_empty() }

  room.strips_in(rack).filter(id => {
    can_power(room.strips[id], device, rack, feed)
      and device.kept_cords.all(
        cord => cord.strip == id or (device.supplies == 2 and room.strips[cord.strip].feed != feed)
      )
  })
}
