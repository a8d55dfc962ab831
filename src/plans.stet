// A finished layout: where each device goes, and what's plugged into it.
import ./measures { Millimeters }
import ./rooms { DeviceId, Feed, LinkId, RackId, Room, Spot, StripId, TrayId }

pub data Plan {
  placements: List<Placement>,  // one for each of the room's devices
  cables: List<Cable>,          // one for each of the room's links
}

pub data Placement { spot: Spot, cord_a: Cord? = none, cord_b: Cord? = none }

// Outlets and ports count from 0 here, and from 1 when they're printed.
pub data Cord { strip: StripId, outlet: Size, length: Millimeters }
pub data Cable { from_port: Size, to_port: Size, route: List<TrayId>, length: Millimeters }

// One thing to install.
pub type Part = device(DeviceId) | cord(DeviceId, Cord) | cable(LinkId)

pub fn Placement.cord(self, feed: Feed) -> Cord? {
  match feed {
    :a => @cord_a
    :b => @cord_b
  }
}

pub fn Placement.set_cord(edit self, feed: Feed, cord: Cord) {
  match feed {
    :a => @cord_a = cord
    :b => @cord_b = cord
  }
}

// The feed that this device can't run without, if there is one.
pub fn Placement.only_feed(self) -> Feed? {
  match (@cord_a, @cord_b) {
    (some(_), none) => :a
    (none, some(_)) => :b
    (none, none) | (some(_), some(_)) => none
  }
}

pub fn Placement.uses_strip(self, strip: StripId) -> Bool {
  @cord_a?.strip == strip or @cord_b?.strip == strip
}

// The most that a feed can be asked for, which is the whole draw of every device with a cord to it.
pub fn Plan.peak_on_feed(self, room: Room, feed: Feed) -> Int {
  room.device_ids()
    .sum(id => if @placements[id].cord(feed) is none { 0 } else { room.devices[id].power })
}

pub fn Plan.peak_on_strip(self, room: Room, strip: StripId) -> Int {
  room.device_ids()
    .sum(id => if @placements[id].uses_strip(strip) { room.devices[id].power } else { 0 })
}

pub fn Plan.devices_in(self, room: Room, rack: RackId) -> List<DeviceId> {
  room.device_ids().filter(id => @placements[id].spot.rack == rack)
}

pub fn Plan.weight_in(self, room: Room, rack: RackId) -> Int {
  @devices_in(room, rack).sum(id => room.devices[id].weight)
}
