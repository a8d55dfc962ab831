// A server room and its equipment, as the team describes them, and what of that is kept as it
// was installed.
import ./measures { Grams, Millimeters, Percent, Units, Watts }
import ./plans { Cable, Cord }

// Each id is an index into the Room's list of that thing.
pub type RackId = Size
pub type StripId = Size
pub type TrayId = Size
pub type DeviceId = Size
pub type LinkId = Size

pub table Feed | label: Str {
  a            | "A"
  b            | "B"
}

pub fn Feed.other(self) -> Feed {
  if self == :a { :b } else { :a }
}

pub data Rack {
  name: Text,
  height: Units,
  rise: Millimeters,  // from the top unit to the tray
  max_weight: Grams?,
}

// A vertical power strip, which runs from unit `from` to unit `to` of its rack.
pub data Strip {
  name: Text,
  rack: RackId,
  feed: Feed,
  capacity: Watts,
  outlets: List<Text>,  // the connector of each, from the bottom up
  from: Units,
  to: Units,
}

// A place where trays end.
pub type Point = rack(RackId) | junction(Size)

pub data Tray { from: Point, to: Point, length: Millimeters }

pub type Supplies = Int where 0 <= it <= 2

pub data Device {
  name: Text,
  height: Units,
  weight: Grams,
  power: Watts,  // the whole device's draw, which one supply takes if the other loses its feed
  supplies: Supplies,
  plug: Text,
  ports: List<Text>,  // the connector of each
  pin: Pin?,
  kept_spot: Spot? = none,
  kept_cords: List<Cord> = [],  // as recorded, so there may be too few or too many
}

// The rack that the team has chosen for a device, and perhaps its lowest unit.
pub data Pin { rack: RackId, bottom: Units? }

pub fn Device.spot_at(self, rack: RackId, bottom: Int) -> Spot {
  Spot { rack, bottom, top: bottom + @height - 1 }
}

// In both of these, a kept device counts as pinned where it is.
pub fn Device.fixed_rack(self) -> RackId? { @kept_spot?.rack else @pin?.rack }

pub fn Device.fixed_spot(self) -> Spot? {
  if @kept_spot is some(spot) { return spot }
  pin = try @pin
  @spot_at(pin.rack, try pin.bottom)
}

// One network cable.
pub data Link { from: DeviceId, to: DeviceId, connector: Text }

// A recorded cable, turned to run the way of the link that it serves. `ends` are the first and last
// of its stops, if it has any.
pub data KeptCable { cable: Cable, ends: (Point, Point)? }

// Two devices that stand in for each other.
pub data Pair { first: DeviceId, second: DeviceId }

pub data Cabling {
  slack_percent: Percent = 10,
  lead: Millimeters = 500,  // from a socket on a device to the side of its rack
}

pub data Room {
  capacity_a: Watts = 0,
  capacity_b: Watts = 0,
  racks: List<Rack> = [],
  strips: List<Strip> = [],
  junctions: List<Text> = [],
  trays: List<Tray> = [],
  devices: List<Device> = [],
  links: List<Link> = [],
  pairs: List<Pair> = [],
  stock: Map<Text, List<Millimeters>> = Map(),  // the lengths on sale, by connector
  cabling: Cabling = Cabling {},
  kept_cables: Map<LinkId, KeptCable> = Map(),
}

pub fn Room.capacity(self, feed: Feed) -> Watts {
  match feed {
    :a => @capacity_a
    :b => @capacity_b
  }
}

pub fn Room.name_of(self, point: Point) -> Text {
  match point {
    :rack(rack) => @racks[rack].name
    :junction(junction) => @junctions[junction]
  }
}

pub fn Room.stock_of(self, connector: Str) -> [Millimeters] {
  if @stock.get(connector) is some(lengths) { lengths } else { [] }
}

pub fn Room.longest_in_stock(self, connector: Str) -> Millimeters {
  @stock_of(connector).max() else panic("screening refuses a connector that has no stock")
}

// Where a device is mounted. It fills the units from `bottom` to `top`, including both.
pub data Spot { rack: RackId, bottom: Int, top: Int }

// The unit that an outlet is level with. Outlets are spread evenly along their strip.
pub fn Strip.unit_of(self, outlet: Size) -> Int {
  require outlet < @outlets.size
  claim if @from <= @to { @from <= result <= @to }

  // Each outlet has an equal share of the strip, and the middle of its share is inside that unit.
  // Heights are from the foot of the strip, and are scaled to make them whole numbers.
  claim if @from <= @to {
    (unit, share) = (2 * @outlets.size, 2 * (@to - @from + 1))
    (result - @from) * unit <= outlet * share + share / 2 < (result - @from + 1) * unit
  }

  @from + (2 * outlet + 1) * (@to - @from + 1) / (2 * @outlets.size)
}

pub fn Room.device_ids(self) -> List<DeviceId> {
  claim result.size == @devices.size and every at, id in result { id == at }

  List.filled_by(@devices.size, id => DeviceId(id))
}

pub fn Room.rack_ids(self) -> List<RackId> { List.filled_by(@racks.size, id => RackId(id)) }

pub fn Room.strips_in(self, rack: RackId) -> List<StripId> {
  List.filled_by(@strips.size, id => StripId(id)).filter(id => @strips[id].rack == rack)
}

// Where a tray leads from `start`, or none if it doesn't end there.
pub fn Tray.far_end(self, start: Point) -> Point? {
  if start == @from { @to } else if start == @to { @from } else { none }
}

// The names of the points that a route passes, including the racks at its ends.
pub fn Room.stops_along(self, start: RackId, route: [TrayId]) -> List<Text> {
  var point = Point.rack(start), stops: List<Text> = [@name_of(point)]
  for tray in route {
    point = @trays[tray].far_end(point) else panic("a safe plan's routes are unbroken")
    stops.push(@name_of(point))
  }

  stops
}

// Whether someone who's told to go from one point to the next has only one tray to choose from.
pub spec fn has_one_tray_per_hop(room: Room) -> Bool {
  every id, tray in room.trays {
    every other in 0..id { not is_between(room.trays[other], tray.from, tray.to) }
  }
}

pub spec fn is_between(tray: Tray, one: Point, other: Point) -> Bool {
  (tray.from == one and tray.to == other) or (tray.from == other and tray.to == one)
}
