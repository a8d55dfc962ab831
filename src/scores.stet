// How the search compares layouts, including those that don't work yet.
import ./measures { length_text, weight_text }
import ./rooms { DeviceId, Feed, Pair, RackId, Room, StripId }

// What the search tries to reduce, from the most important down.
pub type Goal =
  | faults     // broken rules
  | disorder   // departures from filling each rack from the bottom, heaviest first
  | distance   // millimeters of network cable, plus a charge for mounting weight high
  | imbalance  // uneven loads on the strips

// Nothing limits how many devices, links or trays a room has, and these grow with their products.
pub data Score { faults: i128 = 0, disorder: i128 = 0, distance: i128 = 0, imbalance: i128 = 0 }

pub Score is Ordered

pub fn Score.of(self, goal: Goal) -> i128 {
  match goal {
    :faults => @faults
    :disorder => @disorder
    :distance => @distance
    :imbalance => @imbalance
  }
}

// Updates a total, one of whose parts has changed.
pub fn Score.replace_part(edit self, before: Score, after: Score) {
  @faults += after.faults - before.faults
  @disorder += after.disorder - before.disorder
  @distance += after.distance - before.distance
  @imbalance += after.imbalance - before.imbalance
}

pub type Fault =
  | too_tall(rack: RackId, units: Int)
  | too_heavy(rack: RackId, grams: Int)
  | strip_overloaded(strip: StripId, watts: Int)
  | feed_overloaded(feed: Feed, watts: Int)
  | no_outlet(device: DeviceId, strip: StripId)
  | no_route(link: Size, from: RackId, to: RackId)
  | too_far(link: Size, millimeters: Int)
  | shared_rack(Pair)
  | shared_feed(Pair)

// A bigger excess counts for more, so that the search can tell when it's getting closer. About one
// server too many scores 100, whatever it's measured in.
pub fn Fault.severity(self) -> Int {
  match self {
    :too_tall(_, units) => 60 * units
    :too_heavy(_, grams) => 20 + grams / 250
    :strip_overloaded(_, watts) | :feed_overloaded(_, watts) => 20 + watts / 5
    :too_far(_, millimeters) => 50 + millimeters / 40
    :no_route(_, _, _) => 200
    :no_outlet(_, _) | :shared_rack(_) | :shared_feed(_) => 100
  }
}

pub fn Fault.describe(self, room: Room) -> Text {
  match self {
    :too_tall(rack, units) => "rack {room.racks[rack].name} is {units}U too short"
    :too_heavy(rack, grams) => "rack {room.racks[rack].name} carries {weight_text(grams)} too much"
    :strip_overloaded(strip, watts) => "strip {room.strips[strip].name} is {watts} W over capacity"
    :feed_overloaded(feed, watts) => "feed {feed.label} is {watts} W over capacity"
    :no_outlet(id, strip) => {
      device = room.devices[id]
      "{device.name} has no free {device.plug} outlet in reach on strip {room.strips[strip].name}"
    }
    :no_route(link, from, to) =>
      "{link_text(room, link)} has no trays from {room.racks[from].name} to {room.racks[to].name}"
    :too_far(link, excess) =>
      "{link_text(room, link)} needs {length_text(excess)} more than the longest in stock"
    :shared_rack(pair) => "{pair_text(room, pair)} share a rack"
    :shared_feed(pair) => "{pair_text(room, pair)} depend on the same feed"
  }
}

fn link_text(room: Room, id: Size) -> Text {
  link = room.links[id]
  "the {link.connector} cable from {room.devices[link.from].name} to {room.devices[link.to].name}"
}

fn pair_text(room: Room, pair: Pair) -> Text {
  "the pair {room.devices[pair.first].name} and {room.devices[pair.second].name}"
}
