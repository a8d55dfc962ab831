// Fits out one rack from the search's choices: stacks its devices, plugs them in and scores it.
import ./hookups { Hookup }
import ./lengths
import ./plans { Cord, Placement }
import ./rooms { DeviceId, RackId, Room, Spot, StripId }
import ./scores { Fault, Score }
import ./sockets { Outlet }
import ./stacking

// What the search decides for one device. Its exact units and outlets follow from these.
pub data Choice {
  rack: RackId,
  hookup: Hookup,
  rank: Int,  // lower ranks go lower in the rack
  floor: Int = 1,
}

pub data Mounted { id: DeviceId, placement: Placement }

pub data Fitting {
  mounted: List<Mounted> = [],  // from the bottom up
  faults: List<Fault> = [],
  score: Score = Score {},
}

// The outlets of one strip that take the same plug, and have no kept cord in them.
type Bank { strip: StripId, plug: Text, outlets: List<Outlet> }

// A rack's strips and outlets, which are looked up once because the search refits it many times.
pub type Fitter { rack: RackId, strips: List<StripId>, banks: List<Bank> }

pub fn Fitter.new(room: Room, rack: RackId) -> Fitter {
  strips = room.strips_in(rack)
  kept = room.devices.flat_map(device => device.kept_cords)
  var banks = List<Bank>()
  for strip in strips {
    taken = Set.of(kept.filter(cord => cord.strip == strip).map(cord => cord.outlet))
    for plug in Set.of(room.strips[strip].outlets) {
      outlets = sockets.outlets_for(room.strips[strip], plug)
      banks.push(Bank { strip, plug, outlets: outlets.filter(each => not taken.has(each.index)) })
    }
  }

  Fitter { rack, strips, banks }
}

pub fn Fitter.fit(self, room: Room, choices: [Choice], members: [DeviceId]) -> Fitting {
  var loose = members.filter(id => room.devices[id].fixed_spot() is none)
  loose.sort_by(id => (choices[id].rank, id))
  var fitting = Fitting { mounted: fixed_devices(room, members) }
  fitting.stack(room, @rack, choices, loose)
  fitting.check_size(room, @rack)
  for bank in @banks { fitting.plug_in(room, choices, bank) }
  for strip in @strips { fitting.check_load(room, choices, strip) }
  fitting.score.faults = fitting.faults.sum(fault => fault.severity())
  fitting.score.disorder = disorder(room, choices, loose)
  fitting.score.distance = fitting.mounted.sum(each => i128(height_charge(room, each)))
  fitting
}

fn fixed_devices(room: Room, members: [DeviceId]) -> List<Mounted> {
  members.filter_map(id => fixed_device(room, id)).sorted_by(each => each.placement.spot.bottom)
}

// A kept device comes with its cords.
fn fixed_device(room: Room, id: DeviceId) -> Mounted? {
  var mounted = mounted_at(id, try room.devices[id].fixed_spot())
  for cord in room.devices[id].kept_cords {
    mounted.placement.set_cord(room.strips[cord.strip].feed, cord)
  }

  mounted
}

fn mounted_at(id: DeviceId, spot: Spot) -> Mounted { Mounted { id, placement: Placement { spot } } }

fn Fitting.stack(edit self, room: Room, rack: RackId, choices: [Choice], loose: [DeviceId]) {
  fixed = @mounted.map(each => each.placement.spot)
  items =
    loose.map(id => stacking.Item { height: room.devices[id].height, floor: choices[id].floor })
  bottoms = stacking.stack(room.racks[rack].height, fixed, items)
  for at, id in loose {
    @mounted.push(mounted_at(id, room.devices[id].spot_at(rack, bottoms[at])))
  }

  @mounted.sort_by(each => each.placement.spot.bottom)
}

fn Fitting.check_size(edit self, room: Room, id: RackId) {
  rack = room.racks[id]
  highest = @mounted.last() else return
  excess = highest.placement.spot.top - rack.height
  if excess > 0 { @faults.push(:too_tall(id, excess)) }
  weight = @mounted.sum(each => room.devices[each.id].weight)
  if rack.max_weight is some(limit) and weight > limit {
    @faults.push(:too_heavy(id, weight - limit))
  }
}

fn Fitting.plug_in(edit self, room: Room, choices: [Choice], bank: Bank) {
  strip = room.strips[bank.strip]
  var users = List<Int>()
  for at, each in @mounted {
    is_on_strip = choices[each.id].hookup.on(strip.feed) == bank.strip
    if not is_on_strip or each.placement.cord(strip.feed) is not none { continue }
    if room.devices[each.id].plug == bank.plug { users.push(at) }
  }

  if users.is_empty() { return }
  stock = room.stock_of(bank.plug)
  spots = users.map(at => @mounted[at].placement.spot)
  picks = sockets.assign_outlets(room, spots, bank.outlets, room.longest_in_stock(bank.plug))
  for index, at in users {
    outlet = picks[index] else {
      @faults.push(:no_outlet(@mounted[at].id, bank.strip))
      continue
    }

    needed = lengths.cord_needs(room, spots[index], strip.unit_of(outlet))
    length = lengths.shortest_in_stock(stock, needed) else panic("the longest cord reaches")
    @mounted[at].placement.set_cord(strip.feed, Cord { strip: bank.strip, outlet, length })
  }
}

fn Fitting.check_load(edit self, room: Room, choices: [Choice], id: StripId) {
  strip = room.strips[id]
  load = @mounted.sum(each => {
    if choices[each.id].hookup.on(strip.feed) == id { room.devices[each.id].power } else { 0 }
  })

  if load > strip.capacity { @faults.push(:strip_overloaded(id, load - strip.capacity)) }

  // This sum is least when the strips are loaded in proportion to their capacities. A strip that
  // has no capacity is only ever offered to devices that draw nothing.
  if load > 0 { @score.imbalance += load * (load * 1000 / strip.capacity) }
}

// In grams: how much each device outweighs those below it, and if it's in a lifted stack, its
// weight for each unit below that stack. It's only 0 if they stand on each other, heaviest first.
fn disorder(room: Room, choices: [Choice], loose: [DeviceId]) -> i128 {
  weights = loose.map(id => room.devices[id].weight)
  var total = i128(0), lift = 0
  for at, weight in weights {
    lift = max(lift, choices[loose[at]].floor - 1)
    total += lift * (weight + 1) + weights[..at].sum(below => max(weight - below, 0))
  }

  total
}

// Raising 10 kg by some height counts as much as that length of cable.
fn height_charge(room: Room, mounted: Mounted) -> Int {
  room.devices[mounted.id].weight * lengths.height_of(mounted.placement.spot.bottom - 1) / 10_000
}
