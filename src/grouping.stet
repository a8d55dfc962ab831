// The search's starting point. Random moves are poor at gathering a switch and its servers into one
// rack, so this groups connected devices first, and then gives each group a rack.
import graph
import ./rooms { DeviceId, RackId, Room }
import ./routes { Routes }

type Grouper {
  room: read Room,
  racks_for: [List<RackId>],
  routes: Routes,
  members: List<List<DeviceId>>,  // by rack
  homes: List<RackId?>,           // by device
}

// Picks one of each device's suitable racks. The result is only a guess, and may overfill some.
pub fn first_racks(room: Room, racks_for: [List<RackId>]) -> List<RackId> {
  var grouper = Grouper {
    room,
    racks_for,
    routes: Routes(room),
    members: List.filled(room.racks.size, List<DeviceId>()),
    homes: List.filled(room.devices.size, none),
  }

  // The groups that have the least choice go first, and then the tallest.
  var groups = grouper.groups()
  groups.sort_by(group => (grouper.racks_that_hold(group), -height_of(room, group)))
  for group in groups { grouper.seat(group) }
  grouper.homes.map(home => home else panic("every device is in a group"))
}

// Merges along the shortest cables and the thickest bundles first, while a group still fits a rack.
fn Grouper.groups(self) -> List<List<DeviceId>> {
  var counts = Map<rooms.Link, Int>()
  for id, link in @room.links {
    if not @room.kept_cables.has(id) { counts.increment(link) }
  }

  bundles =
    counts.entry_list().sorted_by(each => (@room.longest_in_stock(each.key.connector), -each.value))
  var sets = graph.UnionFind(), groups = @room.device_ids().map(id => List.filled(1, id))
  for bundle in bundles {
    (one, other) = (sets.find(bundle.key.from), sets.find(bundle.key.to))
    if one == other { continue }
    merged = copy groups[one] + copy groups[other]
    if not @room.rack_ids().any(rack => @holds(rack, merged)) { continue }
    _ = sets.union(one, other)
    groups[max(one, other)].clear()
    groups[min(one, other)] = merged
  }

  groups.filter(group => not group.is_empty())
}

// A group that no rack has room for is broken up.
fn Grouper.seat(edit self, group: [DeviceId]) {
  roomy = @room.rack_ids().filter(rack => @holds(rack, @members[rack] + group))
  if roomy.is_empty() and group.size > 1 {
    for id in group { @seat([id]) }
    return
  }

  options = if roomy.is_empty() { @racks_for[group[0]] } else { roomy }
  home = options.min_by(rack => (@remoteness(group, rack), height_of(@room, @members[rack])))
    else panic("screening has found every device a rack")
  @members[home].extend(group)
  for id in group { @homes[id] = home }
}

// Of the group's links to devices that have a rack, how many would have no route from this one, and
// the length of tray that the rest would need.
fn Grouper.remoteness(self, group: [DeviceId], rack: RackId) -> (Int, i128) {
  var cut_off = 0, total = i128(0)
  for link in @room.links {
    peer = if group.has(link.from) {
      link.to
    } else if group.has(link.to) {
      link.from
    } else {
      continue
    }

    home = @homes[peer] else continue
    if @routes.length(rack, home) is some(length) { total += length } else { cut_off += 1 }
  }

  (cut_off, total)
}

fn Grouper.racks_that_hold(self, group: [DeviceId]) -> Int {
  @room.rack_ids().count(rack => @holds(rack, group))
}

// An estimate, which treats all of the rack's strips as one.
fn Grouper.holds(self, id: RackId, group: [DeviceId]) -> Bool {
  (rack, devices) = (@room.racks[id], @room.devices[..])
  if height_of(@room, group) > rack.height { return false }
  if rack.max_weight is some(limit) and group.sum(each => devices[each].weight) > limit {
    return false
  }

  strips = @room.strips_in(id)
  cords = group.sum(each => devices[each].supplies)
  watts = group.sum(each => devices[each].supplies * devices[each].power)
  cords <= strips.sum(strip => @room.strips[strip].outlets.size)
    and watts <= strips.sum(strip => @room.strips[strip].capacity)
    and group.all(each => @racks_for[each].has(id))
    and not @room.pairs.any(pair => group.has(pair.first) and group.has(pair.second))
}

fn height_of(room: Room, group: [DeviceId]) -> Int { group.sum(id => room.devices[id].height) }
