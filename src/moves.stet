// The random changes that the search tries.
import random
import ./drafts { Change, Draft }
import ./fittings { Choice }
import ./grouping
import ./hookups { Hookup, hookups_for }
import ./rooms { DeviceId, RackId, Room }

pub type Move =
  | relocate    // a device goes to another rack
  | trade       // and one or two from that rack take its place
  | swap_racks  // two racks exchange all that they can
  | replug      // a device changes strips
  | reorder     // two devices in a rack change places
  | lift        // a device rises or falls, leaving a gap below it
  | hoist       // both ends of a link go to the top of their racks, nearest the trays
  | settle      // a rack goes back to its natural order

pub type Mover {
  hookups: List<List<List<Hookup>>>,  // by device, and then by rack
  racks_for: List<List<RackId>>,
  peers: List<List<DeviceId>>,
  natural_ranks: List<Int>,
  pub rng: random.Rng,
}

// The room must have passed screening, so that every device suits some rack.
pub fn Mover.new(room: Room, seed: Int) -> Mover {
  hookups = room.devices.map(device => room.rack_ids().map(rack => hookups_for(room, device, rack)))
  racks_for = hookups.map(by_rack => room.rack_ids().filter(rack => not by_rack[rack].is_empty()))
  var natural_ranks = List.filled(room.devices.size, 0)
  for rank, id in room.device_ids().sorted_by(each => -room.devices[each].weight) {
    natural_ranks[id] = rank
  }

  var peers = List.filled(room.devices.size, List<DeviceId>())
  for link in room.links {
    peers[link.from].push(link.to)
    peers[link.to].push(link.from)
  }

  Mover { hookups, racks_for, peers, natural_ranks, rng: random.new(seed) }
}

pub fn Mover.first_choices(edit self, room: Room) -> List<Choice> {
  racks = grouping.first_racks(room, @racks_for)
  room.device_ids().map(id => {
    hookup = pick(edit @rng, @hookups[id][racks[id]])
    Choice { rack: racks[id], hookup, rank: @natural_ranks[id] }
  })
}

// Half the time, this is the rack of something that the device is linked to.
fn Mover.destination(edit self, draft: Draft, id: DeviceId) -> RackId {
  if @rng.chance(0.5) and @rng.choice(@peers[id]) is some(peer) { return draft.choices[peer].rack }
  pick(edit @rng, @racks_for[id])
}

// Proposes a move of this kind that involves the device. It may come to nothing.
pub fn Mover.propose(edit self, draft: Draft, move: Move, id: DeviceId) -> List<Change> {
  choice = draft.choices[id]
  here = choice.rack
  there = @destination(draft, id)
  match move {
    :relocate => @send(draft, [id], there)
    :trade => {
      count = min(if @rng.chance(0.8) { 1 } else { 2 }, draft.members[there].size)
      others = @rng.sample(draft.members[there], count)
      @send(draft, [id], there) + @send(draft, others, here)
    }
    :swap_racks =>
      @send(draft, draft.members[here], there) + @send(draft, draft.members[there], here)
    :replug => {
      hookup = pick(edit @rng, @hookups[id][here])
      if hookup == choice.hookup {
        []
      } else {
        [Change { id, choice: Choice { ..choice, hookup } }]
      }
    }
    :reorder => swap_ranks(draft, id, pick(edit @rng, draft.members[here]))
    :lift => {
      floor = if @rng.chance(0.5) {
        max(choice.floor - 1, 1)
      } else {
        1 + @rng.below(draft.room.racks[here].height)
      }

      [Change { id, choice: Choice { ..choice, floor } }]
    }
    :hoist => {
      peer = @rng.choice(@peers[id]) else return []
      [hoist(draft, id), hoist(draft, peer)]
    }
    :settle => draft.members[here].map(member => {
      Change {
        id: member,
        choice: Choice { ..draft.choices[member], rank: @natural_ranks[member], floor: 1 },
      }
    })
  }
}

// Moves those of the devices that suit the rack. Racks tend to be wired alike, so each takes the
// hookup that corresponds to its old one, which keeps a group of them balanced.
fn Mover.send(self, draft: Draft, ids: [DeviceId], rack: RackId) -> List<Change> {
  var changes = List<Change>()
  for id in ids {
    before = draft.choices[id]
    options = @hookups[id][rack]
    if before.rack == rack or options.is_empty() { continue }
    index = @hookups[id][before.rack].find(before.hookup) else panic("hookups come from this list")
    hookup = options[index % options.size]
    changes.push(Change { id, choice: Choice { rack, hookup, rank: @natural_ranks[id] } })
  }

  changes
}

fn hoist(draft: Draft, id: DeviceId) -> Change {
  choice = draft.choices[id]
  highest = draft.members[choice.rack].map(member => draft.choices[member].rank).max()
    else panic("a device is in its own rack")
  Change {
    id,
    choice: Choice { ..choice, rank: highest + 1, floor: draft.room.racks[choice.rack].height },
  }
}

fn swap_ranks(draft: Draft, one: DeviceId, other: DeviceId) -> List<Change> {
  [
    Change { id: one, choice: Choice { ..draft.choices[one], rank: draft.choices[other].rank } },
    Change { id: other, choice: Choice { ..draft.choices[other], rank: draft.choices[one].rank } },
  ]
}

pub fn pick<T: Copy>(edit rng: random.Rng, options: [T]) -> T { options[rng.below(options.size)] }
