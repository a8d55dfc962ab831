// The search's last step. To make one cable reach, the search may lift a whole stack, or leave a
// heavy device on a light one. This brings down each device that has no need to be up there.
import ./drafts { Change, Draft }
import ./fittings { Choice }
import ./rooms { DeviceId, RackId }

// A rack that's filled from the bottom, heaviest first, is left as it is. Nothing passes a device
// that's as heavy as itself, so no step is ever reversed.
pub fn lower_devices(edit draft: Draft) {
  loose = draft.room.device_ids().filter(id => draft.room.devices[id].fixed_spot() is none)
  var has_moved = true
  while has_moved {
    has_moved = false
    for id in loose {
      while drop_into_gap(edit draft, id) or trade_with_lighter(edit draft, id) { has_moved = true }
    }
  }
}

// Only the nearest gap is tried, since a cable that can't reach it can't reach a lower one.
fn drop_into_gap(edit draft: Draft, id: DeviceId) -> Bool {
  (spot, height) = (draft.placements[id].spot, draft.room.devices[id].height)
  var bottom = spot.bottom - 1
  for other in devices_below(draft, id) {
    below = draft.placements[other].spot
    if below.top < bottom { break }
    if draft.room.devices[other].fixed_spot() is none and not outweighs(draft, id, other) {
      return false
    }

    bottom = below.bottom - height
  }

  bottom >= 1 and try_mounting(edit draft, spot.rack, Map.of_pairs([(id, bottom)]))
}

fn trade_with_lighter(edit draft: Draft, id: DeviceId) -> Bool {
  other = devices_below(draft, id).first() else return false
  (spot, below) = (draft.placements[id].spot, draft.placements[other].spot)
  traded = [(id, below.bottom), (other, below.bottom + draft.room.devices[id].height)]
  below.top + 1 == spot.bottom
    and draft.room.devices[other].fixed_spot() is none
    and outweighs(draft, id, other)
    and try_mounting(edit draft, spot.rack, Map.of_pairs(traded))
}

// From the nearest down.
fn devices_below(draft: Draft, id: DeviceId) -> List<DeviceId> {
  spot = draft.placements[id].spot
  draft.members[spot.rack]
    .filter(other => draft.placements[other].spot.top < spot.bottom)
    .sorted_by(other => -draft.placements[other].spot.top)
}

fn outweighs(draft: Draft, one: DeviceId, other: DeviceId) -> Bool {
  draft.room.devices[one].weight > draft.room.devices[other].weight
}

// Moves these devices and holds the rest of the rack where it is, unless that causes a fault.
fn try_mounting(edit draft: Draft, rack: RackId, bottoms: Map<DeviceId, Int>) -> Bool {
  changes = draft.members[rack].map(id => {
    bottom = bottoms.get(id) else draft.placements[id].spot.bottom
    Change { id, choice: Choice { ..draft.choices[id], rank: bottom, floor: bottom } }
  })

  undo = draft.apply(changes)
  if draft.score.faults == 0 { return true }
  _ = draft.apply(undo)
  false
}
