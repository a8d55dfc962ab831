// Makes a plan for a room: the search proposes one, and the safety check decides.
import ./drafts { Draft }
import ./kept_needs
import ./kept_screening
import ./lengths
import ./plans { Cable, Plan }
import ./room_needs
import ./room_screening
import ./rooms { LinkId, Room }
import ./safety
import ./search { Effort }
import ./sockets

pub type NoPlan =
  | impossible(obstacles: List<Text>)
  | not_found(faults: List<Text>)  // those of the closest attempt

pub fn plan_room(room: Room, seed: Int = 1, effort: Effort = 1) -> Plan {
  claim if succeeds { safety.is_safe(room, result) }

  // Nobody is told that a room can't work when some plan for it would pass the check.
  claim if fails NoPlan.impossible(_) {
    every plan: Plan {
      if safety.is_safe(room, plan) returns passes { not passes }
    }
  }

  // Nobody is told to search for longer when the pins keep a pair together.
  claim if not room_needs.has_separable_pairs(room) { fails NoPlan.impossible(_) }

  prove every any_plan: Plan {
    if safety.is_safe(room, any_plan) returns true {
      room_needs.has_all(room) and kept_needs.has_all(room)
    }
  } by {
    room_needs.a_safe_plan_needs_all(room, any_plan)
    kept_needs.a_safe_plan_needs_all(room, any_plan)
  }

  kept = kept_screening.screen(room)
  obstacles = kept.obstacles + room_screening.obstacles(room, kept.faulty_devices)
  if not obstacles.is_empty() { fail NoPlan.impossible(obstacles) }
  draft = search.best_draft(room, seed, effort)
  faults = draft.faults()
  if not faults.is_empty() {
    fail NoPlan.not_found(faults.map(fault => fault.describe(room)))
  }

  ports = sockets.assign_ports(room) catch _ { panic("screening has counted the ports") }
  cables = List.filled_by(room.links.size, id => cable_for(draft, id, ports[id]))
  plan = Plan { placements: draft.placements, cables }
  if not safety.is_safe(room, plan) { panic("a layout with no faults failed the safety check") }
  plan
}

fn cable_for(draft: Draft, id: LinkId, ports: (Size, Size)) -> Cable {
  room = draft.room
  if room.kept_cables.get(id) is some(kept) { return kept.cable }
  link = room.links[id]
  from = draft.placements[link.from].spot
  to = draft.placements[link.to].spot
  route = draft.routes.trays(from.rack, to.rack) else panic("a missing route is a fault")
  needed = lengths.cable_needs(room, from, to, route.sum(tray => room.trays[tray].length))
  length = lengths.shortest_in_stock(room.stock_of(link.connector), needed)
    else panic("a cable that can't reach is a fault")
  Cable { from_port: ports.0, to_port: ports.1, route, length }
}
