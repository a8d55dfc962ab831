// What holds two devices together or apart: the cables between them, or being a redundant pair.
import ./hookups { Hookup }
import ./lengths
import ./rooms { DeviceId, Pair, Room, Spot }
import ./routes { Routes }
import ./scores { Fault, Score }

pub type Tie { pub readonly from: DeviceId, pub readonly to: DeviceId, kind: Kind }

type Kind = cables(Bundle) | redundant

// Links that have the same ends and connector are scored together. `link` is the first of them.
type Bundle { link: Size, count: Int, longest: Int }

pub fn ties_in(room: Room) -> List<Tie> {
  var bundles = Map<rooms.Link, Bundle>()
  for id, link in room.links {
    if room.kept_cables.has(id) { continue }  // Neither of its ends can move.
    longest = room.longest_in_stock(link.connector)
    bundles.get_or_insert(link, Bundle { link: id, count: 0, longest }).count += 1
  }

  bundles.map((link, bundle) => Tie { from: link.from, to: link.to, kind: :cables(bundle) })
    + room.pairs.map(pair => Tie { from: pair.first, to: pair.second, kind: :redundant })
}

pub data End { spot: Spot, hookup: Hookup }

pub data Verdict { fault: Fault? = none, distance: Int = 0 }

pub fn Verdict.score(self) -> Score {
  Score { faults: @fault?.severity() else 0, distance: @distance }
}

pub fn Tie.judge(self, room: Room, routes: Routes, from: End, to: End) -> Verdict {
  match @kind {
    :cables(bundle) => bundle.judge(room, routes, from.spot, to.spot)
    :redundant => Verdict { fault: pair_fault(Pair { first: @from, second: @to }, from, to) }
  }
}

fn Bundle.judge(self, room: Room, routes: Routes, from: Spot, to: Spot) -> Verdict {
  along_trays = routes.length(from.rack, to.rack)
    else return Verdict { fault: :no_route(@link, from.rack, to.rack) }
  needed = lengths.cable_needs(room, from, to, along_trays)
  if needed > @longest { return Verdict { fault: :too_far(@link, needed - @longest) } }
  Verdict { distance: needed * @count }
}

fn pair_fault(pair: Pair, one: End, other: End) -> Fault? {
  if one.spot.rack == other.spot.rack { return :shared_rack(pair) }
  feed = try one.hookup.only_feed()
  if other.hookup.only_feed() == feed { :shared_feed(pair) } else { none }
}
