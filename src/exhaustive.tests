// Compares the planner with trying every layout of a tiny room. The safety check can't notice a
// planner that gives up too easily, and this can. The model uses none of the program's code.
import ./planner
import ./reader

type Few = Int where 1 <= it <= 3
type OneOrTwo = Int where 1 <= it <= 2
type Index = Int where 0 <= it < 4

// Power is in hundreds of watts. Each rack has a strip on each feed.
data Server { height: OneOrTwo, weight: Few, power: Few, supplies: OneOrTwo }
data Cabinet { extra_height: Few, outlets: Few, extra_power: Few, max_weight: Few }

data Tiny {
  servers: [Server; 4],
  cabinets: [Cabinet; 2],
  extra_feed_power: [Few; 2],
  linked: (Index, Index),
  paired: (Index, Index),
  reach: Index,
}

fn Cabinet.height(self) -> Int { 2 + @extra_height }

fn Cabinet.power(self) -> Int { 3 + @extra_power }

fn Tiny.feed_power(self, feed: Int) -> Int { 4 + 2 * @extra_feed_power[feed] }

// How many rack units the one length of cable spans. Leads, trays and slack are all zero.
fn Tiny.cable_units(self) -> Int { 2 + @reach }

fn Tiny.file(self) -> Text {
  var lines: List<Text> = ["cabling slack=0% lead=0m", "tray R0 R1 length=0m", "stock C13 1m"]
  lines.push("stock sfp 0.{(@cable_units() * 45).zero_pad(3)}m")
  for id, cabinet in @cabinets {
    lines.push(
      "rack R{id} height={cabinet.height()}U rise=0m max-weight={4 * cabinet.max_weight}kg"
    )
    for feed in ["A", "B"] {
      size = "capacity={cabinet.power()}00W outlets={cabinet.outlets}xC13"
      lines.push("strip {feed}{id} rack=R{id} feed={feed} {size}")
    }
  }

  for id, server in @servers {
    power = "power={server.power}00W supplies={server.supplies}"
    lines.push("device d{id} height={server.height}U weight={server.weight}kg {power} ports=1xsfp")
  }

  for id, feed in ["A", "B"] { lines.push("feed {feed} capacity={@feed_power(id)}00W") }
  if @linked.0 != @linked.1 { lines.push("link d{@linked.0} d{@linked.1} type=sfp") }
  if @paired.0 != @paired.1 { lines.push("pair d{@paired.0} d{@paired.1}") }
  lines.join("\n")
}

data Place { rack: Int, bottom: Int, end: Int, feeds: [Bool; 2], server: Server }

fn Tiny.can_finish(self, places: [Place]) -> Bool {
  if not @is_within_limits(places) { return false }
  server = @servers.get(places.size) else return @is_connected_safely(places)
  for rack, cabinet in @cabinets {
    for bottom in 0..=cabinet.height() - server.height {
      end = bottom + server.height
      if places.any(place => place.rack == rack and place.bottom < end and bottom < place.end) {
        continue
      }

      for feeds in [[true, true], [true, false], [false, true]] {
        if feeds.count(is_used => is_used) == server.supplies
            and @can_finish(places + [Place { rack, bottom, end, feeds, server }]) {
          return true
        }
      }
    }
  }

  false
}

fn Tiny.is_within_limits(self, places: [Place]) -> Bool {
  for feed in 0..2 {
    on_feed = places.filter(place => place.feeds[feed])
    if on_feed.sum(place => place.server.power) > @feed_power(feed) { return false }
    for rack, cabinet in @cabinets {
      on_strip = on_feed.filter(place => place.rack == rack)
      if on_strip.size > cabinet.outlets { return false }
      if on_strip.sum(place => place.server.power) > cabinet.power() { return false }
    }
  }

  every rack, cabinet in @cabinets {
    places.sum(place => if place.rack == rack { place.server.weight } else { 0 })
      <= 4 * cabinet.max_weight
  }
}

fn Tiny.is_connected_safely(self, places: [Place]) -> Bool {
  (one, other) = (places[@paired.0], places[@paired.1])
  share_a_fate = one.rack == other.rack or (one.server.supplies == 1 and one.feeds == other.feeds)
  (from, to) = (places[@linked.0], places[@linked.1])
  units = if from.rack == to.rack {
    max(from.end, to.end) - min(from.bottom, to.bottom)
  } else {
    @cabinets[from.rack].height() - from.bottom + @cabinets[to.rack].height() - to.bottom
  }

  (@paired.0 == @paired.1 or not share_a_fate) and units <= @cable_units()
}

test "a tiny room gets a plan exactly when one exists" (tiny: Tiny) {
  room = reader.read_room(tiny.file())
  if tiny.can_finish([]) {
    _ = planner.plan_room(room)
  } else {
    expect planner.plan_room(room) fails _
  }
}

// The search used to settle for one rack that was slightly overweight.
test "a cable that only reaches between the tops of two racks" {
  tiny = Tiny {
    servers: [
      Server { height: 2, weight: 2, power: 1, supplies: 2 },
      Server { height: 1, weight: 2, power: 2, supplies: 1 },
      Server { height: 1, weight: 3, power: 2, supplies: 1 },
      Server { height: 2, weight: 1, power: 1, supplies: 1 },
    ],
    cabinets: [
      Cabinet { extra_height: 3, outlets: 3, extra_power: 1, max_weight: 1 },
      Cabinet { extra_height: 2, outlets: 1, extra_power: 2, max_weight: 3 },
    ],
    extra_feed_power: [3, 3],
    linked: (0, 2),
    paired: (0, 0),
    reach: 1,
  }

  expect planner.plan_room(reader.read_room(tiny.file())).cables[0].route == [0]
}
