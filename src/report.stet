// The printed plan.
import unicode
import ./front_views
import ./measures { length_text }
import ./plans { Plan }
import ./records { Entry }
import ./reuse { Reuse }
import ./rooms { DeviceId, Feed, RackId, Room, StripId, TrayId }
import ./safety
import ./shopping { Product }
import ./stacking

// `taken_out` is none if the plan keeps no record, and then no changes are listed or reused.
pub fn render(
  room: Room,
  plan: Plan,
  taken_out: List<Entry>? = none,
  is_reusing: Bool = false,
) -> Text {
  proved require safety.is_safe(room, plan)

  var sections: List<Text> = [
    section("Front views", front_views.draw(room, plan) + mounting_notes(room, plan)),
    section("Outlet plan", outlet_plan(room, plan)),
    section("If a feed fails", Feed.all.map(feed => failure(room, plan, feed)).join("")),
    section("Network cables", cable_table(room, plan)),
  ]

  if taken_out is some(entries) {
    sections.push(section("Take out", records.write(entries)))
    sections.push(section("Put in", records.record_of(room, plan, :only_new)))
  }

  if is_reusing and taken_out is some(entries) {
    found = reuse.match_up(room, plan, entries)
    sections.push(section("Reuse", reuse_list(room, plan, entries, found)))
    sections.push(section("Shopping list", shopping_list(found.to_buy)))
  } else {
    sections.push(section("Shopping list", shopping_list(shopping.quantities(room, plan))))
  }

  sections.join("\n")
}

fn section(title: Str, body: Str) -> Text {
  "{title}\n{"=".repeat(title.size)}\n{if body.is_empty() { "None.\n" } else { body }}"
}

fn with_headings(headings: List<Text>, rows: [List<Text>], alignments: [unicode.Align]) -> Text {
  if rows.is_empty() { "" } else { unicode.format_table([headings] + rows, alignments) }
}

// Points out each rack that isn't filled from the bottom, heaviest first, as it may be less stable.
fn mounting_notes(room: Room, plan: Plan) -> Text {
  notes = room.rack_ids().filter(rack => not is_bottom_heavy(room, plan, rack)).map(rack => {
    name = room.racks[rack].name
    "Note: for everything to fit and reach, {name} isn't filled from the bottom, heaviest first.\n"
  })

  if notes.is_empty() { "" } else { "\n{notes.join("")}" }
}

// Devices that are pinned to a unit are the team's own choice, and only count as obstacles.
fn is_bottom_heavy(room: Room, plan: Plan, rack: RackId) -> Bool {
  ids = plan.devices_in(room, rack).sorted_by(id => plan.placements[id].spot.bottom)
  fixed = ids.filter_map(id => room.devices[id].fixed_spot())
  loose = ids.filter(id => room.devices[id].fixed_spot() is none)
  items = loose.map(id => stacking.Item { height: room.devices[id].height })
  lowest = stacking.stack(room.racks[rack].height, fixed, items)
  loose.map(id => plan.placements[id].spot.bottom) == lowest
    and loose.map(id => -room.devices[id].weight).is_sorted()
}

fn outlet_plan(room: Room, plan: Plan) -> Text {
  strips = room.rack_ids().flat_map(rack => room.strips_in(rack))
  strips.map(strip => strip_plan(room, plan, strip)).join("\n")
}

fn strip_plan(room: Room, plan: Plan, id: StripId) -> Text {
  strip = room.strips[id]
  var plugged = List<(plans.Cord, DeviceId)>()
  for device, placement in plan.placements {
    if placement.cord(strip.feed) is some(cord) and cord.strip == id {
      plugged.push((cord, device))
    }
  }

  plugged.sort_by(((cord, _)) => cord.outlet)
  rows = plugged.map(((cord, device)) => outlet_row(cord, room.devices[device]))
  place = "rack {room.racks[strip.rack].name}, feed {strip.feed.label}"
  outlets = "{rows.size} of {strip.outlets.size} outlets"
  load = "at most {plan.peak_on_strip(room, id)} of {strip.capacity} W"
  "{strip.name} ({place}): {outlets}, {load}\n"
    + with_headings(["  Outlet", "Plug", "Device", "Draw", "Cord"], rows, [
      :right,
      :left,
      :left,
      :right,
      :right,
    ])
}

fn outlet_row(cord: plans.Cord, device: rooms.Device) -> List<Text> {
  ["{cord.outlet + 1}", device.plug, device.name, "{device.power} W", length_text(cord.length)]
}

fn failure(room: Room, plan: Plan, failed: Feed) -> Text {
  live = failed.other()
  load = "{plan.peak_on_feed(room, live)} of {room.capacity(live)} W"
  lost = room.device_ids().filter(id => plan.placements[id].only_feed() == failed)
  names = lost.map(id => room.devices[id].name).join(", ")
  outcome = if lost.is_empty() {
    "Nothing goes off."
  } else {
    "Single-supply devices that go off: {names}"
  }

  "If {failed.label} fails, {live.label} carries at most {load}.\n  {outcome}\n"
}

fn cable_table(room: Room, plan: Plan) -> Text {
  var rows = List<List<Text>>()
  for id, link in room.links {
    cable = plan.cables[id]
    rows.push([
      room.devices[link.from].name,
      "{cable.from_port + 1}",
      room.devices[link.to].name,
      "{cable.to_port + 1}",
      link.connector,
      length_text(cable.length),
      route_text(room, plan.placements[link.from].spot.rack, cable.route),
    ])
  }

  with_headings(["From", "Port", "To", "Port", "Type", "Length", "Route"], rows, [
    :left,
    :right,
    :left,
    :right,
    :left,
    :right,
  ])
}

fn route_text(room: Room, start: RackId, route: [TrayId]) -> Text {
  stops = room.stops_along(start, route).join(" > ")
  if route.is_empty() { "within {stops}" } else { stops }
}

fn reuse_list(room: Room, plan: Plan, taken_out: [Entry], found: Reuse) -> Text {
  var text = ""
  for at, part in found.put_in {
    source = found.sources[at] else continue
    put_in = records.entry_for(room, plan, part)
    text.add("{records.line_for(taken_out[source])} -> {records.line_for(put_in)}\n")
  }

  text
}

fn shopping_list(quantities: Map<Product, Int>) -> Text {
  var entries = quantities.entry_list(), rows = List<List<Text>>()
  entries.sort_by(entry => (Int(entry.key.purpose), entry.key.connector[..], entry.key.length))
  for entry in entries {
    product = entry.key
    rows.push([
      "{entry.value}",
      length_text(product.length),
      "{product.connector} {product.purpose.label}",
    ])
  }

  with_headings(["Count", "Length", "Item"], rows, [:right, :right])
}
