// The printed plan.
import unicode
import ./front_views
import ./measures { length_text }
import ./plans { Plan }
import ./products { Product }
import ./records { Entry }
import ./rooms { DeviceId, Feed, RackId, Room, StripId, TrayId }
import ./safety
import ./shopping { Sourcing }
import ./stacking

// What's reported of a plan that keeps a record, besides the whole room.
pub data Changes { taken_out: List<Entry>, is_reusing: Bool = false }

pub fn render(room: Room, plan: Plan, changes: Changes? = none) -> Text {
  proved require safety.is_safe(room, plan)

  var sections: List<Text> = [
    section("Front views", front_views.draw(room, plan) + mounting_notes(room, plan)),
    section("Outlet plan", outlet_plan(room, plan)),
    section("If a feed fails", Feed.all.map(feed => failure(room, plan, feed)).join("")),
    section("Network cables", cable_table(room, plan)),
  ]

  sourcing = shopping.source_parts(room, plan, spares_in(changes))
  if changes is some(work) {
    sections.push(section("Take out", records.write(work.taken_out)))
    sections.push(section("Put in", records.write_parts(room, plan, sourcing.put_in)))
    if work.is_reusing {
      sections.push(section("Reuse", reuse_list(room, plan, work.taken_out, sourcing)))
    }
  }

  sections.push(section("Shopping list", shopping_list(sourcing.to_buy)))
  sections.join("\n")
}

fn spares_in(changes: Changes?) -> [Entry] {
  if changes is some(work) and work.is_reusing { work.taken_out } else { [] }
}

fn section(title: Str, body: Str) -> Text {
  "{title}\n{"=".repeat(title.size)}\n{if body.is_empty() { "None.\n" } else { body }}"
}

fn with_headings(
  headings: List<Text>,
  take rows: List<List<Text>>,
  alignments: [unicode.Align],
) -> Text {
  if rows.is_empty() { return "" }
  rows.insert(0, headings)
  unicode.format_table(rows, alignments)
}

// Points out each rack that isn't filled from the bottom, heaviest first, as it may be less stable.
fn mounting_notes(room: Room, plan: Plan) -> Text {
  notes = room.rack_ids().filter(rack => not is_bottom_heavy(room, plan, rack)).map(rack => {
    name = room.racks[rack].name
    "Note: for everything to fit and reach, {name} isn't filled from the bottom, heaviest first.\n"
  })

  if notes.is_empty() { "" } else { "\n{notes.join("")}" }
}

// Devices that are pinned to a unit are the team's own choice, and only count as obstacles.
fn is_bottom_heavy(room: Room, plan: Plan, rack: RackId) -> Bool {
  ids = plan.devices_in(room, rack).sorted_by(id => plan.placements[id].spot.bottom)
  fixed = ids.filter_map(id => room.devices[id].fixed_spot())
  loose = ids.filter(id => room.devices[id].fixed_spot() is none)
  items = loose.map(id => stacking.Item { height: room.devices[id].height })
  lowest = stacking.stack(room.racks[rack].height, fixed, items)
  loose.map(id => plan.placements[id].spot.bottom) == lowest
    and loose.map(id => -room.devices[id].weight).is_sorted()
}

fn outlet_plan(room: Room, plan: Plan) -> Text {
  strips = room.rack_ids().flat_map(rack => room.strips_in(rack))
  strips.map(strip => strip_plan(room, plan, strip)).join("\n")
}

fn strip_plan(room: Room, plan: Plan, id: StripId) -> Text {
  strip = room.strips[id]
  var plugged = List<(plans.Cord, DeviceId)>()
  for device, placement in plan.placements {
    if placement.cord(strip.feed) is some(cord) and cord.strip == id {
      plugged.push((cord, device))
    }
  }

  plugged.sort_by(((cord, _)) => cord.outlet)
  rows = plugged.map(((cord, device)) => outlet_row(cord, room.devices[device]))
  place = "rack {room.racks[strip.rack].name}, feed {strip.feed.label}"
  outlets = "{rows.size} of {strip.outlets.size} outlets"
  load = "at most {plan.peak_on_strip(room, id)} of {strip.capacity} W"
  "{strip.name} ({place}): {outlets}, {load}\n"
    + with_headings(["  Outlet", "Plug", "Device", "Draw", "Cord"], rows, [
      :right,
      :left,
      :left,
      :right,
      :right,
    ])
}

fn outlet_row(cord: plans.Cord, device: rooms.Device) -> List<Text> {
  ["{cord.outlet + 1}", device.plug, device.name, "{device.power} W", length_text(cord.length)]
}

fn failure(room: Room, plan: Plan, failed: Feed) -> Text {
  live = failed.other()
  load = "{plan.peak_on_feed(room, live)} of {room.capacity(live)} W"
  lost = room.device_ids().filter(id => plan.placements[id].only_feed() == failed)
  names = lost.map(id => room.devices[id].name).join(", ")
  outcome = if lost.is_empty() {
    "Nothing goes off."
  } else {
    "Single-supply devices that go off: {names}"
  }

  "If {failed.label} fails, {live.label} carries at most {load}.\n  {outcome}\n"
}

fn cable_table(room: Room, plan: Plan) -> Text {
  var rows = List<List<Text>>()
  for id, link in room.links {
    cable = plan.cables[id]
    rows.push([
      room.devices[link.from].name,
      "{cable.from_port + 1}",
      room.devices[link.to].name,
      "{cable.to_port + 1}",
      link.connector,
      length_text(cable.length),
      route_text(room, plan.placements[link.from].spot.rack, cable.route),
    ])
  }

  with_headings(["From", "Port", "To", "Port", "Type", "Length", "Route"], rows, [
    :left,
    :right,
    :left,
    :right,
    :left,
    :right,
  ])
}

fn route_text(room: Room, start: RackId, route: [TrayId]) -> Text {
  stops = room.stops_along(start, route).join(" > ")
  if route.is_empty() { "within {stops}" } else { stops }
}

fn reuse_list(room: Room, plan: Plan, spares: [Entry], sourcing: Sourcing) -> Text {
  var text = ""
  for at, part in sourcing.put_in {
    source = sourcing.sources[at] else continue
    put_in = records.entry_for(room, plan, part)
    text.add("{records.line_for(spares[source])} -> {records.line_for(put_in)}\n")
  }

  text
}

fn shopping_list(quantities: Map<Product, Int>) -> Text {
  var entries = quantities.entry_list(), rows = List<List<Text>>()
  entries.sort_by(entry => (Int(entry.key.purpose), entry.key.connector[..], entry.key.length))
  for entry in entries {
    product = entry.key
    rows.push([
      "{entry.value}",
      length_text(product.length),
      "{product.connector} {product.purpose.label}",
    ])
  }

  with_headings(["Count", "Length", "Item"], rows, [:right, :right])
}
