// Draws the racks from the front, side by side.
import unicode
import ./measures { weight_text }
import ./plans { Plan }
import ./rooms { RackId, Room }

const page_width = 100
const gap = "  "

// All the lines have the same width.
type Drawing { width: Int, lines: List<Text> }

pub fn draw(room: Room, plan: Plan) -> Text {
  var bands = List<Text>(), band = List<Drawing>()
  for rack in room.rack_ids() {
    drawing = draw_rack(room, plan, rack)
    if not band.is_empty()
        and band.sum(each => each.width + gap.size) + drawing.width > page_width {
      bands.push(side_by_side(band))
      band.clear()
    }

    band.push(drawing)
  }

  bands.push(side_by_side(band))
  bands.join("\n")
}

// Racks of different heights stand on the same floor.
fn side_by_side(drawings: [Drawing]) -> Text {
  height = drawings.map(drawing => drawing.lines.size).max() else return ""
  var text = ""
  for above_floor in reverse 0..height {
    cells = drawings.map(drawing => {
      drawing.lines.get(drawing.lines.size - 1 - above_floor) else " ".repeat(drawing.width)
    })

    text.add("{cells.join(gap).trim_end()}\n")
  }

  text
}

fn draw_rack(room: Room, plan: Plan, id: RackId) -> Drawing {
  rack = room.racks[id]
  faces = unit_faces(room, plan, id)
  digits = "{rack.height}".size
  margin = " ".repeat(digits + 1)
  edge = "─".repeat(widest(faces))
  var lines: List<Text> = ["{margin}{rack.name}", "{margin}┌{edge}┐"]
  for index, face in reverse faces { lines.push("{"{index + 1}".pad_start(digits)} │{face}│") }
  used = plan.devices_in(room, id).sum(device => room.devices[device].height)
  lines.push("{margin}└{edge}┘")
  lines.push("{margin}{used} of {rack.height}U, {weight_text(plan.weight_in(room, id))}")
  width = widest(lines)
  Drawing { width, lines: lines.map(line => unicode.pad_end(line, width)) }
}

// What's seen in each unit, from the bottom up. A device is labeled in its top unit.
fn unit_faces(room: Room, plan: Plan, rack: RackId) -> List<Text> {
  name_width = widest(room.devices.map(device => device.name))
  weight_width = widest(room.devices.map(device => weight_text(device.weight)))
  var faces = List.filled(room.racks[rack].height, Text(""))
  for id in plan.devices_in(room, rack) {
    device = room.devices[id]
    spot = plan.placements[id].spot
    for unit in spot.bottom..spot.top {
      faces[unit - 1] = if unit == spot.bottom { "┗" } else { "┃" }
    }

    bracket = if device.height == 1 { "■" } else { "┏" }
    weight = weight_text(device.weight).pad_start(weight_width)
    faces[spot.top - 1] = "{bracket} {unicode.pad_end(device.name, name_width)}  {weight}"
  }

  faces.map(face => " {unicode.pad_end(face, name_width + weight_width + 4)} ")
}

fn widest(texts: [Text]) -> Int { texts.map(text => unicode.display_width(text)).max() else 0 }
