// Reads a printed plan as the team would, from the text alone. It uses none of the program's code,
// and panics at anything that it doesn't understand. Weights are in grams and lengths in
// millimeters, and units, outlets and ports are numbered as they're printed.
import unicode

pub data Printout {
  racks: List<RackView>,
  noted_racks: List<Text>,
  strips: List<StripView>,
  outages: List<Outage>,
  cables: List<CableRow>,
  purchases: List<Purchase>,
}

// Such as "10 of 18U".
pub data Usage { used: Int, of: Int }

pub data RackView { name: Text, faces: List<Face>, units: Usage, weight: Int }
pub data Face { device: Text, weight: Int, bottom: Int, top: Int }

pub data StripView {
  name: Text,
  rack: Text,
  feed: Text,
  outlets: Usage,
  watts: Usage,
  rows: List<OutletRow>,
}

pub data OutletRow { outlet: Int, plug: Text, device: Text, watts: Int, length: Int }
pub data Outage { failed: Text, live: Text, watts: Usage, lost: List<Text> }
pub data CableEnd { device: Text, port: Int }
pub data CableRow { from: CableEnd, to: CableEnd, connector: Text, length: Int, stops: List<Text> }
pub data Purchase { count: Int, length: Int, item: Text }

const titles: List<Text> = [
  "Front views",
  "Outlet plan",
  "If a feed fails",
  "Network cables",
  "Shopping list",
]

pub fn read_printout(text: Str) -> Printout {
  [views, outlets, outages, cables, purchases] = sections(text) else panic("a section is missing")
  (drawings, _) = views.cut_text("\n\nNote: ")
  Printout {
    racks: drawings.split_text("\n\n").list().flat_map(band => read_band(band)),
    noted_racks: views.lines().filter(line => line.starts_with("Note: ")).map(line => {
      blanks(line, "Note: for everything to fit and reach, _ isn't filled from the bottom, _")[0]
    }),
    strips: outlets.split_text("\n\n").map(strip => read_strip(strip)),
    outages: outages.lines().chunks(2).map(lines => read_outage(lines[0], lines[1])),
    cables: rows(cables, "From Port To Port Type Length Route").map(row => read_cable(row)),
    purchases: rows(purchases, "Count Length Item").map(row => read_purchase(row)),
  }
}

pub fn heading(title: Str) -> Text { "{title}\n{"=".repeat(title.size)}\n" }

// What comes before a section's heading, and all that comes after it.
pub fn cut_at(text: Str, title: Str) -> (Str, Str) {
  (above, some(below)) = text.cut_text(heading(title)) else panic("there's no {title}")
  (above, below)
}

fn sections(text: Str) -> List<Text> {
  var bodies = List<Text>(), rest = text
  for title in reverse titles {
    (above, body) = cut_at(rest, title)
    bodies.insert(0, body.trim_end())
    rest = above
  }

  bodies
}

// What the line has in place of each _ in the form. A run of spaces counts as one.
fn blanks(line: Str, form: Str) -> List<Text> {
  spaced = "{line.words().list().join(" ")}\n"
  fixed = "{form}\n".split('_').map(part => Text(part))
  var found = List<Text>(), rest = spaced.strip_prefix(fixed[0]) else panic("{line} isn't {form}")
  for part in fixed[1..] {
    (blank, some(after)) = rest.cut_text(part) else panic("{line} isn't {form}")
    found.push(blank)
    rest = after
  }

  found
}

fn number(text: Str) -> Int { text.to_int() else panic("{text} isn't a number") }

fn thousandths(text: Str) -> Int {
  (whole, fraction) = text.cut('.')
  number(whole) * 1000 + number((fraction else "").pad_end(3, '0'))
}

fn usage(used: Str, of: Str) -> Usage { Usage { used: number(used), of: number(of) } }

fn rows(text: Str, headings: Str) -> List<Text> {
  if text == "" or text == "None." { return [] }
  lines = text.lines()
  _ = blanks(lines[0], headings)
  lines[1..].map(line => Text(line))
}

// What's in each column of the screen. A wide character leaves its second column empty.
fn columns(line: Str) -> List<Text> {
  var cells = List<Text>()
  for char in line.chars {
    cells.push("{char}")
    cells.grow_by(unicode.display_width("{char}") - 1, "")
  }

  cells
}

// Reads racks that stand side by side, each from its bottom left corner.
fn read_band(band: Str) -> List<RackView> {
  upward = band.lines().reversed().map(line => columns(line))
  var racks = List<RackView>()
  for left, cell in upward[1] {
    if cell == "└" { racks.push(read_rack(upward, left)) }
  }

  racks
}

fn read_rack(upward: [List<Text>], left: Int) -> RackView {
  right = left + (upward[1][left..].find("┘") else panic("a rack has no right side"))
  lid = upward.find_where(line => line.size > left and line[left] == "┌")
    else panic("a rack has no lid")
  var insides = List<Text>()
  for below, line in upward[2..lid] {
    expect line[..left].join("").words().last() == "{below + 1}"
    expect line[left] == "│" and line[right] == "│"
    insides.push(line[left + 1..right].join(""))
  }

  footer = blanks(upward[0][left..].join(""), "_ of _U, _ kg_")
  expect number(footer[1]) == insides.size
  RackView {
    name: upward[lid + 1][left..].join("").cut(' ').0,
    faces: read_faces(insides),
    units: usage(footer[0], footer[1]),
    weight: thousandths(footer[2]),
  }
}

// A device is a square, or an unbroken bracket with the label at its top.
fn read_faces(insides: [Text]) -> List<Face> {
  var faces = List<Face>(), open: Int? = none
  for below, inside in insides {
    unit = below + 1
    mark = inside.words().first() else ""
    expect (open is not none) == (mark is "┃" | "┏")
    if mark is "■" | "┏" {
      label = blanks(inside, "{mark} _ _ kg")
      bottom = open.take() else unit
      faces.push(Face { device: label[0], weight: thousandths(label[1]), bottom, top: unit })
    } else {
      expect inside.trim() is "" | "┗" | "┃"
      if mark == "┗" { open = unit }
    }
  }

  expect open is none
  faces
}

fn read_strip(text: Str) -> StripView {
  (heading, below) = text.cut('\n')
  found = blanks(heading, "_ (rack _, feed _): _ of _ outlets, at most _ of _ W")
  StripView {
    name: found[0],
    rack: found[1],
    feed: found[2],
    outlets: usage(found[3], found[4]),
    watts: usage(found[5], found[6]),
    rows: rows(below else "", "Outlet Plug Device Draw Cord").map(row => read_outlet(row)),
  }
}

fn read_outlet(row: Str) -> OutletRow {
  found = blanks(row, "_ _ _ _ W _ m")
  OutletRow {
    outlet: number(found[0]),
    plug: found[1],
    device: found[2],
    watts: number(found[3]),
    length: thousandths(found[4]),
  }
}

fn read_outage(load: Str, outcome: Str) -> Outage {
  found = blanks(load, "If _ fails, _ carries at most _ of _ W.")
  lost: List<Text> = if outcome.trim() == "Nothing goes off." {
    []
  } else {
    names = blanks(outcome, "Single-supply devices that go off: _")[0]
    names.split_text(", ").map(name => Text(name))
  }

  Outage { failed: found[0], live: found[1], watts: usage(found[2], found[3]), lost }
}

fn read_cable(row: Str) -> CableRow {
  found = blanks(row, "_ _ _ _ _ _ m _")
  stops = found[6].trim_prefix("within ").split_text(" > ").map(stop => Text(stop))
  expect found[6].starts_with("within ") == (stops.size == 1)
  CableRow {
    from: CableEnd { device: found[0], port: number(found[1]) },
    to: CableEnd { device: found[2], port: number(found[3]) },
    connector: found[4],
    length: thousandths(found[5]),
    stops,
  }
}

fn read_purchase(row: Str) -> Purchase {
  found = blanks(row, "_ _ m _")
  Purchase { count: number(found[0]), length: thousandths(found[1]), item: found[2] }
}
