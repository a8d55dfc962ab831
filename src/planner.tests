import ./samples { room_with }

fn passive(name: Str, height: Int, kilograms: Int, more: Str = "") -> Text {
  "device {name} height={height}U weight={kilograms}kg power=0W ports=24xsfp {more}"
}

fn plan_for(lines: [Str]) -> Plan { plan_room(room_with(lines.join("\n"))) }

fn Plan.racks(self) -> List<Size> { @placements.map(placement => placement.spot.rack) }

fn Plan.bottoms(self) -> List<Int> { @placements.map(placement => placement.spot.bottom) }

const two_racks = """
  rack R1 height=10U rise=0.2m
  rack R2 height=10U rise=0.2m
  tray R1 R2 length=1m
  strip A1 rack=R1 feed=A capacity=1000W outlets=4xC13
  strip B1 rack=R1 feed=B capacity=1000W outlets=4xC13
  strip A2 rack=R2 feed=A capacity=1000W outlets=4xC13
  strip B2 rack=R2 feed=B capacity=1000W outlets=4xC13
  stock C13 1m 2m
  stock sfp 2m 5m
  """

fn server(name: Str, watts: Int, supplies: Int) -> Text {
  "device {name} height=1U weight=9kg power={watts}W supplies={supplies} ports=9xsfp"
}

test "an empty room has an empty plan" {
  expect plan_for([]) == Plan { placements: [], cables: [] }
}

test "a rack is filled from the bottom, heaviest first" {
  plan = plan_for([
    "rack R height=42U rise=0m",
    passive("x", 1, 5),
    passive("y", 4, 60),
    passive("z", 2, 20),
  ])
  expect plan.bottoms() == [7, 1, 5]
}

test "a pair is split across racks and feeds, however many cables join it" {
  plan = plan_for([
    two_racks,
    server("x", 50, 1),
    server("y", 50, 1),
    "link x y type=sfp count=9",
    "pair x y",
  ])
  expect plan.racks().sorted() == [0, 1]
  expect plan.placements[0].only_feed() != plan.placements[1].only_feed()
  expect plan.cables.all(cable => cable.length == 5000 and cable.route == [0])
}

test "strips that would only cope while sharing the load aren't enough" {
  lines = [two_racks, server("x", 600, 2), server("y", 600, 2), server("z", 600, 2)]
  expect plan_for(lines) fails :not_found(faults)
    and faults.size == 2
    and faults.all(fault => fault.ends_with("is 200 W over capacity"))
}

test "racks can be filled to the last unit" {
  devices = List.filled_by(6, at => passive("d{at}", [5, 4, 4, 3, 2, 2][at], 10))
  racks = plan_for([two_racks, devices.join("\n")]).racks()
  expect racks[0] == racks[3] and racks[1] == racks[2]
}
