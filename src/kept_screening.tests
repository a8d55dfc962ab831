import ./planner { NoPlan }
import ./reader
import ./samples { with_kept }

// What's in the record uses up every capacity here exactly, and two lengths. Nothing is in stock.
const room_file = """
  feed A capacity=600W
  feed B capacity=600W
  rack R1 height=10U rise=0.2m max-weight=25kg
  rack R2 height=10U rise=0.2m
  junction J
  tray R1 J length=1m
  tray R2 J length=1m
  tray R1 R2 length=1m
  strip A1 rack=R1 capacity=600W feed=A outlets=2xC13,1xC19
  strip B1 rack=R1 capacity=500W feed=B outlets=2xC13
  strip A2 rack=R2 capacity=100W feed=A outlets=2xC13
  strip B2 rack=R2 capacity=100W feed=B outlets=2xC13
  device db height=2U weight=20kg power=500W supplies=2 ports=2xrj45
  device sw1 height=1U weight=5kg power=100W supplies=1 ports=2xrj45
  device sw2 height=1U weight=5kg power=100W supplies=1 ports=2xrj45 rack=R2 at=1
  link db sw1 type=rj45
  link sw2 db type=rj45
  pair sw1 sw2
  """

const record = """
  mounted db rack=R1 at=1
  cord db strip=A1 outlet=1 length=1m
  cord db strip=B1 outlet=1 length=0.697m
  mounted sw1 rack=R1 at=10
  cord sw1 strip=A1 outlet=2 length=1m
  mounted sw2 rack=R2 at=1
  cord sw2 strip=B2 outlet=1 length=1m
  cable db sw1 ports=1,1 length=9m
  cable sw2 db R2 J R1 ports=1,2 length=4.718m
  """

fn reasons(file: Str, installed: Str) -> List<Text> {
  _ = planner.plan_room(
    with_kept(reader.read_room(file), installed)
  ) catch NoPlan.impossible(found) {
    return found
  }

  []
}

fn if_room_changes(from: Str, to: Str) -> List<Text> {
  reasons(room_file.replace(from, to), record)
}

fn if_record_changes(from: Str, to: Str) -> List<Text> {
  reasons(room_file, record.replace(from, to))
}

test "what's kept may meet every limit exactly" { expect reasons(room_file, record) == [] }

test "a watt or a gram too many names the strip, feed or rack" {
  expect if_room_changes("capacity=500W", "capacity=499W") == [
    "strip B1 gives 499 W, but 500 W is kept on it",
    "db is kept in R1, which needs a C13 outlet for 500 W on each feed",
  ]
  expect if_room_changes("600W feed=A", "599W feed=A")
    == ["strip A1 gives 599 W, but 600 W is kept on it"]
  expect if_room_changes("600W\nfeed B capacity=600W", "900W\nfeed B capacity=599W")
    == ["feed B gives 599 W, but 600 W is kept on it"]
  expect if_room_changes("20kg", "20.001kg") == ["rack R1 takes 25 kg, but 25.001 kg is kept in it"]
}

test "a kept device has to be inside its rack, and where it's pinned" {
  unit = each(11, 101, 1_000_000)
  expect if_record_changes("at=10", "at={unit}")[0]
    == "sw1 is kept at U{unit} of R1, where it sticks out of the top"
  expect if_room_changes("R2 at=1", "R2 at=2") == ["sw2 is kept at U1 of R2, but pinned to U2"]
  expect if_room_changes("R2 at=1", "R1") == ["sw2 is kept at U1 of R2, but pinned to R1"]
}

test "a kept cord needs an outlet which fits it, and is in its rack and in reach" {
  expect if_record_changes("A1 outlet=2", each("A1 outlet=3", "A1 outlet=3 plug=C13"))
    == ["the kept cord from sw1 to outlet 3 of A1 has a C13 plug in a C19 outlet"]
  expect if_record_changes("A1 outlet=2", "A2 outlet=2")
    == ["the kept cord from sw1 to outlet 2 of A2 leaves its rack, R1"]
  expect if_record_changes("0.697m", "0.696m")
    == ["the kept cord from db to outlet 1 of B1 is 0.001 m too short"]
}

test "a device can't keep more cords than supplies, or two on one feed" {
  expect if_room_changes("supplies=2", "supplies=1")
    == ["db has more kept cords than supplies: to A1 and B1"]
  wider = room_file.replace("2xC13,1xC19", "3xC13")
  expect reasons(wider, record.replace("B1 outlet=1 length=0.697m", "A1 outlet=3 length=1m"))
    == ["db has both of its kept cords on feed A: to A1 and A1"]
}

test "a pair can't be kept on one feed, unless a half has a second supply" {
  roomy = room_file.replace("A capacity=600W", "A capacity=700W\nstock C13 1m")
  one_feed = record.replace("strip=B2", "strip=A2")
  expect reasons(roomy, one_feed) == ["the pair sw1 and sw2 are both kept on feed A alone"]
  expect reasons(roomy.replace("1 ports=2xrj45 rack", "2 ports=2xrj45 rack"), one_feed) == []
}

const near = "from port 1 of db to port 1 of sw1"
const far = "from port 1 of sw2 to port 2 of db"

test "a kept cable has to reach along its own route" {
  expect if_record_changes("4.718m", "4.717m") == ["the kept cable {far} is 0.001 m too short"]
}

test "a kept cable's stops have to lead from its first device's rack to its second's" {
  expect if_record_changes("R2 J R1", each("", "R2 J", "J R1", "R1 J R2", "R1 R2"))
    == ["the kept cable {far} has a route that doesn't lead from R2 to R1"]
  expect if_record_changes("db sw1", "db sw1 R1 J R1")
    == ["the kept cable {near} has stops, but both ends are in R1"]
}
