import ./samples { room_with }

const room = room_with("""
  rack R1 height=4U rise=0m
  rack R2 height=4U rise=0m
  junction J
  tray R1 J length=1m
  tray R2 J length=1m
  strip P rack=R1 feed=A capacity=900W outlets=2xC13
  device a height=2U weight=1kg power=9W supplies=1 ports=4xrj45,1xsfp
  device b height=1U weight=1kg power=0W ports=4xrj45,1xsfp
  device new height=1U weight=1kg power=0W ports=1xrj45
  link a b type=sfp
  link a b type=rj45 count=2
  link b a type=rj45
  """)

const mounts = "mounted a rack=R1 at=2\nmounted b rack=R2 at=1"

// The devices are mounted after the lines that use them, as a record allows.
fn refit_with(lines: Str) -> Refit { keep(room, "{lines}\n{mounts}") }

test "an empty record leaves the room as it is" {
  expect keep(room, "") == Refit { room, taken_out: [] }
}

test "a device that's still in the room keeps its place and its cords" {
  devices = refit_with("cord a strip=P outlet=2 length=1.8m").room.devices
  expect devices.map(device => device.kept_spot)
    == [Spot { rack: 0, bottom: 2, top: 3 }, Spot { rack: 1, bottom: 1, top: 1 }, none]
  expect devices[0].kept_cords == [Cord { strip: 0, outlet: 1, length: 1800 }]
}

test "each cable serves the first unserved link with its connector, either way round" {
  refit = refit_with("""
    cable b a R2 J R1 ports=4,3 length=5m
    cable a b R1 J R2 ports=1,2 length=6m
    cable a b R1 J R2 ports=2,1 length=7m
    cable b a R2 J R1 ports=3,4 length=8m
    """)
  cables = refit.room.kept_cables
  expect cables.keys() == [1, 2, 3]
  expect cables[1].cable == Cable { from_port: 2, to_port: 3, route: [0, 1], length: 5000 }
  expect cables[2].cable == Cable { from_port: 0, to_port: 1, route: [0, 1], length: 6000 }
  expect cables[3].cable == Cable { from_port: 0, to_port: 1, route: [1, 0], length: 7000 }
  expect cables[1].ends == (:rack(0), :rack(1)) and cables[3].ends == (:rack(1), :rack(0))
  expect records.write(refit.taken_out) == "cable b a R2 J R1 ports=3,4 length=8m\n"
}

test "what goes is listed in the record's order, and may name what the room lacks" {
  gone = """
    cable a gone R1 door R9 ports=9,9 length=1m
    mounted gone rack=R9 at=50
    cable a b R1 door R2 ports=1,1 length=2m
    cord gone strip=P9 outlet=9 length=1m

    """
  only_sfp = Room { ..room, links: [room.links[0]] }
  refit = keep(only_sfp, "cable a b R1 J R2 ports=5,5 length=5m\n{gone}{mounts}")
  expect records.write(refit.taken_out) == gone and refit.room.kept_cables.keys() == [0]
}

test "a cord with another plug goes, even if its strip or outlet has gone too" {
  cord =
    "cord a {each("strip=P outlet=1", "strip=P outlet=3", "strip=Q outlet=1")} length=1m plug=C19\n"
  refit = refit_with(cord)
  expect records.write(refit.taken_out) == cord and refit.room.devices[0].kept_cords == []
}

test "a cable goes unless both of its ports have its connector, and leaves its link to the next" {
  cable =
    "cable a b R1 door R2 ports={each("1,1", "1,5", "5,1", "6,5", "5,6")} length=1m type=sfp\n"
  refit = refit_with(cable)
  expect records.write(refit.taken_out) == cable and refit.room.kept_cables.is_empty()

  misfit = "cable a b ports=1,1 length=1m type=sfp\n"
  next = refit_with("{misfit}cable a b ports=5,5 length=2m type=sfp")
  expect records.write(next.taken_out) == misfit and next.room.kept_cables.keys() == [0]
}

const mistakes: List<(Text, Text)> = [
  ("mounted gone rack=R1 at=1", "gone is already mounted on line 3"),
  ("mounted a rack=R1 at=2", "a is already mounted on line 1"),
  ("mounted new rack=J at=1", "there's no rack named J"),
  ("cord new strip=P outlet=1 length=1m", "the record doesn't mount new"),
  ("cord typo strip=P outlet=1 length=1m", "the record doesn't mount typo"),
  ("cord a strip=Q outlet=1 length=1m", "there's no strip named Q"),
  ("cord a strip=P outlet=3 length=1m", "P has no outlet 3"),
  ("cord a strip=P outlet=3 length=1m plug=C13", "P has no outlet 3"),
  ("cord new strip=P outlet=1 length=1m plug=C19", "the record doesn't mount new"),
  ("cable a new ports=9,9 length=1m type=sas", "the record doesn't mount new"),
  ("cable gone new ports=1,1 length=1m", "the record doesn't mount new"),
  ("cable a b ports=6,1 length=1m", "a has no port 6"),
  ("cable a b ports=1,6 length=1m", "b has no port 6"),
  ("cable a b ports=1,5 length=1m", "port 1 of a is rj45, but port 5 of b is sfp"),
  ("cable a b R1 door R2 ports=1,1 length=1m", "there's no rack or junction named door"),
  ("cable b a R2 R1 ports=1,1 length=1m", "there's no tray between R2 and R1"),
]

test "a line that doesn't fit the record or the room is reported with its number" {
  (line, message) = each(mistakes)
  expect keep(room, "{mounts}\nmounted gone rack=R1 at=1\n{line}\n{mounts}") fails mistake
    and mistake == Mistake { line: 4, message }
}

test "a cable between the room's devices needs real ports, even if it serves no link" {
  record = "{mounts}\ncable a b ports={each("6,1", "1,5")} length=1m"
  expect keep(Room { ..room, links: [] }, record) fails Mistake { line: 3, .. }
}

// Of each kind, the first would stay, and the others go. `P` is a device here as well as a strip.
const socket_users: List<(Text, List<Text>)> = [
  ("cord a strip=P outlet=1 length=1m", ["outlet 1 of P"]),
  ("cord a strip=P outlet=1 length=2m plug=C19", ["outlet 1 of P"]),
  ("cord P strip=P outlet=2 length=1m", ["outlet 2 of P"]),
  ("cord P strip=Q outlet=1 length=1m", ["outlet 1 of Q"]),
  ("cable a b ports=1,2 length=1m", ["port 1 of a", "port 2 of b"]),
  ("cable b a ports=2,9 length=1m type=sas", ["port 2 of b", "port 9 of a"]),
  ("cable P a ports=1,1 length=1m", ["port 1 of P", "port 1 of a"]),
  ("cable b P ports=1,2 length=1m", ["port 1 of b", "port 2 of P"]),
]

test "two lines are refused exactly if they share a socket, whether they would stay or go" {
  (first, taken) = each(socket_users)
  (second, wanted) = each(socket_users)
  lines = "{first}\nmounted P rack=R1 at=1\n{second}"
  if wanted.first_where(socket => taken.has(socket)) is some(socket) {
    expect refit_with(lines) fails mistake
      and mistake == Mistake { line: 3, message: "{socket} is already used on line 1" }
  } else {
    _ = refit_with(lines)
  }
}

test "a shared socket takes its turn among the other mistakes" {
  cord = "cord a strip=P outlet=1 length=1m"
  wrong = "cord a strip=Q outlet=1 length=1m"
  expect refit_with("{cord}\n{cord}\n{wrong}") fails Mistake { line: 2, .. }
  expect refit_with("{cord}\n{wrong}\n{cord}") fails Mistake { line: 2, .. }
  expect refit_with("{cord}\n{cord}\ncord") fails Mistake { line: 3, .. }
}
