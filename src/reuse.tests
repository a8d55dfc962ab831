import ./keeping
import ./planner
import ./samples { room_with }
import ./shopping { Sourcing }

// `new` needs a C13 cord, an rj45 cable and an sfp cable, in that order. All are 2 m long.
const room = room_with("""
  rack R height=4U rise=0m
  strip P rack=R feed=A capacity=900W outlets=2xC13,1xC19
  device panel height=1U weight=1kg power=0W ports=2xrj45,1xsfp,1xC13,1xrj45
  device new height=1U weight=9kg power=9W supplies=1 ports=1xrj45,1xsfp
  link new panel type=rj45
  link new panel type=sfp
  stock C13 2m
  stock rj45 2m
  stock sfp 2m
  """)

const mounts = "mounted panel rack=R at=4\nmounted old rack=R at=1\nmounted older rack=R9 at=1"

fn reusing(lines: Str) -> Sourcing {
  refit = keeping.keep(room, "{lines}\n{mounts}")
  shopping.source_parts(refit.room, planner.plan_room(refit.room), refit.taken_out)
}

test "each takes the first of its length, and only the rest is bought" {
  found = reusing("""
    cable old panel ports=1,1 length=2.001m
    cable panel older R R9 ports=2,7 length=2m
    cable old panel ports=2,5 length=2m
    cord old strip=P outlet=1 length=1.999m
    cord older strip=P outlet=2 length=2m
    """)
  expect found.sources == [none, 4, 1, none]
  expect found.to_buy
    == Map.of_pairs([(Product { purpose: :network, connector: "sfp", length: 2000 }, 1)])
}

test "one with another connector is passed over, and left for one that it fits" {
  found = reusing("""
    cord old strip=P outlet=3 length=2m
    cable old panel ports=1,3 length=2m
    cable old panel ports=2,1 length=2m
    cord old strip=P outlet=1 length=2m
    """)
  expect found.sources == [none, 3, 2, 1] and found.to_buy.is_empty()
}

test "a cable never stands in for a cord, even with the same connector" {
  expect reusing("cable old panel ports=1,4 length=2m") == reusing("")
}

test "nothing is reused if the room has no socket left to tell its connector" {
  line = each(
    "cord old strip=P9 outlet=1 length=2m",
    "cord old strip=P outlet=4 length=2m",
    "cable old older ports=1,1 length=2m",
    "cable old panel ports=1,6 length=2m",
  )
  expect reusing(line) == reusing("")
  expect reusing(line).to_buy.values() == [1, 1, 1]
}

test "nothing is taken twice, and what's unknown matches nothing" {
  cord = Product { purpose: :power, connector: "C13", length: 1000 }
  expect first_alike([none, cord, cord], [cord, none, cord, cord]) == [1, none, 2, none]
}
