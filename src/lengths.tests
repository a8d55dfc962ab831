import ./samples { room_with }

const room = room_with("""
  rack tall height=42U rise=0.2m
  rack short height=22U rise=1.1m
  strip P rack=tall feed=A capacity=1W outlets=4xC13 from=11 to=22
  cabling slack=10% lead=0.4m
  """)

test "a cable within a rack spans both devices" {
  low = Spot { rack: 0, bottom: 1, top: 4 }
  high = Spot { rack: 0, bottom: 19, top: 20 }

  // 400 + 889 + 400, and a tenth more.
  expect cable_needs(room, low, high, 0) == 1858 and cable_needs(room, high, low, 0) == 1858
}

test "a cable between racks climbs each of them" {
  from = Spot { rack: 0, bottom: 3, top: 4 }
  to = Spot { rack: 1, bottom: 3, top: 3 }

  // 400 + 1778 + 200 + 3000 + 1100 + 889 + 400, and a tenth more.
  expect cable_needs(room, from, to, 3000) == 8544
}

test "a cord runs to the level of its outlet" {
  expect [0, 1, 2, 3].map(outlet => room.strips[0].unit_of(outlet)) == [12, 15, 18, 21]

  // 400 + 889, and a tenth more.
  expect cord_needs(room, Spot { rack: 0, bottom: 2, top: 3 }, 21) == 1418
}

test "stock needn't be sorted, and an exact fit is enough" {
  expect shortest_in_stock([3000, 1000, 2000], 2000) == 2000
  expect shortest_in_stock([3000, 1000, 2000], 2001) == 3000
  expect shortest_in_stock([3000], 3001) is none and shortest_in_stock([], 0) is none
}
