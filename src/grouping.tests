import ./samples { room_with }

fn racks_with(ties: Str) -> List<RackId> {
  devices = ["a", "b", "c", "d"].map(name => "device {name} height=1U weight=1kg power=0W")
  room = room_with("""
    rack R1 height=2U rise=0m
    rack R2 height=2U rise=0m
    stock short 2m
    stock long 50m
    {devices.join("\n")}
    {ties}
    """)
  first_racks(room, List.filled(4, room.rack_ids()))
}

test "a short cable binds more than a thick bundle, and that more than a thin one" {
  bundles = "link a b type=long\nlink a c type=long count=2"
  expect racks_with(bundles) == [0, 1, 0, 1]
  expect racks_with("{bundles}\nlink a d type=short") == [0, 1, 1, 0]
}

test "a pair isn't grouped" {
  expect racks_with("link a b type=short\npair a b")[..2] == [0, 1]
}
