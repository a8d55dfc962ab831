import ./samples { room_with }

test "a route is the shortest by length, in either direction" {
  routes = Routes(room_with("""
    rack R1 height=1U rise=0m
    rack R2 height=1U rise=0m
    rack island height=1U rise=0m
    junction corner
    tray R1 R2 length=9m
    tray corner R1 length=2m
    tray corner R2 length=3m
    """))
  expect routes.length(0, 1) == 5000 and routes.trays(0, 1) == [1, 2]
  expect routes.length(1, 0) == 5000 and routes.trays(1, 0) == [2, 1]
  expect routes.length(2, 2) == 0 and routes.trays(2, 2) == []
  expect routes.length(0, 2) is none and routes.trays(0, 2) is none
}
