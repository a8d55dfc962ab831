import ./planner
import ./samples { room_with }

test "a plan is printed in full" {
  room = room_with("""
    rack R1 height=2U rise=0.3m
    rack R2 height=1U rise=0.3m
    junction door
    tray R1 door length=1m
    tray door R2 length=1m
    strip A1 rack=R1 feed=A capacity=900W outlets=1xC13,1xC19
    strip B1 rack=R1 feed=B capacity=800W outlets=1xC19
    strip B2 rack=R2 feed=B capacity=700W outlets=1xC13
    device db height=2U weight=30kg power=600W supplies=2 plug=C19 ports=1xrj45,2xsfp
    device sw height=1U weight=4kg power=50W supplies=1 ports=8xsfp
    link sw db type=sfp count=2
    stock C13 0.5m 1m
    stock C19 2m
    stock sfp 4m 5m 7m
    """)
  expect render(room, planner.plan_room(room)) == """
    Front views
    ===========
      R1
      ┌─────────────┐    R2
    2 │ ┏ db  30 kg │    ┌─────────────┐
    1 │ ┗           │  1 │ ■ sw   4 kg │
      └─────────────┘    └─────────────┘
      2 of 2U, 30 kg     1 of 1U, 4 kg

    Outlet plan
    ===========
    A1 (rack R1, feed A): 1 of 2 outlets, at most 600 of 900 W
      Outlet  Plug  Device   Draw  Cord
           2  C19   db      600 W   2 m

    B1 (rack R1, feed B): 1 of 1 outlets, at most 600 of 800 W
      Outlet  Plug  Device   Draw  Cord
           1  C19   db      600 W   2 m

    B2 (rack R2, feed B): 1 of 1 outlets, at most 50 of 700 W
      Outlet  Plug  Device  Draw  Cord
           1  C13   sw      50 W   1 m

    If a feed fails
    ===============
    If A fails, B carries at most 650 of 10000 W.
      Nothing goes off.
    If B fails, A carries at most 600 of 10000 W.
      Single-supply devices that go off: sw

    Network cables
    ==============
    From  Port  To  Port  Type  Length  Route
    sw       1  db     2  sfp      5 m  R2 > door > R1
    sw       2  db     3  sfp      5 m  R2 > door > R1

    Shopping list
    =============
    Count  Length  Item
        2     5 m  sfp network cable
        1     1 m  C13 power cord
        2     2 m  C19 power cord

    """
}

test "a rack is pointed out if a device had to be lifted" {
  (stock, is_lifted) = each(("2m", true), ("5m", false))
  room = room_with("""
    rack R height=42U rise=0m
    device sw height=1U weight=50kg power=0W ports=1xsfp rack=R at=42
    device db height=2U weight=30kg power=0W ports=1xsfp
    link sw db type=sfp
    stock sfp {stock}
    """)
  expect render(room, planner.plan_room(room)).contains("R isn't filled from the bottom")
    == is_lifted
}
