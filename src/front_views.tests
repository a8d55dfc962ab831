import ./planner
import ./samples { room_with }

fn drawn(lines: Str) -> Text {
  room = room_with(lines)
  draw(room, planner.plan_room(room))
}

test "racks stand side by side, and wide characters keep them aligned" {
  expect drawn("""
    rack R1 height=2U rise=0m
    rack R2 height=4U rise=0m
    device 配線盤 height=1U weight=1.5kg power=0W rack=R1
    device disks height=3U weight=40kg power=0W
    """)
      .lines()
    == [
      "                          R2",
      "                          ┌──────────────────┐",
      "  R1                    4 │                  │",
      "  ┌──────────────────┐  3 │ ┏ disks    40 kg │",
      "2 │                  │  2 │ ┃                │",
      "1 │ ■ 配線盤  1.5 kg │  1 │ ┗                │",
      "  └──────────────────┘    └──────────────────┘",
      "  1 of 2U, 1.5 kg         3 of 4U, 40 kg",
    ]
}

test "a long row of racks wraps" {
  text = drawn(List.filled_by(20, at => "rack R{at} height=1U rise=0m").join("\n"))
  expect text.count("┌") == 20 and text.lines().all(line => line.char_count() <= page_width)
}
