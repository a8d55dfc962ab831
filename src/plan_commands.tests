// Runs the real main on a room alone, with no record.
import server/scenarios { run_command, write_file }
import ./commands { impossible, not_found, refusal, with_tool }
import ./samples { lone_db_room, office }

const readme: [u8] = embed "../README.md"
const small_room: [u8] = embed "../examples/small.room"

test "README.md shows the small room and its whole report" with scenarios {
  with_tool(() => {
    write_file("small.room", small_room)
    run = run_command("small.room")
    expect run.exit_code == 0 and readme.contains("```\n{run.stdout}```")
    expect readme.contains(small_room)
  })
}

test "the same room gives the same plan, from a file or from standard input" with scenarios {
  with_tool(() => {
    run = run_command("office.room")
    expect run.exit_code == 0 and run.stderr == "" and run.stdout.contains("R3 > corner > R2")
    expect run_command("", input: office) == run
  })
}

test "another seed can give another plan" with scenarios {
  with_tool(() => {
    input = """
      feed A capacity=1W
      feed B capacity=1W
      rack R height=1U rise=0m
      strip PA rack=R feed=A capacity=1W outlets=1xC13
      strip PB rack=R feed=B capacity=1W outlets=1xC13
      device x height=1U weight=1kg power=1W supplies=1
      stock C13 1m
      """
    runs = List.filled_by(8, seed => run_command("--seed {seed}", input: input))
    expect runs.all(run => run.exit_code == 0)
    expect Set.of(runs.map(run => run.stdout)).size == 2
  })
}

// The tap's cable only reaches the panel from U6 or above.
const tap_room = """
  feed A capacity=2000W
  feed B capacity=2000W
  rack R1 height=8U rise=0.5m
  device panel height=1U weight=1kg power=0W ports=1xsfp rack=R1 at=8
  device shelf height=2U weight=40kg power=0W
  device tap height=1U weight=3kg power=0W ports=1xsfp
  link tap panel type=sfp
  stock sfp 1.25m
  """

test "a device is lifted for its cable, and its rack gets a note" with scenarios {
  with_tool(() => {
    write_file("my.room", tap_room)
    run = run_command("my.room")
    expect run.exit_code == 0 and run.stdout == """
      Front views
      ===========
        R1
        ┌────────────────┐
      8 │ ■ panel   1 kg │
      7 │                │
      6 │ ■ tap     3 kg │
      5 │                │
      4 │                │
      3 │                │
      2 │ ┏ shelf  40 kg │
      1 │ ┗              │
        └────────────────┘
        4 of 8U, 44 kg

      Note: for everything to fit and reach, R1 isn't filled from the bottom, heaviest first.

      Outlet plan
      ===========
      None.

      If a feed fails
      ===============
      If A fails, B carries at most 0 of 2000 W.
        Nothing goes off.
      If B fails, A carries at most 0 of 2000 W.
        Nothing goes off.

      Network cables
      ==============
      From  Port  To     Port  Type  Length  Route
      tap      1  panel     1  sfp   1.25 m  within R1

      Shopping list
      =============
      Count  Length  Item
          1  1.25 m  sfp network cable

      """
  })
}

test "a pair with one supply each is split across racks and feeds" with scenarios {
  with_tool(() => {
    input = """
      feed A capacity=2000W
      feed B capacity=2000W
      rack R1 height=1U rise=0.5m
      rack R2 height=1U rise=0.5m
      strip R1-A rack=R1 feed=A capacity=1000W outlets=1xC13
      strip R2-A rack=R2 feed=A capacity=1000W outlets=1xC13
      strip R2-B rack=R2 feed=B capacity=60W outlets=1xC13
      device fw-1 height=1U weight=4kg power=60W supplies=1 rack=R1
      device fw-2 height=1U weight=4kg power=60W supplies=1
      pair fw-1 fw-2
      stock C13 0.5m 0.6m 1m
      """
    run = run_command("", input: input)
    expect run.exit_code == 0 and run.stdout == """
      Front views
      ===========
        R1                  R2
        ┌──────────────┐    ┌──────────────┐
      1 │ ■ fw-1  4 kg │  1 │ ■ fw-2  4 kg │
        └──────────────┘    └──────────────┘
        1 of 1U, 4 kg       1 of 1U, 4 kg

      Outlet plan
      ===========
      R1-A (rack R1, feed A): 1 of 1 outlets, at most 60 of 1000 W
        Outlet  Plug  Device  Draw   Cord
             1  C13   fw-1    60 W  0.6 m

      R2-A (rack R2, feed A): 0 of 1 outlets, at most 0 of 1000 W

      R2-B (rack R2, feed B): 1 of 1 outlets, at most 60 of 60 W
        Outlet  Plug  Device  Draw   Cord
             1  C13   fw-2    60 W  0.6 m

      If a feed fails
      ===============
      If A fails, B carries at most 60 of 2000 W.
        Single-supply devices that go off: fw-1
      If B fails, A carries at most 60 of 2000 W.
        Single-supply devices that go off: fw-2

      Network cables
      ==============
      None.

      Shopping list
      =============
      Count  Length  Item
          2   0.6 m  C13 power cord

      """
  })
}

test "a room that can't work prints no plan, and exits with 1" with scenarios {
  with_tool(() => {
    expect run_command("", input: office.replace("B capacity=7400W", "B capacity=5000W"))
      == impossible(["feed B gives 5000 W, but 5640 W would fall back on it"])

    expect run_command("", input: office.replace("sas  1m 2m", "sas 1m"))
      == not_found("the sas cable from backup to tape needs 0.345 m more than the longest in stock")
  })
}

test "a feed that's one watt short gives no plan" with scenarios {
  with_tool(() => {
    expect run_command("", input: lone_db_room.replace("B capacity=2000W", "B capacity=649W"))
      == impossible(["feed B gives 649 W, but 650 W would fall back on it"])
  })
}

test "a device that's pinned one unit too low for its cable gives no plan" with scenarios {
  with_tool(() => {
    expect run_command("", input: tap_room.replace("device tap", "device tap rack=R1 at=5"))
      == not_found("the sfp cable from tap to panel needs 0.046 m more than the longest in stock")
  })
}

test "bad input exits with 2" with scenarios {
  with_tool(() => {
    expect run_command("x") == refusal("\"x\": no such file or folder")
    expect run_command("-", input: "\nrack R") == refusal("line 2: rack needs height=")
    expect run_command("", input: lone_db_room.replace("rise=0.5m", "rise=0.5m max-wieght=20kg"))
      == refusal("line 3: rack has no setting max-wieght=")
    expect run_command("office.room --effort 0").exit_code == 2
  })
}

// Two racks with a cable between them, whose trays start on line 5.
fn two_racks_with(trays: Str) -> Text {
  """
    feed A capacity=1000W
    feed B capacity=1000W
    rack R1 height=2U rise=0.5m
    rack R2 height=2U rise=0.5m
    {trays}
    device a height=1U weight=1kg power=0W ports=1xrj45 rack=R1
    device b height=1U weight=1kg power=0W ports=1xrj45 rack=R2
    link a b type=rj45
    stock rj45 2m 5m 15m
    """
}

test "a second tray between the same two points is refused" with scenarios {
  with_tool(() => {
    expect run_command("", input: two_racks_with("tray R1 R2 length=9m\ntray R2 R1 length=1m"))
      == refusal("line 6: there's already a tray between R2 and R1")

    trays = "junction J\ntray R1 J length=1m\ntray J R2 length=1m\ntray R1 J length=1m"
    expect run_command("", input: two_racks_with(trays))
      == refusal("line 8: there's already a tray between R1 and J")
  })
}

test "a second way between two racks is given by a junction" with scenarios {
  with_tool(() => {
    trays = "junction J\ntray R1 R2 length=9m\ntray R2 J length=0.5m\ntray J R1 length=0.5m"
    run = run_command("", input: "{two_racks_with(trays)}\npair a b")
    expect run.exit_code == 0
    expect run.stdout.contains("\na        1  b      1  rj45     5 m  R1 > J > R2\n")
  })
}

test "a pair that's pinned to one rack is impossible, and no search is suggested" with scenarios {
  with_tool(() => {
    pinned = two_racks_with("").replace("rack=R2", each("rack=R1", "rack=R1 at=2"))
    expect run_command("", input: "{pinned}\npair a b")
      == impossible(["the pair a and b are both pinned to R1"])
  })
}

test "a long run of huge trays is bad input, and not an overflow" with scenarios {
  with_tool(() => {
    junctions = List.filled_by(9499, id => "J{id}")
    stops = ["R1"] + junctions + ["R2"]
    lines = List.filled_by(9500, at => "tray {stops[at]} {stops[at + 1]} length=1000000m")
      + junctions.map(name => "junction {name}")
    expect run_command("", input: "{two_racks_with(lines.join("\n"))}\ncabling slack=1000000%")
      == refusal("line 5: length=1000000m: expected a length such as 0.6m, up to 1,000 m")
  })
}

test "a stack of huge devices is bad input, and not an overflow" with scenarios {
  with_tool(() => {
    lines = List.filled_by(210, id => "rack S{id} height=1000000U rise=0m")
      + List.filled_by(210, id => "device d{id} height=1000000U weight=1000000kg power=0W rack=S0")
    expect run_command("", input: two_racks_with(lines.join("\n")))
      == refusal("line 5: height=1000000U: expected a height such as 2U, up to 100U")
  })
}

test "a room whose numbers are at their limits gets its plan" with scenarios {
  with_tool(() => {
    run = run_command("", input: """
      feed A capacity=1000W
      feed B capacity=1000W
      rack R1 height=100U rise=1000m max-weight=10000kg
      device a height=99U weight=9999kg power=0W ports=10000xrj45
      device b height=1U weight=1kg power=0W ports=1xrj45
      link a b type=rj45
      stock rj45 10.889m 10.89m 1000m
      cabling slack=100%
      """)
    expect run.exit_code == 0
    expect run.stdout.contains("\n100 │ ■ b     1 kg │\n 99 │ ┏ a  9999 kg │\n")
    expect run.stdout.contains("\n    100 of 100U, 10000 kg\n")
    expect run.stdout.contains("\na        1  b      1  rj45  10.89 m  within R1\n")
  })
}
