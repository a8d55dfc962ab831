// Runs the real main with --reuse.
import server/scenarios { read_file, run_command, write_file }
import ./commands { refusal, report_from, with_tool }
import ./printouts
import ./samples { bottom_server, rack_with_outlets, top_panel }

// Returns the report from "Reuse" on, having checked that all else is as without the option.
fn run_reusing(record: Str, room: Str) -> Text {
  write_file("built", record)
  plain = run_command("--keep built --save plain", input: room)
  run = run_command("--keep built --reuse --save built", input: room)
  ending = report_from("Reuse", run)
  expect plain.exit_code == 0 and read_file("built") == read_file("plain")
  expect run.stdout == printouts.cut_at(plain.stdout, "Shopping list").0 + ending
  ending
}

// `new` has taken the place of `old`.
const upgraded_room = """
  feed A capacity=2000W
  feed B capacity=2000W
  rack R1 height=4U rise=0.5m
  strip R1-A rack=R1 feed=A capacity=1500W outlets=1xC13
  strip R1-B rack=R1 feed=B capacity=1500W outlets=1xC13
  device panel height=1U weight=1kg power=0W ports=4xrj45 rack=R1 at=4
  stock rj45 2m 3m 5m
  stock C13 1m 2m
  device new height=1U weight=14kg power=350W supplies=2 ports=4xrj45 rack=R1 at=1
  link new panel type=rj45
  """

fn old_server(cord_a: Str, cord_b: Str, cables: [Str]) -> Text {
  """
    mounted panel rack=R1 at=4
    mounted old rack=R1 at=1
    cord old strip=R1-A outlet=1 length={cord_a}
    cord old strip=R1-B outlet=1 length={cord_b}
    {cables.map(cable => "cable old panel {cable}").join("\n")}
    """
}

const nothing_reused = """
  Reuse
  =====
  None.

  Shopping list
  =============
  Count  Length  Item
      1     2 m  rj45 network cable
      2     1 m  C13 power cord

  """

test "a server that's replaced leaves nothing to buy, and then nothing to reuse" with scenarios {
  with_tool(() => {
    expect run_reusing(old_server("1m", "1m", ["ports=1,1 length=2m"]), upgraded_room) == """
      Reuse
      =====
      cord old strip=R1-A outlet=1 length=1m -> cord new strip=R1-A outlet=1 length=1m plug=C13
      cord old strip=R1-B outlet=1 length=1m -> cord new strip=R1-B outlet=1 length=1m plug=C13
      cable old panel ports=1,1 length=2m -> cable new panel ports=1,1 length=2m type=rj45

      Shopping list
      =============
      None.

      """
    saved = read_file("built") else panic("it was saved")
    expect run_reusing(saved, upgraded_room)
      == "Reuse\n=====\nNone.\n\nShopping list\n=============\nNone.\n"
  })
}

test "without --reuse, everything that's put in is bought" with scenarios {
  with_tool(() => {
    write_file("built", old_server("1m", "1m", ["ports=1,1 length=2m"]))
    run = run_command("--keep built", input: upgraded_room)
    expect run.exit_code == 0 and run.stdout.ends_with("""
      cable new panel ports=1,1 length=2m type=rj45

      Shopping list
      =============
      Count  Length  Item
          1     2 m  rj45 network cable
          2     1 m  C13 power cord

      """)
  })
}

test "each takes the first of its length that's left, and the rest are bought" with scenarios {
  with_tool(() => {
    cables = ["ports=3,3 length=2m", "ports=1,1 length=3m", "ports=2,2 length=2m"]
    expect run_reusing(old_server("2m", "1m", cables), "{upgraded_room} count=3") == """
      Reuse
      =====
      cord old strip=R1-B outlet=1 length=1m -> cord new strip=R1-A outlet=1 length=1m plug=C13
      cable old panel ports=3,3 length=2m -> cable new panel ports=1,1 length=2m type=rj45
      cable old panel ports=2,2 length=2m -> cable new panel ports=2,2 length=2m type=rj45

      Shopping list
      =============
      Count  Length  Item
          1     2 m  rj45 network cable
          1     1 m  C13 power cord

      """
  })
}

test "a longer one doesn't count, and a cord isn't a cable" with scenarios {
  with_tool(() => {
    expect run_reusing(old_server("2m", "2m", ["ports=1,1 length=3m"]), upgraded_room)
      == nothing_reused
  })
}

test "lengths match however they're written, and a spare may be left over" with scenarios {
  with_tool(() => {
    record = old_server("1.000m", "1m", ["ports=2,2 length=2m", "ports=1,1 length=2m"])
    expect run_reusing(record, upgraded_room) == """
      Reuse
      =====
      cord old strip=R1-A outlet=1 length=1m -> cord new strip=R1-A outlet=1 length=1m plug=C13
      cord old strip=R1-B outlet=1 length=1m -> cord new strip=R1-B outlet=1 length=1m plug=C13
      cable old panel ports=2,2 length=2m -> cable new panel ports=1,1 length=2m type=rj45

      Shopping list
      =============
      None.

      """
  })
}

test "a cable that serves no link is reused on another route" with scenarios {
  with_tool(() => {
    record = """
      mounted p1 rack=R1 at=1
      mounted p2 rack=R2 at=1
      mounted p3 rack=R3 at=1
      cable p1 p2 R1 R2 ports=1,1 length=5m
      cable p2 p1 R2 R1 ports=2,2 length=5m
      """
    room = """
      feed A capacity=2000W
      feed B capacity=2000W
      rack R1 height=2U rise=0.5m
      rack R2 height=2U rise=0.5m
      rack R3 height=2U rise=0.5m
      tray R1 R2 length=1m
      tray R1 R3 length=2m
      device p1 height=1U weight=1kg power=0W ports=4xrj45
      device p2 height=1U weight=1kg power=0W ports=4xrj45
      device p3 height=1U weight=1kg power=0W ports=4xrj45
      link p1 p2 type=rj45
      link p3 p1 type=rj45 count=2
      stock rj45 2m 5m
      """
    expect run_reusing(record, room) == """
      Reuse
      =====
      cable p2 p1 R2 R1 ports=2,2 length=5m -> cable p3 p1 R3 R1 ports=1,2 length=5m type=rj45

      Shopping list
      =============
      Count  Length  Item
          1     5 m  rj45 network cable

      """
  })
}

test "one of the right length is still bought if the old one wouldn't plug in" with scenarios {
  with_tool(() => {
    room = upgraded_room.replace("1xC13", "1xC19,1xC13").replace("4xrj45", "1xsas,4xrj45")
    expect run_reusing(old_server("1m", "1m", ["ports=1,1 length=2m"]), room) == nothing_reused
  })
}

test "--reuse goes by the named connector, though its sockets have changed or gone" with scenarios {
  with_tool(() => {
    write_file(
      "built",
      """
        mounted panel rack=R1 at=4
        mounted old rack=R1 at=1
        cord old strip=R1-A outlet=1 length=1m plug=C13
        cord old strip=R1-B outlet=1 length=1m plug=C13
        mounted tape rack=R1 at=2
        cable old tape type=sas ports=1,1 length=2m
        cable old panel ports=2,1 length=2m type=sas
        """,
    )
    room = rack_with_outlets(
      "C19",
      """
        {top_panel} ports=3xrj45
        device new {bottom_server} plug=C19 ports=1xrj45,1xsas
        device shelf height=1U weight=5kg power=0W ports=1xsas rack=R1 at=2
        link new panel type=rj45
        link new shelf type=sas
        """,
    )
    run = run_command("--keep built --reuse", input: room)
    expect report_from("Take out", run) == """
      Take out
      ========
      mounted old rack=R1 at=1
      cord old strip=R1-A outlet=1 length=1m plug=C13
      cord old strip=R1-B outlet=1 length=1m plug=C13
      mounted tape rack=R1 at=2
      cable old tape ports=1,1 length=2m type=sas
      cable old panel ports=2,1 length=2m type=sas

      Put in
      ======
      mounted new rack=R1 at=1
      cord new strip=R1-A outlet=1 length=1m plug=C19
      cord new strip=R1-B outlet=1 length=1m plug=C19
      mounted shelf rack=R1 at=2
      cable new panel ports=1,1 length=2m type=rj45
      cable new shelf ports=2,1 length=2m type=sas

      Reuse
      =====
      cable old tape ports=1,1 length=2m type=sas -> cable new shelf ports=2,1 length=2m type=sas

      Shopping list
      =============
      Count  Length  Item
          1     2 m  rj45 network cable
          2     1 m  C19 power cord

      """
  })
}

test "a repeated line is refused, and never counts as a spare" with scenarios {
  with_tool(() => {
    (device, lines, message) = each(
      (
        "new",
        "cable new panel ports=1,1 length=2m\ncable panel new ports=1,1 length=2m",
        "line 5: port 1 of panel is already used on line 4",
      ),
      (
        "old",
        "cord old strip=R1-A outlet=1 length=1m",
        "line 4: outlet 1 of R1-A is already used on line 3",
      ),
    )
    record = """
      mounted panel rack=R1 at=4
      mounted {device} rack=R1 at=1
      cord {device} strip=R1-A outlet=1 length=1m
      {lines}
      """
    write_file("built", record)
    expect run_command("--keep built --reuse --save built", input: upgraded_room)
      == refusal("built {message}")
    expect read_file("built") == record
  })
}
