// Runs the real main with --keep.
import server/scenarios { CommandResult, read_file, run_command, write_file }
import ./commands { impossible, refusal, report_from, with_tool }
import ./printouts
import ./samples {
  bottom_server, db_record, db_room, db_room_without_stock, db_stock, lone_db_room, office,
  rack_with_outlets, top_panel,
}

fn run_keeping(record: Str, room: Str) -> CommandResult {
  write_file("built", record)
  run = run_command("--keep built --save built", input: room)
  expect run.exit_code == 0 or read_file("built") == record
  run
}

test "a room is saved, changed and planned again, and then needs nothing more" with scenarios {
  with_tool(() => {
    write_file("built", db_record)
    changed = "{db_room_without_stock}\ntray R1 R2 length=1m\nlink panel db type=rj45"
    run = run_command("--keep built --save built", input: "{changed}\n{db_stock}")
    expect report_from("Network cables", run) == """
      Network cables
      ==============
      From   Port  To     Port  Type  Length  Route
      db        1  panel     1  rj45   7.5 m  R1 > J > R2
      panel     2  db        2  rj45     5 m  R2 > R1

      Take out
      ========
      None.

      Put in
      ======
      cable panel db R2 R1 ports=2,2 length=5m type=rj45

      Shopping list
      =============
      Count  Length  Item
          1     5 m  rj45 network cable

      """
    expect read_file("built") == "{db_record}cable panel db R2 R1 ports=2,2 length=5m type=rj45\n"

    (layout, _) = printouts.cut_at(run.stdout, "Put in")
    expect run_command("--keep built --seed 7", input: changed) == CommandResult {
      stdout: "{layout}Put in\n======\nNone.\n\nShopping list\n=============\nNone.\n",
    }
  })
}

// A switch and a web server, with these lines between them.
fn web_room(more: Str = "") -> Text {
  """
    feed A capacity=2000W
    feed B capacity=2000W
    rack R1 height=4U rise=0.5m
    strip R1-A rack=R1 feed=A capacity=1000W outlets=3xC13
    strip R1-B rack=R1 feed=B capacity=1000W outlets=2xC13
    device sw height=1U weight=4kg power=50W supplies=1 ports=4xrj45
    {more}
    device web height=1U weight=10kg power=300W supplies=2 ports=2xrj45
    link web sw type=rj45
    {db_stock}
    """
}

const handwritten = """
  # as found in the room
  cable sw web length=1.25m ports=2,2
  mounted web rack=R1 at=1
  cord web strip=R1-A outlet=1 length=1m
  cord web strip=R1-B outlet=2 length=1.8m
  mounted sw rack=R1 at=2
  cord sw strip=R1-A outlet=3 length=1m
  """

test "a device is added around a handwritten record" with scenarios {
  with_tool(() => {
    db = "device db height=2U weight=28kg power=650W supplies=2 ports=2xrj45"
    run = run_keeping(handwritten, web_room("{db}\nlink db sw type=rj45 count=2"))
    expect run.exit_code == 0 and run.stdout == """
      Front views
      ===========
        R1
        ┌──────────────┐
      4 │ ┏ db   28 kg │
      3 │ ┗            │
      2 │ ■ sw    4 kg │
      1 │ ■ web  10 kg │
        └──────────────┘
        4 of 4U, 42 kg

      Outlet plan
      ===========
      R1-A (rack R1, feed A): 3 of 3 outlets, at most 1000 of 1000 W
        Outlet  Plug  Device   Draw  Cord
             1  C13   web     300 W   1 m
             2  C13   db      650 W   1 m
             3  C13   sw       50 W   1 m

      R1-B (rack R1, feed B): 2 of 2 outlets, at most 950 of 1000 W
        Outlet  Plug  Device   Draw   Cord
             1  C13   db      650 W    1 m
             2  C13   web     300 W  1.8 m

      If a feed fails
      ===============
      If A fails, B carries at most 950 of 2000 W.
        Single-supply devices that go off: sw
      If B fails, A carries at most 1000 of 2000 W.
        Nothing goes off.

      Network cables
      ==============
      From  Port  To  Port  Type  Length  Route
      db       1  sw     1  rj45     2 m  within R1
      db       2  sw     3  rj45     2 m  within R1
      web      2  sw     2  rj45  1.25 m  within R1

      Take out
      ========
      None.

      Put in
      ======
      mounted db rack=R1 at=3
      cord db strip=R1-A outlet=2 length=1m plug=C13
      cord db strip=R1-B outlet=1 length=1m plug=C13
      cable db sw ports=1,1 length=2m type=rj45
      cable db sw ports=2,3 length=2m type=rj45

      Shopping list
      =============
      Count  Length  Item
          2     2 m  rj45 network cable
          2     1 m  C13 power cord

      """
  })
}

test "a new device takes the units, outlets, ports and power of one that goes" with scenarios {
  with_tool(() => {
    record = """
      mounted sw rack=R1 at=2
      cord sw strip=R1-A outlet=3 length=1m
      mounted db rack=R1 at=3
      cord db strip=R1-A outlet=2 length=1m
      cord db strip=R1-B outlet=1 length=1m
      mounted web rack=R1 at=1
      cord web strip=R1-A outlet=1 length=1m
      cord web strip=R1-B outlet=2 length=1.8m
      cable db sw ports=1,1 length=2m
      cable db sw ports=2,3 length=2m
      cable web sw ports=2,2 length=1.25m
      cable sw web ports=4,1 length=2m
      """
    nas = "device nas height=2U weight=30kg power=600W supplies=2 ports=1xrj45"
    run = run_keeping(record, "{web_room()}\n{nas}\nlink nas sw type=rj45")
    expect report_from("Network cables", run) == """
      Network cables
      ==============
      From  Port  To  Port  Type  Length  Route
      web      2  sw     2  rj45  1.25 m  within R1
      nas      1  sw     1  rj45     2 m  within R1

      Take out
      ========
      mounted db rack=R1 at=3
      cord db strip=R1-A outlet=2 length=1m
      cord db strip=R1-B outlet=1 length=1m
      cable db sw ports=1,1 length=2m
      cable db sw ports=2,3 length=2m
      cable sw web ports=4,1 length=2m

      Put in
      ======
      mounted nas rack=R1 at=3
      cord nas strip=R1-A outlet=2 length=1m plug=C13
      cord nas strip=R1-B outlet=1 length=1m plug=C13
      cable nas sw ports=1,1 length=2m type=rj45

      Shopping list
      =============
      Count  Length  Item
          1     2 m  rj45 network cable
          2     1 m  C13 power cord

      """
  })
}

test "the office's sas cables are replaced when its ports become fc" with scenarios {
  with_tool(() => {
    expect run_command("--save built", input: office).exit_code == 0
    run = run_command("--keep built", input: office.replace("sas", "fc"))
    expect report_from("Take out", run) == """
      Take out
      ========
      cable backup tape ports=3,1 length=2m type=sas
      cable backup tape ports=4,2 length=2m type=sas

      Put in
      ======
      cable backup tape ports=3,1 length=2m type=fc
      cable backup tape ports=4,2 length=2m type=fc

      Shopping list
      =============
      Count  Length  Item
          2     2 m  fc network cable

      """
  })
}

test "an old record gains connectors, and is then replaced where they change" with scenarios {
  with_tool(() => {
    write_file(
      "built",
      """
        mounted panel rack=R1 at=4
        mounted db rack=R1 at=1
        cord db strip=R1-A outlet=1 length=1m
        cable db panel ports=1,1 length=2m
        """,
    )
    first = rack_with_outlets(
      "C13",
      """
        {top_panel} ports=3xrj45
        device db {bottom_server} ports=2xrj45
        link db panel type=rj45 count=2
        """,
    )
    first_run = run_command("--keep built --save built", input: first)
    expect report_from("Take out", first_run) == """
      Take out
      ========
      None.

      Put in
      ======
      cord db strip=R1-B outlet=1 length=1m plug=C13
      cable db panel ports=2,2 length=2m type=rj45

      Shopping list
      =============
      Count  Length  Item
          1     2 m  rj45 network cable
          1     1 m  C13 power cord

      """
    installed = """
      cord db strip=R1-A outlet=1 length=1m plug=C13
      cord db strip=R1-B outlet=1 length=1m plug=C13
      cable db panel ports=1,1 length=2m type=rj45
      cable db panel ports=2,2 length=2m type=rj45
      """
    expect read_file("built")
      == "mounted panel rack=R1 at=4\nmounted db rack=R1 at=1\n{installed}\n"

    second = rack_with_outlets(
      "C19",
      """
        {top_panel} ports=1xsfp,1xrj45,1xsfp
        device db {bottom_server} plug=C19 ports=2xsfp
        link db panel type=sfp count=2
        """,
    )
    second_run = run_command("--keep built --reuse", input: second)
    expect report_from("Take out", second_run) == """
      Take out
      ========
      {installed}

      Put in
      ======
      cord db strip=R1-A outlet=1 length=1m plug=C19
      cord db strip=R1-B outlet=1 length=1m plug=C19
      cable db panel ports=1,1 length=2m type=sfp
      cable db panel ports=2,3 length=2m type=sfp

      Reuse
      =====
      None.

      Shopping list
      =============
      Count  Length  Item
          2     2 m  sfp network cable
          2     1 m  C19 power cord

      """
  })
}

test "what stays may break a rule, which exits with 1" with scenarios {
  with_tool(() => {
    expect run_keeping(handwritten, web_room().replace("300W", "951W"))
      == impossible(["strip R1-A gives 1000 W, but 1001 W is kept on it"])
    expect run_keeping(handwritten, web_room("cabling slack=15%"))
      == impossible(["the kept cable from port 2 of web to port 2 of sw is 0.003 m too short"])
  })
}

test "a kept cord's weak strip is blamed, and not a rack that has a stronger one" with scenarios {
  with_tool(() => {
    weak = db_room.replace("feed=B capacity=1000W", "feed=B capacity=300W")
    spare = "strip R1-B2 rack=R1 feed=B capacity=1500W outlets=1xC13"
    expect run_keeping(db_record, "{weak}\n{spare}")
      == impossible(["strip R1-B gives 300 W, but 650 W is kept on it"])
  })
}

test "a kept cord's weak strip and its rack are both blamed if there's no other" with scenarios {
  with_tool(() => {
    (record, _) = db_record.cut_text("mounted panel")
    weak = lone_db_room.replace("feed=B capacity=1000W", "feed=B capacity=500W")
    expect run_keeping(record, weak) == impossible([
      "strip R1-B gives 500 W, but 650 W is kept on it",
      "db is kept in R1, which needs a C13 outlet for 650 W on each feed",
    ])
  })
}

test "a record that's wrong or can't be read exits with 2" with scenarios {
  with_tool(() => {
    expect run_command("--keep built --save built", input: web_room())
      == refusal("\"built\": no such file or folder")
    expect run_keeping(handwritten.replace("outlet=2", "outlet=3"), web_room())
      == refusal("built line 5: R1-B has no outlet 3")

    write_file("as built", "\nmounted")
    expect run_command("--keep 'as built'", input: web_room())
      == refusal("as built line 2: mounted takes one name")

    write_file("built", [0xff])
    expect run_command("--keep built", input: web_room()).exit_code == 2
  })
}

test "a malformed record that's both kept and saved is refused for its line" with scenarios {
  with_tool(() => {
    expect run_keeping("mounted", db_room) == refusal("built line 1: mounted takes one name")
  })
}
