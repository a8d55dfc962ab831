// Runs the real main with --save and --keep, on a simulated machine.
import server/scenarios { CommandResult, read_file, read_file_bytes, run_command, write_file }
import ./main

fn with_tool(scene: fn()) { scenarios.run(main.main, autostart: false, scene) }

const two_racks = """
  feed A capacity=2000W
  feed B capacity=2000W
  rack R1 height=2U rise=0.5m
  rack R2 height=2U rise=0.5m
  strip R1-A rack=R1 feed=A capacity=1000W outlets=1xC13
  strip R1-B rack=R1 feed=B capacity=1000W outlets=1xC13
  junction J
  tray R1 J length=2m
  tray J R2 length=2m
  device db height=2U weight=28kg power=650W supplies=2 ports=2xrj45
  device panel height=1U weight=1kg power=0W ports=4xrj45
  link db panel type=rj45
  """

const stock = "stock rj45 2m 5m 7.5m\nstock C13 1m 2m"
const stocked_racks = "{two_racks}\n{stock}"

const first_record = """
  mounted db rack=R1 at=1
  cord db strip=R1-A outlet=1 length=1m plug=C13
  cord db strip=R1-B outlet=1 length=1m plug=C13
  mounted panel rack=R2 at=1
  cable db panel R1 J R2 ports=1,1 length=7.5m type=rj45

  """

test "--save prints the plan as usual, and writes all of it" with scenarios {
  with_tool(() => {
    run = run_command("--save built", input: stocked_racks)
    expect run.exit_code == 0 and run == run_command("", input: stocked_racks)
    expect read_file("built") == first_record
  })
}

test "the record stays as it was if there's no plan" with scenarios {
  with_tool(() => {
    write_file("built", "# old")
    expect run_command("--save built", input: two_racks).exit_code == 1
    expect run_command("--save built", input: stocked_racks.replace("5m 7.5m", "")).exit_code == 1
    expect run_command("--save built", input: "rack").exit_code == 2
    expect read_file("built") == "# old"
  })
}

test "a record that can't be written exits with 3" with scenarios {
  with_tool(() => {
    run = run_command("--save missing/built", input: stocked_racks)
    expect run.exit_code == 3 and run.stderr.starts_with("rack-layout: the record wasn't saved: ")
  })
}

test "a crash or a failing disk never leaves part of a record" with scenarios {
  with_tool(() => {
    write_file("built", "mounted panel rack=R2 at=2\n")
    scenarios.check_all_or_nothing("--save built", input: stocked_racks)
  })
}

test "the record never replaces the room file" with scenarios {
  with_tool(() => {
    write_file("room", stocked_racks)
    expect run_command("room --save ./room")
      == CommandResult { exit_code: 2, stderr: "rack-layout: --save names the room file\n" }
    expect read_file("room") == stocked_racks
  })
}

test "the record never replaces a room file that's piped in, or another room's" with scenarios {
  with_tool(() => {
    write_file("my.room", each(stocked_racks, two_racks))
    before = read_file("my.room")
    expect run_command("--save my.room", input: stocked_racks)
      == CommandResult { exit_code: 2, stderr: "rack-layout: my.room isn't a record\n" }
    expect read_file("my.room") == before
  })
}

test "a file with one bad line or byte isn't a record, even if there'd be no plan" with scenarios {
  with_tool(() => {
    contents = concat([first_record, each("cord db".bytes, "#\r#".bytes, ['#', 0xff])])
    write_file("built", contents)
    write_file("other", first_record)
    expect run_command(
      "--save built {each("", "--keep other")}",
      input: each(stocked_racks, two_racks),
    ) == CommandResult { exit_code: 2, stderr: "rack-layout: built isn't a record\n" }
    expect read_file_bytes("built") == contents
  })
}

test "any record is replaced, even one that couldn't be kept" with scenarios {
  with_tool(() => {
    write_file(
      "built",
      each("", "# none\r\n", "cord x strip=P outlet=1 length=1m", "{first_record}{first_record}"),
    )
    expect run_command("--save built", input: stocked_racks).exit_code == 0
    expect read_file("built") == first_record
  })
}

test "a malformed record that's both kept and saved is refused for its line" with scenarios {
  with_tool(() => {
    expect run_keeping("mounted", stocked_racks) == CommandResult {
      exit_code: 2,
      stderr: "rack-layout: built line 1: mounted takes one name\n",
    }
  })
}

// The report, from its table of cables on.
fn ending(run: CommandResult) -> Text {
  expect run.exit_code == 0 and run.stderr == ""
  run.stdout.cut_text("Network cables\n==============\n").1 else panic("there's no such table")
}

test "a room is saved, changed and planned again, and then needs nothing more" with scenarios {
  with_tool(() => {
    write_file("built", first_record)
    changed = "{two_racks}\ntray R1 R2 length=1m\nlink panel db type=rj45"
    run = run_command("--keep built --save built", input: "{changed}\n{stock}")
    expect ending(run) == """
      From   Port  To     Port  Type  Length  Route
      db        1  panel     1  rj45   7.5 m  R1 > J > R2
      panel     2  db        2  rj45     5 m  R2 > R1

      Take out
      ========
      None.

      Put in
      ======
      cable panel db R2 R1 ports=2,2 length=5m type=rj45

      Shopping list
      =============
      Count  Length  Item
          1     5 m  rj45 network cable

      """
    expect read_file("built")
      == "{first_record}cable panel db R2 R1 ports=2,2 length=5m type=rj45\n"

    (layout, _) = run.stdout.cut_text("Put in")
    expect run_command("--keep built --seed 7", input: changed) == CommandResult {
      stdout: "{layout}Put in\n======\nNone.\n\nShopping list\n=============\nNone.\n",
    }
  })
}

// A switch and a web server, with these lines between them.
fn one_rack(more: Str = "") -> Text {
  """
    feed A capacity=2000W
    feed B capacity=2000W
    rack R1 height=4U rise=0.5m
    strip R1-A rack=R1 feed=A capacity=1000W outlets=3xC13
    strip R1-B rack=R1 feed=B capacity=1000W outlets=2xC13
    device sw height=1U weight=4kg power=50W supplies=1 ports=4xrj45
    {more}
    device web height=1U weight=10kg power=300W supplies=2 ports=2xrj45
    link web sw type=rj45
    {stock}
    """
}

fn run_keeping(record: Str, room: Str) -> CommandResult {
  write_file("built", record)
  run = run_command("--keep built --save built", input: room)
  expect run.exit_code == 0 or read_file("built") == record
  run
}

const handwritten = """
  # as found in the room
  cable sw web length=1.25m ports=2,2
  mounted web rack=R1 at=1
  cord web strip=R1-A outlet=1 length=1m
  cord web strip=R1-B outlet=2 length=1.8m
  mounted sw rack=R1 at=2
  cord sw strip=R1-A outlet=3 length=1m
  """

test "a device is added around a handwritten record" with scenarios {
  with_tool(() => {
    db = "device db height=2U weight=28kg power=650W supplies=2 ports=2xrj45"
    run = run_keeping(handwritten, one_rack("{db}\nlink db sw type=rj45 count=2"))
    expect run.exit_code == 0 and run.stdout == """
      Front views
      ===========
        R1
        ┌──────────────┐
      4 │ ┏ db   28 kg │
      3 │ ┗            │
      2 │ ■ sw    4 kg │
      1 │ ■ web  10 kg │
        └──────────────┘
        4 of 4U, 42 kg

      Outlet plan
      ===========
      R1-A (rack R1, feed A): 3 of 3 outlets, at most 1000 of 1000 W
        Outlet  Plug  Device   Draw  Cord
             1  C13   web     300 W   1 m
             2  C13   db      650 W   1 m
             3  C13   sw       50 W   1 m

      R1-B (rack R1, feed B): 2 of 2 outlets, at most 950 of 1000 W
        Outlet  Plug  Device   Draw   Cord
             1  C13   db      650 W    1 m
             2  C13   web     300 W  1.8 m

      If a feed fails
      ===============
      If A fails, B carries at most 950 of 2000 W.
        Single-supply devices that go off: sw
      If B fails, A carries at most 1000 of 2000 W.
        Nothing goes off.

      Network cables
      ==============
      From  Port  To  Port  Type  Length  Route
      db       1  sw     1  rj45     2 m  within R1
      db       2  sw     3  rj45     2 m  within R1
      web      2  sw     2  rj45  1.25 m  within R1

      Take out
      ========
      None.

      Put in
      ======
      mounted db rack=R1 at=3
      cord db strip=R1-A outlet=2 length=1m plug=C13
      cord db strip=R1-B outlet=1 length=1m plug=C13
      cable db sw ports=1,1 length=2m type=rj45
      cable db sw ports=2,3 length=2m type=rj45

      Shopping list
      =============
      Count  Length  Item
          2     2 m  rj45 network cable
          2     1 m  C13 power cord

      """
  })
}

test "a new device takes the units, outlets, ports and power of one that goes" with scenarios {
  with_tool(() => {
    record = """
      mounted sw rack=R1 at=2
      cord sw strip=R1-A outlet=3 length=1m
      mounted db rack=R1 at=3
      cord db strip=R1-A outlet=2 length=1m
      cord db strip=R1-B outlet=1 length=1m
      mounted web rack=R1 at=1
      cord web strip=R1-A outlet=1 length=1m
      cord web strip=R1-B outlet=2 length=1.8m
      cable db sw ports=1,1 length=2m
      cable db sw ports=2,3 length=2m
      cable web sw ports=2,2 length=1.25m
      cable sw web ports=4,1 length=2m
      """
    nas = "device nas height=2U weight=30kg power=600W supplies=2 ports=1xrj45"
    expect ending(run_keeping(record, "{one_rack()}\n{nas}\nlink nas sw type=rj45")) == """
      From  Port  To  Port  Type  Length  Route
      web      2  sw     2  rj45  1.25 m  within R1
      nas      1  sw     1  rj45     2 m  within R1

      Take out
      ========
      mounted db rack=R1 at=3
      cord db strip=R1-A outlet=2 length=1m
      cord db strip=R1-B outlet=1 length=1m
      cable db sw ports=1,1 length=2m
      cable db sw ports=2,3 length=2m
      cable sw web ports=4,1 length=2m

      Put in
      ======
      mounted nas rack=R1 at=3
      cord nas strip=R1-A outlet=2 length=1m plug=C13
      cord nas strip=R1-B outlet=1 length=1m plug=C13
      cable nas sw ports=1,1 length=2m type=rj45

      Shopping list
      =============
      Count  Length  Item
          1     2 m  rj45 network cable
          2     1 m  C13 power cord

      """
  })
}

fn impossible(reason: Str) -> CommandResult {
  CommandResult { exit_code: 1, stderr: "rack-layout: no layout is possible:\n  - {reason}\n" }
}

test "what stays may break a rule, which exits with 1" with scenarios {
  with_tool(() => {
    expect run_keeping(handwritten, one_rack().replace("300W", "951W"))
      == impossible("strip R1-A gives 1000 W, but 1001 W is kept on it")
    expect run_keeping(handwritten, one_rack("cabling slack=15%"))
      == impossible("the kept cable from port 2 of web to port 2 of sw is 0.003 m too short")
  })
}

test "a kept cord's weak strip is blamed, and not a rack that has a stronger one" with scenarios {
  with_tool(() => {
    weak = stocked_racks.replace("feed=B capacity=1000W", "feed=B capacity=300W")
    spare = "strip R1-B2 rack=R1 feed=B capacity=1500W outlets=1xC13"
    expect run_keeping(first_record, "{weak}\n{spare}")
      == impossible("strip R1-B gives 300 W, but 650 W is kept on it")
  })
}

test "a record that's wrong or can't be read exits with 2" with scenarios {
  with_tool(() => {
    expect run_command("--keep built --save built", input: one_rack())
      == CommandResult { exit_code: 2, stderr: "rack-layout: \"built\": no such file or folder\n" }
    expect run_keeping(handwritten.replace("outlet=2", "outlet=3"), one_rack())
      == CommandResult { exit_code: 2, stderr: "rack-layout: built line 5: R1-B has no outlet 3\n" }

    write_file("as built", "\nmounted")
    expect run_command("--keep 'as built'", input: one_rack()) == CommandResult {
      exit_code: 2,
      stderr: "rack-layout: as built line 2: mounted takes one name\n",
    }

    write_file("built", [0xff])
    expect run_command("--keep built", input: one_rack()).exit_code == 2
  })
}

test "a second --keep is refused, and doesn't drop the first" with scenarios {
  with_tool(() => {
    write_file("one", "mounted db rack=R1 at=1\n")
    write_file("two", "mounted panel rack=R2 at=1\n")
    expect run_command("--keep one --keep two", input: stocked_racks)
      == CommandResult { exit_code: 2, stderr: "rack-layout: --keep is given twice\n" }
  })
}

test "every record that's named is used, or else no file is touched" with scenarios {
  with_tool(() => {
    words = List.filled_by(3, _ => {
      each("--keep one", "--keep=missing", "--save one", "--save=two", "--seed 2")
    })

    repeated =
      ["--keep", "--save"].first_where(name => words.count(word => word.starts_with(name)) > 1)
    old_record = "mounted db rack=R1 at=1\n"
    write_file("one", old_record)
    if repeated is some(name) {
      // A missing room file would be reported if it had been read.
      expect run_command("{words.join(" ")} {each("", "missing.room")}", input: stocked_racks)
        == CommandResult { exit_code: 2, stderr: "rack-layout: {name} is given twice\n" }
      expect read_file("one") == old_record and read_file("two") is none
    } else {
      run = run_command(words.join(" "), input: stocked_racks)
      is_refused = words.has("--keep=missing")
      expect run.exit_code == if is_refused { 2 } else { 0 }
      expect run.stdout.contains("Take out") == words.has("--keep one")
      expect (read_file("one") != old_record) == (words.has("--save one") and not is_refused)
      expect (read_file("two") is not none) == (words.has("--save=two") and not is_refused)
    }
  })
}

test "a file whose name looks like an option isn't a second use of it" with scenarios {
  with_tool(() => {
    write_file("--save", stocked_racks)
    expect run_command("--save=--keep -- --save").exit_code == 0
    expect run_command("--keep=--keep --save=--keep -- --save").exit_code == 0
    expect read_file("--keep") == first_record
  })
}
