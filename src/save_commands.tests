// Runs the real main with --save.
import server/scenarios { read_file, read_file_bytes, run_command, write_file }
import ./commands { refusal, with_tool }
import ./samples { db_record, db_room, db_room_without_stock, lone_db_room }

test "--save prints the plan as usual, and writes all of it" with scenarios {
  with_tool(() => {
    run = run_command("--save built", input: db_room)
    expect run.exit_code == 0 and run == run_command("", input: db_room)
    expect read_file("built") == db_record
  })
}

test "the record stays as it was if there's no plan" with scenarios {
  with_tool(() => {
    write_file("built", "# old")
    expect run_command("--save built", input: db_room_without_stock).exit_code == 1
    expect run_command("--save built", input: db_room.replace("5m 7.5m", "")).exit_code == 1
    expect run_command("--save built", input: "rack").exit_code == 2
    expect read_file("built") == "# old"
  })
}

test "a record that can't be written exits with 3" with scenarios {
  with_tool(() => {
    run = run_command("--save missing/built", input: db_room)
    expect run.exit_code == 3 and run.stderr.starts_with("rack-layout: the record wasn't saved: ")
  })
}

test "the plan is still printed if its record can't be written" with scenarios {
  with_tool(() => {
    run = run_command("--save missing/built", input: lone_db_room)
    expect run.exit_code == 3 and run.stderr.contains("the record wasn't saved")
    expect run.stdout == """
      Front views
      ===========
        R1
        ┌─────────────┐
      2 │ ┏ db  28 kg │
      1 │ ┗           │
        └─────────────┘
        2 of 2U, 28 kg

      Outlet plan
      ===========
      R1-A (rack R1, feed A): 1 of 1 outlets, at most 650 of 1000 W
        Outlet  Plug  Device   Draw  Cord
             1  C13   db      650 W   1 m

      R1-B (rack R1, feed B): 1 of 1 outlets, at most 650 of 1000 W
        Outlet  Plug  Device   Draw  Cord
             1  C13   db      650 W   1 m

      If a feed fails
      ===============
      If A fails, B carries at most 650 of 2000 W.
        Nothing goes off.
      If B fails, A carries at most 650 of 2000 W.
        Nothing goes off.

      Network cables
      ==============
      None.

      Shopping list
      =============
      Count  Length  Item
          2     1 m  C13 power cord

      """
  })
}

test "a crash or a failing disk never leaves part of a record" with scenarios {
  with_tool(() => {
    write_file("built", "mounted panel rack=R2 at=2\n")
    scenarios.check_all_or_nothing("--save built", input: db_room)
  })
}

test "the record never replaces the room file" with scenarios {
  with_tool(() => {
    (room, path) = each((db_room, "./room"), (lone_db_room, "room"))
    write_file("room", room)
    expect run_command("room --save {path}") == refusal("--save names the room file")
    expect read_file("room") == room
  })
}

test "the record never replaces a room file that's piped in, or another room's" with scenarios {
  with_tool(() => {
    write_file("my.room", each(db_room, db_room_without_stock))
    before = read_file("my.room")
    expect run_command("--save my.room", input: db_room) == refusal("my.room isn't a record")
    expect read_file("my.room") == before
  })
}

test "a file with one bad line or byte isn't a record, even if there'd be no plan" with scenarios {
  with_tool(() => {
    contents = concat([db_record, each("cord db".bytes, "#\r#".bytes, ['#', 0xff])])
    write_file("built", contents)
    write_file("other", db_record)
    expect run_command(
      "--save built {each("", "--keep other")}",
      input: each(db_room, db_room_without_stock),
    ) == refusal("built isn't a record")
    expect read_file_bytes("built") == contents
  })
}

test "any record is replaced, even one that couldn't be kept" with scenarios {
  with_tool(() => {
    write_file(
      "built",
      each("", "# none\r\n", "cord x strip=P outlet=1 length=1m", "{db_record}{db_record}"),
    )
    expect run_command("--save built", input: db_room).exit_code == 0
    expect read_file("built") == db_record
  })
}
