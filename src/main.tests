// Runs the real main with options that are repeated, or don't go together.
import server/scenarios { read_file, run_command, write_file }
import ./commands { refusal, with_tool }
import ./samples { db_record, db_room }

test "a second --keep is refused, and doesn't drop the first" with scenarios {
  with_tool(() => {
    write_file("one", "mounted db rack=R1 at=1\n")
    write_file("two", "mounted panel rack=R2 at=1\n")
    expect run_command("--keep one --keep two", input: db_room) == refusal("--keep is given twice")
  })
}

test "every record that's named is used, or else no file is touched" with scenarios {
  with_tool(() => {
    words = List.filled_by(3, _ => {
      each("--keep one", "--keep=missing", "--save one", "--save=two", "--seed 2")
    })

    repeated =
      ["--keep", "--save"].first_where(name => words.count(word => word.starts_with(name)) > 1)
    old_record = "mounted db rack=R1 at=1\n"
    write_file("one", old_record)
    if repeated is some(name) {
      // A missing room file would be reported if it had been read.
      expect run_command("{words.join(" ")} {each("", "missing.room")}", input: db_room)
        == refusal("{name} is given twice")
      expect read_file("one") == old_record and read_file("two") is none
    } else {
      run = run_command(words.join(" "), input: db_room)
      is_refused = words.has("--keep=missing")
      expect run.exit_code == if is_refused { 2 } else { 0 }
      expect run.stdout.contains("Take out") == words.has("--keep one")
      expect (read_file("one") != old_record) == (words.has("--save one") and not is_refused)
      expect (read_file("two") is not none) == (words.has("--save=two") and not is_refused)
    }
  })
}

test "a file whose name looks like an option isn't a second use of it" with scenarios {
  with_tool(() => {
    write_file("--save", db_room)
    expect run_command("--save=--keep -- --save").exit_code == 0
    expect run_command("--keep=--keep --save=--keep -- --save").exit_code == 0
    expect read_file("--keep") == db_record
  })
}

test "--reuse without --keep exits with 2" with scenarios {
  with_tool(() => {
    expect run_command(each("--reuse", "--reuse --save built", "missing --reuse"), input: db_room)
      == refusal("--reuse needs --keep")
    expect read_file("built") is none
  })
}
