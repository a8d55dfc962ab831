// The command: reads a room file, and prints its plan or the reasons why there's none.
import cli
import io
import ./keeping
import ./planner { NoPlan }
import ./promises  // Nothing calls these, but importing them has them proved with the program.
import ./reader
import ./records
import ./report { Changes }
import ./safety
import ./search { Effort }
import ./statements { Mistake }

// Places servers and switches in racks, and plans their outlets and cables.
//
// FILE describes the room. Without it, the room is read from standard input.
data Options {
  file: cli.FileOrDash?,
  seed: Int = 1,       // another number may give another layout
  effort: Effort = 1,  // search N times as long
  keep: cli.File?,     // plan around what this record says is installed
  reuse: Bool,         // with --keep, use cords and cables that are taken out in place of new ones
  save: cli.File?,     // write a record of the whole plan to this file
}

Options is cli.Cli { file as "FILE", keep as "--keep FILE", save as "--save FILE" }

const command = "rack-layout"

// Saving to one of these adds to the program's own output, even if that goes to a file.
const own_outputs: List<Text> = ["/dev/stdout", "/dev/stderr", "/dev/fd/1", "/dev/fd/2"]

// No file is saved over unless what it last held was read as a record, and none is changed
// otherwise.
claim never uses files except [files.read, io.save]

claim before io.save(path, _, _) {
  own_outputs.has(path.display())
    or (last io.stat(looked_at) returned found and looked_at == path and found?.kind != :file)
    or (last io.read_text(from, _) returned held
      and from == path
      and last records.read_record(held) returned _)
}

fn main() -> u8 {
  // Success means that the output is the whole report of a checked plan for the room that was read.
  // Only --help succeeds without a room, and only a record's kept things are added to it.
  claim if result == 0 {
    cli.read failed _ or any reader.read_room(_) returned room {
      any planner.plan_room(_, _, _) returned plan {
        if keeping.keep never called {
          safety.is_safe(room, plan) and io.printed() == report.render(room, plan).bytes
        } else {
          any keeping.keep(given, _) returned refit {
            identical(given, room)
              and safety.is_safe(refit.room, plan)
              and any cli.read<Options> returned asked {
                listed = Changes { taken_out: refit.taken_out, is_reusing: asked.reuse }
                io.printed() == report.render(refit.room, plan, listed).bytes
              }
          }
        }
      }
    }
  }

  // The room is read from all of the input.
  claim before reader.read_room(contents) {
    any io.Reader.read_all returned input { contents.bytes == input }
  }

  // No option about a record is ignored.
  claim if result == 0 {
    cli.read failed _ or any cli.read<Options> returned given {
      (given.keep is none or keeping.keep returned _)
        and (not given.reuse or keeping.keep returned _)
        and (given.save is none or io.save returned _)
    }
  }

  // Nothing is saved but the whole record of a checked plan, and only once that has been printed.
  claim before io.save(_, contents, _) {
    io.with_stdout returned _ and any planner.plan_room(room, _, _) returned plan {
      safety.is_safe(room, plan) and contents == records.record_of(room, plan).bytes
    }
  }

  options = cli.read<Options>(command) catch e { return cli.report(e) }
  for option in ["--keep", "--save"] {
    if times_given(option) > 1 { return complain(2, "{option} is given twice") }
  }

  if options.reuse and options.keep is none { return complain(2, "--reuse needs --keep") }
  if would_replace_room(options) { return complain(2, "--save names the room file") }
  bytes = io.reader_or_stdin(options.file?.path()).read_all() catch e { return complain(2, "{e}") }
  text = bytes.utf8() else return complain(2, "the room file isn't UTF-8 text")
  var room = reader.read_room(text) catch mistake { return complain(2, mistake_text(mistake)) }
  var changes: Changes? = none
  if options.keep is some(file) {
    record = io.read_text(file.path()) catch e { return complain(2, "{e}") }
    refit = keeping.keep(room, record) catch mistake {
      return complain(2, "{file.setting()} {mistake_text(mistake)}")
    }

    room = refit.room
    changes = Changes { taken_out: refit.taken_out, is_reusing: options.reuse }
  }

  // A path that can't be looked at is reported when it's time to save.
  if options.save is some(file) and not (may_save_to(file.path()) catch _ { true }) {
    return complain(2, "{file.setting()} isn't a record")
  }

  plan = planner.plan_room(room, options.seed, options.effort) catch why {
    return complain(1, no_plan_text(why))
  }

  io.with_stdout(add => add(report.render(room, plan, changes))) catch e {
    return complain(3, "the output is incomplete: {e}")
  }

  // This comes last, or the record could get ahead of a plan that nobody saw.
  if options.save is some(file) {
    {
      // Something else may have been put there during a long search.
      if not may_save_to(file.path()) {
        return complain(3, "the record wasn't saved: {file.setting()} isn't a record")
      }

      io.save(file.path(), records.record_of(room, plan))
    } catch e {
      return complain(3, "the record wasn't saved: {e}")
    }
  }

  0
}

// `cli.read` uses an option's last value. Its `reject_repeats` would refuse a second --seed too,
// and the help would say of a List that it can be repeated. A value never looks like an option.
fn times_given(option: Str) -> Int {
  words = Env.args()
  end = words.find_where(word => word == "--") else words.size
  words[..end].count(word => word.cut('=').0 == option)
}

fn would_replace_room(options: Options) -> Bool {
  room = options.file?.path() else return false
  record = options.save?.path() else return false

  // A path that can't be looked at is reported when it's read or written.
  io.is_same_file(room, record) catch _ { false }
}

// Whether saving would lose nothing but a record. What isn't a plain file is left to `io.save`,
// which refuses a folder or a named pipe. Reading a pipe could wait forever.
fn may_save_to(path: Path) -> Bool {
  if own_outputs.has(path.display()) or io.stat(path)?.kind != :file { return true }
  _ = records.read_record(io.read_text(path)) catch _ { return false }
  true
}

fn mistake_text(mistake: Mistake) -> Text {
  if mistake.line is some(line) { "line {line}: {mistake.message}" } else { mistake.message }
}

fn no_plan_text(why: NoPlan) -> Text {
  match why {
    :impossible(obstacles) => "no layout is possible:\n{bullets(obstacles)}"
    :not_found(faults) => "no layout was found. In the closest attempt:\n{bullets(faults)}\n"
      + "Ease one of those limits, or search for longer with --effort."
  }
}

fn bullets(items: [Text]) -> Text { items.map(item => "  - {item}").join("\n") }

fn complain(exit_code: u8, message: Str) -> u8 {
  io.print_error("{command}: {message}")
  exit_code
}
