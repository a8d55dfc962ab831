// The command: reads a room file, and prints its plan or the reasons why there's none.
import cli
import io
import ./failures { Failure }
import ./keeping { Refit }
import ./planner
import ./promises  // Nothing calls these, but importing them has them proved with the program.
import ./reader
import ./records
import ./report { Changes }
import ./rooms { Room }
import ./safety
import ./saving
import ./search { Effort }
import ./statements { Mistake }

// Places servers and switches in racks, and plans their outlets and cables.
//
// FILE describes the room. Without it, the room is read from standard input.
data Options {
  file: cli.FileOrDash?,
  seed: Int = 1,       // another number may give another layout
  effort: Effort = 1,  // search N times as long
  keep: cli.File?,     // plan around what this record says is installed
  reuse: Bool,         // with --keep, use cords and cables that are taken out in place of new ones
  save: cli.File?,     // write a record of the whole plan to this file
}

Options is cli.Cli { file as "FILE", keep as "--keep FILE", save as "--save FILE" }

const command = "rack-layout"

// No file is saved over unless what it last held was read as a record, and none is changed
// otherwise.
claim never uses files except [files.read, io.save]

claim before io.save(path, _, _) {
  saving.own_outputs.has(path.display())
    or (last io.stat(looked_at) returned found and looked_at == path and found?.kind != :file)
    or (last io.read_text(from, _) returned held
      and from == path
      and last records.read_record(held) returned _)
}

fn main() -> u8 {
  // Success means that the output is the whole report of a checked plan for the room that was read.
  // Only --help succeeds without a room, and only a record's kept things are added to it.
  claim if result == 0 {
    cli.read failed _ or any reader.read_room(_) returned room {
      any planner.plan_room(_, _, _) returned plan {
        if keeping.keep never called {
          safety.is_safe(room, plan) and io.printed() == report.render(room, plan).bytes
        } else {
          any keeping.keep(given, _) returned refit {
            identical(given, room)
              and safety.is_safe(refit.room, plan)
              and any cli.read<Options> returned asked {
                listed = Changes { taken_out: refit.taken_out, is_reusing: asked.reuse }
                io.printed() == report.render(refit.room, plan, listed).bytes
              }
          }
        }
      }
    }
  }

  // The room is read from all of the input.
  claim before reader.read_room(contents) {
    any io.Reader.read_all returned input { contents.bytes == input }
  }

  // No option about a record is ignored.
  claim if result == 0 {
    cli.read failed _ or any cli.read<Options> returned given {
      (given.keep is none or keeping.keep returned _)
        and (not given.reuse or keeping.keep returned _)
        and (given.save is none or io.save returned _)
    }
  }

  // Nothing is saved but the whole record of a checked plan, and only once that has been printed.
  claim before io.save(_, contents, _) {
    io.with_stdout returned _ and any planner.plan_room(room, _, _) returned plan {
      safety.is_safe(room, plan) and contents == records.record_of(room, plan).bytes
    }
  }

  options = cli.read<Options>(command) catch e { return cli.report(e) }
  run(options) catch failure {
    io.print_error("{command}: {failure.message()}")
    return failure.exit_code()
  }

  0
}

fn run(options: Options) {
  claim if succeeds and (options.keep is not none or options.reuse) { keeping.keep returned _ }
  claim if succeeds and options.save is not none { io.save returned _ }

  check_options(options)
  if options.save is some(file) { saving.refuse_room_file(file, options.file) }
  job = read_job(options)
  if options.save is some(file) { saving.refuse_non_record(file) }
  plan = planner.plan_room(job.room, options.seed, options.effort) catch why {
    fail Failure.no_plan(why)
  }

  print(report.render(job.room, plan, job.changes))
  if options.save is some(file) { saving.save_record(file, job.room, plan) }
}

fn check_options(options: Options) {
  for option in ["--keep", "--save"] {
    if times_given(option) > 1 { fail Failure.bad_input("{option} is given twice") }
  }

  if options.reuse and options.keep is none { fail Failure.bad_input("--reuse needs --keep") }
}

// `cli.read` uses an option's last value. Its `reject_repeats` would refuse a second --seed too,
// and the help would say of a List that it can be repeated. A value never looks like an option.
fn times_given(option: Str) -> Int {
  words = Env.args()
  end = words.find_where(word => word == "--") else words.size
  words[..end].count(word => word.cut('=').0 == option)
}

// The room to plan. With --keep, what stays is marked in it, and there are changes to report.
type Job { room: Room, changes: Changes? = none }

fn read_job(options: Options) -> Job {
  room = read_room_file(options.file)
  file = options.keep else return Job { room }
  refit = keep_record_file(room, file)
  changes = Changes { taken_out: refit.taken_out, is_reusing: options.reuse }
  Job { room: refit.room, changes }
}

fn read_room_file(file: cli.FileOrDash?) -> Room {
  bytes = io.reader_or_stdin(file?.path()).read_all() catch e { fail Failure.bad_input("{e}") }
  text = bytes.utf8() else fail Failure.bad_input("the room file isn't UTF-8 text")
  reader.read_room(text) catch mistake { fail Failure.bad_input(mistake_text(mistake)) }
}

fn keep_record_file(room: Room, file: cli.File) -> Refit {
  record = io.read_text(file.path()) catch e { fail Failure.bad_input("{e}") }
  keeping.keep(room, record) catch mistake {
    fail Failure.bad_input("{file.setting()} {mistake_text(mistake)}")
  }
}

fn mistake_text(mistake: Mistake) -> Text {
  if mistake.line is some(line) { "line {line}: {mistake.message}" } else { mistake.message }
}

fn print(text: Str) {
  io.with_stdout(add => add(text)) catch e {
    fail Failure.not_written("the output is incomplete: {e}")
  }
}
