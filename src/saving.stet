// The rules for --save, which may replace nothing but a record. Its three steps are in the order
// that a run takes them.
import cli
import io
import ./failures { Failure }
import ./plans { Plan }
import ./records
import ./rooms { Room }

// Saving to one of these adds to the program's own output, even if that goes to a file.
pub const own_outputs: List<Text> = ["/dev/stdout", "/dev/stderr", "/dev/fd/1", "/dev/fd/2"]

// This comes before any file is read.
pub fn refuse_room_file(file: cli.File, room_file: cli.FileOrDash?) {
  room = room_file?.path() else return

  // A path that can't be looked at is reported when it's read or written.
  is_room = io.is_same_file(room, file.path()) catch _ { return }
  if is_room { fail Failure.bad_input("--save names the room file") }
}

// This comes before the search, so that nobody waits for a plan that can't be saved.
pub fn refuse_non_record(file: cli.File) {
  // A path that can't be looked at is reported when it's time to save.
  is_allowed = may_save_to(file.path()) catch _ { return }
  if not is_allowed { fail Failure.bad_input(non_record_text(file)) }
}

// This comes after printing, or the record could get ahead of a plan that nobody saw.
pub fn save_record(file: cli.File, room: Room, plan: Plan) {
  // Something else may have been put there during a long search.
  is_allowed = may_save_to(file.path()) catch e { fail not_saved("{e}") }
  if not is_allowed { fail not_saved(non_record_text(file)) }
  io.save(file.path(), records.record_of(room, plan)) catch e { fail not_saved("{e}") }
}

// Whether saving would lose nothing but a record. What isn't a plain file is left to `io.save`,
// which refuses a folder or a named pipe. Reading a pipe could wait forever.
fn may_save_to(path: Path) -> Bool {
  if own_outputs.has(path.display()) or io.stat(path)?.kind != :file { return true }
  _ = records.read_record(io.read_text(path)) catch _ { return false }
  true
}

fn non_record_text(file: cli.File) -> Text { "{file.setting()} isn't a record" }

fn not_saved(reason: Str) -> Failure { :not_written("the record wasn't saved: {reason}") }
