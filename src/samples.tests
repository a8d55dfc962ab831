// Helpers that the other tests share.
import ./keeping
import ./reader
import ./rooms { Room }

// A room with these lines, and two feeds of 10 kW.
pub fn room_with(lines: Str) -> Room {
  reader.read_room("{lines}\nfeed A capacity=10000W\nfeed B capacity=10000W") catch mistake {
    panic("a sample is malformed: {mistake.message}")
  }
}

// The room, with what stays of this record.
pub fn with_kept(room: Room, record: Str) -> Room {
  refit = keeping.keep(room, record) catch mistake {
    panic("a sample record is refused: {mistake.message}")
  }

  refit.room
}
