// Rooms and helpers that the other tests share.
import ./keeping
import ./reader
import ./rooms { Room }

pub const office_bytes: [u8] = embed "../examples/office.room"
pub const office = office_bytes.utf8_lossy()

// A database in one rack, linked to a panel in another.
pub const db_room_without_stock = """
  feed A capacity=2000W
  feed B capacity=2000W
  rack R1 height=2U rise=0.5m
  rack R2 height=2U rise=0.5m
  strip R1-A rack=R1 feed=A capacity=1000W outlets=1xC13
  strip R1-B rack=R1 feed=B capacity=1000W outlets=1xC13
  junction J
  tray R1 J length=2m
  tray J R2 length=2m
  device db height=2U weight=28kg power=650W supplies=2 ports=2xrj45
  device panel height=1U weight=1kg power=0W ports=4xrj45
  link db panel type=rj45
  """

pub const db_stock = "stock rj45 2m 5m 7.5m\nstock C13 1m 2m"
pub const db_room = "{db_room_without_stock}\n{db_stock}"

// What --save writes for that room.
pub const db_record = """
  mounted db rack=R1 at=1
  cord db strip=R1-A outlet=1 length=1m plug=C13
  cord db strip=R1-B outlet=1 length=1m plug=C13
  mounted panel rack=R2 at=1
  cable db panel R1 J R2 ports=1,1 length=7.5m type=rj45

  """

// A database that fills the only rack.
pub const lone_db_room = """
  feed A capacity=2000W
  feed B capacity=2000W
  rack R1 height=2U rise=0.5m
  strip R1-A rack=R1 feed=A capacity=1000W outlets=1xC13
  strip R1-B rack=R1 feed=B capacity=1000W outlets=1xC13
  device db height=2U weight=28kg power=650W supplies=2
  stock C13 1m 2m
  """

// A rack with one outlet of this kind on each feed.
pub fn rack_with_outlets(outlet: Str, devices: Str) -> Text {
  """
    feed A capacity=2000W
    feed B capacity=2000W
    rack R1 height=4U rise=0.5m
    strip R1-A rack=R1 feed=A capacity=1500W outlets=1x{outlet}
    strip R1-B rack=R1 feed=B capacity=1500W outlets=1x{outlet}
    {devices}
    stock rj45 2m 3m
    stock sfp 2m 3m
    stock sas 2m
    stock C13 1m 2m
    stock C19 1m 2m
    """
}

pub const top_panel = "device panel height=1U weight=1kg power=0W rack=R1 at=4"
pub const bottom_server = "height=1U weight=14kg power=350W supplies=2 rack=R1 at=1"

// A room with these lines, and two feeds of 10 kW.
pub fn room_with(lines: Str) -> Room {
  reader.read_room("{lines}\nfeed A capacity=10000W\nfeed B capacity=10000W") catch mistake {
    panic("a sample is malformed: {mistake.message}")
  }
}

// The room, with what stays of this record.
pub fn with_kept(room: Room, record: Str) -> Room {
  refit = keeping.keep(room, record) catch mistake {
    panic("a sample record is refused: {mistake.message}")
  }

  refit.room
}
