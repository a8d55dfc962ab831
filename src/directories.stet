// Finds a room's devices, strips and their sockets by the names that a record gives them.
import ./records { End }
import ./rooms { DeviceId, Room, StripId }

pub type Directory {
  pub readonly room: read Room,
  pub readonly devices: Map<Text, DeviceId>,
  pub readonly strips: Map<Text, StripId>,
}
  claim every name, id in @devices { @room.devices.get(id)?.name == name }
  claim every name, id in @strips { @room.strips.get(id)?.name == name }

pub fn Directory.new(room: Room) -> Directory {
  Directory {
    room,
    devices: ids_by_name(room.devices.map(device => device.name)),
    strips: ids_by_name(room.strips.map(strip => strip.name)),
  }
}

// These two return none if the room has no such socket.
pub fn Directory.port_connector(self, end: End) -> read Text? {
  @room.devices[try @devices.get(end.device)].ports.get(end.port)
}

pub fn Directory.outlet_connector(self, strip: Str, outlet: Size) -> read Text? {
  @room.strips[try @strips.get(strip)].outlets.get(outlet)
}

pub fn ids_by_name(names: [Text]) -> Map<Text, Size> {
  claim every name, id in result { id < names.size and names[id] == name }

  var ids = Map<Text, Size>()
  for id, name in names { ids[name] = id }
  ids
}
