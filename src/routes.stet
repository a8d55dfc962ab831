// The shortest way through the trays between any two racks.
import graph
import ./rooms { Point, RackId, Room, TrayId }

// The graph's nodes are the racks, followed by the junctions.
pub type Routes { from_rack: List<graph.ShortestPaths> }

pub fn Routes.new(room: Room) -> Routes {
  edges = room.trays.map(tray => (node(room, tray.from), node(room, tray.to)))
  network = graph.Network.undirected(room.racks.size + room.junctions.size, edges)
    else panic("every tray ends at a rack or a junction of the room")
  costs = room.trays.map(tray => u32(tray.length))
  Routes {
    from_rack: List.filled_by(room.racks.size, rack => network.shortest_paths([rack], costs)),
  }
}

fn node(room: Room, point: Point) -> Int {
  match point {
    :rack(rack) => rack
    :junction(junction) => room.racks.size + junction
  }
}

// Returns none if no trays join the racks.
pub fn Routes.length(self, from: RackId, to: RackId) -> Int? { @from_rack[from].cost(to) }

pub fn Routes.trays(self, from: RackId, to: RackId) -> List<TrayId>? {
  path = try @from_rack[from].path(to)
  path.edges.map(edge => TrayId(edge))
}
