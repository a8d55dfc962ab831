import ./rooms { Cabling }
import ./samples { room_with }

// With no lead or slack, a cord of 134 mm reaches two units up or down from a 1U device.
fn assigned(device_units: [Int], outlet_units: [Int]) -> List<Size?> {
  room = Room { cabling: Cabling { slack_percent: 0, lead: 0 } }
  spots = device_units.map(unit => Spot { rack: 0, bottom: unit, top: unit })
  outlets = List.filled_by(outlet_units.size, index => Outlet { index, unit: outlet_units[index] })
  assign_outlets(room, spots, outlets, 134)
}

test "each device gets the nearest outlet that the others can spare" {
  expect assigned([3, 9], [1, 1, 3, 5, 7, 9]) == [2, 5]
  expect assigned([3, 4], [1, 3]) == [0, 1]
  expect assigned([3, 4], [3, 7]) == [0, none]
}

type Unit = Int where 1 <= it <= 8
type FewUnits = List<Unit> where it.size <= 6

fn can_match(devices: [Int], outlets: [Int]) -> Bool {
  device = devices.first() else return true
  for at, outlet in outlets {
    if (outlet - device).abs() <= 2 and can_match(devices[1..], outlets[..at] + outlets[at + 1..]) {
      return true
    }
  }

  false
}

test "every device gets an outlet whenever there's a way" (
  some_devices: FewUnits,
  some_outlets: FewUnits,
) {
  devices = some_devices.map(unit => Int(unit)).sorted()
  outlets = some_outlets.map(unit => Int(unit)).sorted()
  picks = assigned(devices, outlets)
  expect (Set.of(picks.filter_map(pick => pick)).size == devices.size)
    == can_match(devices, outlets)
  for at, pick in picks {
    if pick is some(index) { expect (outlets[index] - devices[at]).abs() <= 2 }
  }
}

const two_devices = """
  device a height=1U weight=1kg power=0W ports=1xrj45,1xsfp,1xrj45
  device b height=1U weight=1kg power=0W ports=3xrj45,1xsfp
  link a b type=rj45 count=2
  link b a type=sfp
  """

test "ports are used in order, by connector, until they run out" {
  expect assign_ports(room_with(two_devices)) == [(0, 0), (2, 1), (3, 1)]
  expect assign_ports(room_with("{two_devices}\nlink b a type=rj45")) fails OutOfPorts {
    device: 0,
    connector: "rj45",
  }
}
