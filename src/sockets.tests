import ./rooms { Cabling }
import ./samples { room_with }

// With no lead or slack, a cord of 134 mm reaches two units up or down from a 1U device.
fn assigned_to(spots: [Spot], outlet_units: [Int]) -> List<Size?> {
  room = Room { cabling: Cabling { slack_percent: 0, lead: 0 } }
  outlets = List.filled_by(outlet_units.size, index => Outlet { index, unit: outlet_units[index] })
  assign_outlets(room, spots, outlets, 134)
}

fn assigned(device_units: [Int], outlet_units: [Int]) -> List<Size?> {
  assigned_to(device_units.map(unit => Spot { rack: 0, bottom: unit, top: unit }), outlet_units)
}

test "each device gets the nearest outlet that the others can spare" {
  expect assigned([3, 9], [1, 1, 3, 5, 7, 9]) == [2, 5]
  expect assigned([3, 4], [1, 3]) == [0, 1]
  expect assigned([3, 4], [3, 7]) == [0, none]
}

type Unit = Int where 1 <= it <= 8
type FewUnits = List<Unit> where it.size <= 6

fn can_match(devices: [Int], outlets: [Int]) -> Bool {
  device = devices.first() else return true
  for at, outlet in outlets {
    if (outlet - device).abs() <= 2 and can_match(devices[1..], outlets[..at] + outlets[at + 1..]) {
      return true
    }
  }

  false
}

test "every device gets an outlet whenever there's a way" (
  some_devices: FewUnits,
  some_outlets: FewUnits,
) {
  devices = some_devices.map(unit => Int(unit)).sorted()
  outlets = some_outlets.map(unit => Int(unit)).sorted()
  picks = assigned(devices, outlets)
  expect (Set.of(picks.filter_map(pick => pick)).size == devices.size)
    == can_match(devices, outlets)
  for at, pick in picks {
    if pick is some(index) { expect (outlets[index] - devices[at]).abs() <= 2 }
  }
}

type Height = Int where 1 <= it <= 6
type FewHeights = List<Height> where it.size <= 3

// With that cord, the outlet has to be within two units of both ends of the device.
fn reaches(spot: Spot, unit: Int) -> Bool { spot.top - 2 <= unit <= spot.bottom + 2 }

fn can_plug_in(spots: [Spot], units: [Int]) -> Bool {
  spot = spots.first() else return true
  any at, unit in units {
    reaches(spot, unit) and can_plug_in(spots[1..], units[..at] + units[at + 1..])
  }
}

test "tall devices get outlets too, whenever there's a way" (
  heights: FewHeights,
  levels: FewUnits,
) {
  spots = List.filled_by(heights.size, at => {
    Spot { rack: 0, bottom: heights[..at].sum() + 1, top: heights[..at + 1].sum() }
  })

  units = levels.map(unit => Int(unit)).sorted()
  picks = assigned_to(spots, units)
  expect (Set.of(picks.filter_map(pick => pick)).size == spots.size) == can_plug_in(spots, units)
  for at, pick in picks {
    if pick is some(index) { expect reaches(spots[at], units[index]) }
  }
}

const two_devices = """
  device a height=1U weight=1kg power=0W ports=1xrj45,1xsfp,1xrj45
  device b height=1U weight=1kg power=0W ports=3xrj45,1xsfp
  link a b type=rj45 count=2
  link b a type=sfp
  """

test "ports are used in order, by connector, until they run out" {
  expect assign_ports(room_with(two_devices)) == [(0, 0), (2, 1), (3, 1)]
  expect assign_ports(room_with("{two_devices}\nlink b a type=rj45")) fails OutOfPorts {
    device: 0,
    connector: "rj45",
  }
}
