data Part { faults: Int, disorder: Int, distance: Int, imbalance: Int }

fn Part.score(self) -> Score {
  Score { faults: @faults, disorder: @disorder, distance: @distance, imbalance: @imbalance }
}

test "a total is exact for every goal, however large its parts are" (parts: List<Part>) {
  var total = Score {}
  for part in parts { total.replace_part(Score {}, part.score()) }
  for goal in Goal.all {
    expect total.of(goal) == parts.sum(part => part.score().of(goal))
  }

  for part in parts { total.replace_part(part.score(), Score {}) }
  expect total == Score {}
}

test "20 million cables that each fall short by 20 million trays can be scored" {
  part = Score { faults: Fault.too_far(0, 20_000_000 * 2_000_000).severity() }
  var total = Score {}
  for _ in 0..20_000_000 { total.replace_part(Score {}, part) }
  expect total.faults == part.faults * 20_000_000
}
