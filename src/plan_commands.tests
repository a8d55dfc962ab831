// Runs the real main on a room alone, with no record.
import server/scenarios { CommandResult, run_command }
import ./commands { impossible, refusal, with_tool }
import ./samples { office }

test "the same room gives the same plan, from a file or from standard input" with scenarios {
  with_tool(() => {
    run = run_command("office.room")
    expect run.exit_code == 0 and run.stderr == "" and run.stdout.contains("R3 > corner > R2")
    expect run_command("", input: office) == run
  })
}

test "another seed can give another plan" with scenarios {
  with_tool(() => {
    input = """
      feed A capacity=1W
      feed B capacity=1W
      rack R height=1U rise=0m
      strip PA rack=R feed=A capacity=1W outlets=1xC13
      strip PB rack=R feed=B capacity=1W outlets=1xC13
      device x height=1U weight=1kg power=1W supplies=1
      stock C13 1m
      """
    runs = List.filled_by(8, seed => run_command("--seed {seed}", input: input))
    expect runs.all(run => run.exit_code == 0)
    expect Set.of(runs.map(run => run.stdout)).size == 2
  })
}

test "a room that can't work prints no plan, and exits with 1" with scenarios {
  with_tool(() => {
    expect run_command("", input: office.replace("B capacity=7400W", "B capacity=5000W"))
      == impossible("feed B gives 5000 W, but 5640 W would fall back on it")

    expect run_command("", input: office.replace("sas  1m 2m", "sas 1m")) == CommandResult {
      exit_code: 1,
      stderr: """
        rack-layout: no layout was found. In the closest attempt:
          - the sas cable from backup to tape needs 0.345 m more than the longest in stock
        Ease one of those limits, or search for longer with --effort.

        """,
    }
  })
}

test "bad input exits with 2" with scenarios {
  with_tool(() => {
    expect run_command("x") == refusal("\"x\": no such file or folder")
    expect run_command("-", input: "\nrack R") == refusal("line 2: rack needs height=")
    expect run_command("office.room --effort 0").exit_code == 2
  })
}

// Two racks with a cable between them, whose trays start on line 5.
fn two_racks_with(trays: Str) -> Text {
  """
    feed A capacity=1000W
    feed B capacity=1000W
    rack R1 height=2U rise=0.5m
    rack R2 height=2U rise=0.5m
    {trays}
    device a height=1U weight=1kg power=0W ports=1xrj45 rack=R1
    device b height=1U weight=1kg power=0W ports=1xrj45 rack=R2
    link a b type=rj45
    stock rj45 2m 5m 15m
    """
}

test "a second tray between the same two points is refused" with scenarios {
  with_tool(() => {
    expect run_command("", input: two_racks_with("tray R1 R2 length=9m\ntray R2 R1 length=1m"))
      == refusal("line 6: there's already a tray between R2 and R1")

    trays = "junction J\ntray R1 J length=1m\ntray J R2 length=1m\ntray R1 J length=1m"
    expect run_command("", input: two_racks_with(trays))
      == refusal("line 8: there's already a tray between R1 and J")
  })
}

test "a second way between two racks is given by a junction" with scenarios {
  with_tool(() => {
    trays = "junction J\ntray R1 R2 length=9m\ntray R2 J length=0.5m\ntray J R1 length=0.5m"
    run = run_command("", input: "{two_racks_with(trays)}\npair a b")
    expect run.exit_code == 0
    expect run.stdout.contains("\na        1  b      1  rj45     5 m  R1 > J > R2\n")
  })
}

test "a pair that's pinned to one rack is impossible, and no search is suggested" with scenarios {
  with_tool(() => {
    pinned = two_racks_with("").replace("rack=R2", each("rack=R1", "rack=R1 at=2"))
    expect run_command("", input: "{pinned}\npair a b")
      == impossible("the pair a and b are both pinned to R1")
  })
}

test "a long run of huge trays is bad input, and not an overflow" with scenarios {
  with_tool(() => {
    junctions = List.filled_by(9499, id => "J{id}")
    stops = ["R1"] + junctions + ["R2"]
    lines = List.filled_by(9500, at => "tray {stops[at]} {stops[at + 1]} length=1000000m")
      + junctions.map(name => "junction {name}")
    expect run_command("", input: "{two_racks_with(lines.join("\n"))}\ncabling slack=1000000%")
      == refusal("line 5: length=1000000m: expected a length such as 0.6m, up to 1,000 m")
  })
}

test "a stack of huge devices is bad input, and not an overflow" with scenarios {
  with_tool(() => {
    lines = List.filled_by(210, id => "rack S{id} height=1000000U rise=0m")
      + List.filled_by(210, id => "device d{id} height=1000000U weight=1000000kg power=0W rack=S0")
    expect run_command("", input: two_racks_with(lines.join("\n")))
      == refusal("line 5: height=1000000U: expected a height such as 2U, up to 100U")
  })
}

test "a room whose numbers are at their limits gets its plan" with scenarios {
  with_tool(() => {
    run = run_command("", input: """
      feed A capacity=1000W
      feed B capacity=1000W
      rack R1 height=100U rise=1000m max-weight=10000kg
      device a height=99U weight=9999kg power=0W ports=10000xrj45
      device b height=1U weight=1kg power=0W ports=1xrj45
      link a b type=rj45
      stock rj45 10.889m 10.89m 1000m
      cabling slack=100%
      """)
    expect run.exit_code == 0
    expect run.stdout.contains("\n100 │ ■ b     1 kg │\n 99 │ ┏ a  9999 kg │\n")
    expect run.stdout.contains("\n    100 of 100U, 10000 kg\n")
    expect run.stdout.contains("\na        1  b      1  rj45  10.89 m  within R1\n")
  })
}
