// Runs the real main with --save and --keep, on a simulated machine.
import server/scenarios { CommandResult, read_file, run_command, write_file }
import ./main

fn with_tool(scene: fn()) { scenarios.run(main.main, autostart: false, scene) }

const two_racks = """
  feed A capacity=2000W
  feed B capacity=2000W
  rack R1 height=2U rise=0.5m
  rack R2 height=2U rise=0.5m
  strip R1-A rack=R1 feed=A capacity=1000W outlets=1xC13
  strip R1-B rack=R1 feed=B capacity=1000W outlets=1xC13
  junction J
  tray R1 J length=2m
  tray J R2 length=2m
  device db height=2U weight=28kg power=650W supplies=2 ports=2xrj45
  device panel height=1U weight=1kg power=0W ports=4xrj45
  link db panel type=rj45
  """

const stock = "stock rj45 2m 5m 7.5m\nstock C13 1m 2m"
const stocked_racks = "{two_racks}\n{stock}"

const first_record = """
  mounted db rack=R1 at=1
  cord db strip=R1-A outlet=1 length=1m
  cord db strip=R1-B outlet=1 length=1m
  mounted panel rack=R2 at=1
  cable db panel R1 J R2 ports=1,1 length=7.5m

  """

test "--save prints the plan as usual, and writes all of it" with scenarios {
  with_tool(() => {
    run = run_command("--save built", input: stocked_racks)
    expect run.exit_code == 0 and run == run_command("", input: stocked_racks)
    expect read_file("built") == first_record
  })
}

test "the record stays as it was if there's no plan" with scenarios {
  with_tool(() => {
    write_file("built", "# old")
    expect run_command("--save built", input: two_racks).exit_code == 1
    expect run_command("--save built", input: stocked_racks.replace("5m 7.5m", "")).exit_code == 1
    expect run_command("--save built", input: "rack").exit_code == 2
    expect read_file("built") == "# old"
  })
}

test "a record that can't be written exits with 3" with scenarios {
  with_tool(() => {
    run = run_command("--save missing/built", input: stocked_racks)
    expect run.exit_code == 3 and run.stderr.starts_with("rack-layout: the record wasn't saved: ")
  })
}

test "a crash or a failing disk never leaves part of a record" with scenarios {
  with_tool(() => {
    write_file("built", "mounted panel rack=R2 at=2\n")
    scenarios.check_all_or_nothing("--save built", input: stocked_racks)
  })
}

test "the record never replaces the room file" with scenarios {
  with_tool(() => {
    write_file("room", stocked_racks)
    expect run_command("room --save ./room")
      == CommandResult { exit_code: 2, stderr: "rack-layout: --save names the room file\n" }
    expect read_file("room") == stocked_racks
  })
}
