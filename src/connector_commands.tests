// Runs the real main on rooms whose connectors have changed since they were built.
import server/scenarios { read_file, run_command, write_file }
import ./main

const office_bytes: [u8] = embed "../examples/office.room"
const office = office_bytes.utf8_lossy()

fn with_tool(scene: fn()) { scenarios.run(main.main, autostart: false, scene) }

// The report, from "Take out" on.
fn work(options: Str, room: Str) -> Text {
  run = run_command("--keep built {options}", input: room)
  expect run.exit_code == 0 and run.stderr == ""
  run.stdout.cut_text("Take out\n========\n").1 else panic("there's no Take out")
}

test "the office's sas cables are replaced when its ports become fc" with scenarios {
  with_tool(() => {
    expect run_command("--save built", input: office).exit_code == 0
    expect work("", office.replace("sas", "fc")) == """
      cable backup tape ports=3,1 length=2m type=sas
      cable backup tape ports=4,2 length=2m type=sas

      Put in
      ======
      cable backup tape ports=3,1 length=2m type=fc
      cable backup tape ports=4,2 length=2m type=fc

      Shopping list
      =============
      Count  Length  Item
          2     2 m  fc network cable

      """
  })
}

fn one_rack(outlet: Str, devices: Str) -> Text {
  """
    feed A capacity=2000W
    feed B capacity=2000W
    rack R1 height=4U rise=0.5m
    strip R1-A rack=R1 feed=A capacity=1500W outlets=1x{outlet}
    strip R1-B rack=R1 feed=B capacity=1500W outlets=1x{outlet}
    {devices}
    stock rj45 2m 3m
    stock sfp 2m 3m
    stock sas 2m
    stock C13 1m 2m
    stock C19 1m 2m
    """
}

const panel = "device panel height=1U weight=1kg power=0W rack=R1 at=4"
const server = "height=1U weight=14kg power=350W supplies=2 rack=R1 at=1"

test "an old record gains connectors, and is then replaced where they change" with scenarios {
  with_tool(() => {
    write_file(
      "built",
      """
        mounted panel rack=R1 at=4
        mounted db rack=R1 at=1
        cord db strip=R1-A outlet=1 length=1m
        cable db panel ports=1,1 length=2m
        """,
    )
    first = one_rack(
      "C13",
      """
        {panel} ports=3xrj45
        device db {server} ports=2xrj45
        link db panel type=rj45 count=2
        """,
    )
    expect work("--save built", first) == """
      None.

      Put in
      ======
      cord db strip=R1-B outlet=1 length=1m plug=C13
      cable db panel ports=2,2 length=2m type=rj45

      Shopping list
      =============
      Count  Length  Item
          1     2 m  rj45 network cable
          1     1 m  C13 power cord

      """
    installed = """
      cord db strip=R1-A outlet=1 length=1m plug=C13
      cord db strip=R1-B outlet=1 length=1m plug=C13
      cable db panel ports=1,1 length=2m type=rj45
      cable db panel ports=2,2 length=2m type=rj45
      """
    expect read_file("built")
      == "mounted panel rack=R1 at=4\nmounted db rack=R1 at=1\n{installed}\n"

    second = one_rack(
      "C19",
      """
        {panel} ports=1xsfp,1xrj45,1xsfp
        device db {server} plug=C19 ports=2xsfp
        link db panel type=sfp count=2
        """,
    )
    expect work("--reuse", second) == """
      {installed}

      Put in
      ======
      cord db strip=R1-A outlet=1 length=1m plug=C19
      cord db strip=R1-B outlet=1 length=1m plug=C19
      cable db panel ports=1,1 length=2m type=sfp
      cable db panel ports=2,3 length=2m type=sfp

      Reuse
      =====
      None.

      Shopping list
      =============
      Count  Length  Item
          2     2 m  sfp network cable
          2     1 m  C19 power cord

      """
  })
}

test "--reuse goes by the named connector, though its sockets have changed or gone" with scenarios {
  with_tool(() => {
    write_file(
      "built",
      """
        mounted panel rack=R1 at=4
        mounted old rack=R1 at=1
        cord old strip=R1-A outlet=1 length=1m plug=C13
        cord old strip=R1-B outlet=1 length=1m plug=C13
        mounted tape rack=R1 at=2
        cable old tape type=sas ports=1,1 length=2m
        cable old panel ports=2,1 length=2m type=sas
        """,
    )
    room = one_rack(
      "C19",
      """
        {panel} ports=3xrj45
        device new {server} plug=C19 ports=1xrj45,1xsas
        device shelf height=1U weight=5kg power=0W ports=1xsas rack=R1 at=2
        link new panel type=rj45
        link new shelf type=sas
        """,
    )
    expect work("--reuse", room) == """
      mounted old rack=R1 at=1
      cord old strip=R1-A outlet=1 length=1m plug=C13
      cord old strip=R1-B outlet=1 length=1m plug=C13
      mounted tape rack=R1 at=2
      cable old tape ports=1,1 length=2m type=sas
      cable old panel ports=2,1 length=2m type=sas

      Put in
      ======
      mounted new rack=R1 at=1
      cord new strip=R1-A outlet=1 length=1m plug=C19
      cord new strip=R1-B outlet=1 length=1m plug=C19
      mounted shelf rack=R1 at=2
      cable new panel ports=1,1 length=2m type=rj45
      cable new shelf ports=2,1 length=2m type=sas

      Reuse
      =====
      cable old tape ports=1,1 length=2m type=sas -> cable new shelf ports=2,1 length=2m type=sas

      Shopping list
      =============
      Count  Length  Item
          1     2 m  rj45 network cable
          2     1 m  C19 power cord

      """
  })
}
