# rack-layout

Places servers and switches in racks and assigns their power outlets, so that cables reach and
either power feed can fail safely. It puts heavy devices low, keeps connected ones close and splits
redundant pairs. It prints a front view of each rack, an outlet plan, what happens if a feed fails,
each network cable's ports and route, and a shopping list.

    stet build
    tmp/main examples/office.room
    tmp/main --seed 2 --effort 5 < examples/office.room

The same file and options give the same plan. `--seed` tries another search, and `--effort N`
searches N times as long. A hundred devices take about 3 seconds, and 600 about half a minute.

It exits with 0 if it printed a plan, 1 if it has none (and says why), 2 for bad input, and 3 if the
output couldn't be written.

## The room file

```
feed A capacity=3600W
feed B capacity=3600W
rack R1 height=12U rise=0.5m
strip R1-A rack=R1 feed=A capacity=2900W outlets=8xC13
strip R1-B rack=R1 feed=B capacity=2900W outlets=8xC13

device switch height=1U weight=5kg  power=90W  supplies=1 ports=24xrj45,2xsfp rack=R1 at=12
device db     height=2U weight=28kg power=650W supplies=2 ports=2xrj45
link db switch type=rj45 count=2

stock rj45 1m 2m 3m   # the lengths that you can buy
stock C13 1m 2m
```

Lines may come in any order, and `#` starts a comment. Names and connectors are any words that you
choose, and their case matters. [examples/office.room](examples/office.room) has several racks.

| Line | Needs | May have |
|-|-|-|
| `feed A`, `feed B` | `capacity=` its continuous rating | |
| `rack NAME` | `height=`, and `rise=` from its top unit to the tray | `max-weight=` |
| `strip NAME`, a vertical power strip | `rack=`, `feed=`, `capacity=`, and `outlets=` from the bottom up | `from=` and `to=`, the units that it runs between (the whole rack by default) |
| `junction NAME`, where trays meet | | |
| `tray END END`, between racks or junctions | `length=` | |
| `device NAME` | `height=`, `weight=`, `power=` for the whole device, and `supplies=` 1 or 2 (leave it out for a panel with `power=0W`) | `plug=` (C13 by default), `ports=` in the order that they're numbered, `rack=` to pin it, and with that `at=`, its lowest unit |
| `link DEVICE DEVICE` | `type=`, a connector that both have | `count=` of cables |
| `pair DEVICE DEVICE`, a redundant pair | | |
| `stock CONNECTOR LENGTH…`, for each plug and link type | | |
| `cabling` | | `slack=` (10% by default), and `lead=` from a socket to the side of its rack (0.5m by default) |

A cable's path is a lead at each end, plus the height between the devices if they share a rack, or
else the climb to the trays, the shortest way along them, and the drop. A cord's is one lead plus
the height to its outlet. Slack is added to the whole path.

## What you can rely on

**Checked on every run.** The layout comes from a search that isn't proved. A separate check
(src/safety.stet) then goes over it, and it's proved that only a plan that passed is made into a
report. It's also proved (src/promises.stet) that in any plan that passes:

- No rack unit holds two devices, no outlet two cords and no port two cables, and no device sticks
  out of its rack.
- Every dual-supply device is wired to both feeds.
- No feed or strip is overloaded, however devices share their load or fall back, as long as none
  draws more than its `power=`.
- Each cable covers its path along the trays of its route, and each cord its path to its outlet,
  with slack, at whatever height on a device the socket is.
- A pair's halves are in different racks, and if both are powered, one outlives either feed.

The same check covers racks' weight limits, pins, that plugs and cables fit their sockets, that a
single-supply device is plugged in, that routes are unbroken and that lengths are in stock. Those
parts of it are only tested.

**Proved.** The stock length that's picked for a needed length is the shortest that covers it. The
shopping list's quantities are exactly those of the plan's cables and cords.

**Only tested.** Reading the file, the printed text, which unit an outlet is level with, and how
good the layout is. The search finds a plan for each tiny room that's tested if trying every layout
finds one. In a larger room with only a few percent to spare, it can miss one. So "no layout is
possible" is certain, while "no layout was found" is worth another `--seed` or more `--effort`.
