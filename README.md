# rack-layout

rack-layout is a command for a team that's fitting out a small server room. You list the equipment,
racks, power strips and cable trays. It places the servers and switches in the racks and assigns
their outlets and ports, so that every cable reaches and either power feed can fail safely. It puts
heavy devices low, keeps connected ones close and splits redundant pairs across racks. Later, it can
plan a change around what's already installed.

## Planning a room

Describe the room in a text file. This is [examples/small.room](examples/small.room), and
[examples/office.room](examples/office.room) is a larger one, with several racks and trays.

```
feed A capacity=3600W
feed B capacity=3600W
rack R1 height=6U rise=0.5m
strip R1-A rack=R1 feed=A capacity=2900W outlets=4xC13
strip R1-B rack=R1 feed=B capacity=2900W outlets=4xC13

device switch height=1U weight=5kg  power=90W  supplies=1 ports=24xrj45,2xsfp rack=R1 at=6
device web    height=1U weight=14kg power=350W supplies=2 ports=2xrj45
device db     height=2U weight=28kg power=650W supplies=2 ports=2xrj45
link web switch type=rj45
link db  switch type=rj45 count=2

stock rj45 1m 2m 3m   # the lengths that you can buy
stock C13 1m 2m
```

Build the program, and give it the file:

    stet build
    tmp/main examples/small.room

It prints a front view of each rack, an outlet plan, what happens if a feed fails, each network
cable's ports and route, and a shopping list:

```
Front views
===========
  R1
  ┌─────────────────┐
6 │ ■ switch   5 kg │
5 │                 │
4 │                 │
3 │ ■ web     14 kg │
2 │ ┏ db      28 kg │
1 │ ┗               │
  └─────────────────┘
  4 of 6U, 47 kg

Outlet plan
===========
R1-A (rack R1, feed A): 2 of 4 outlets, at most 1000 of 2900 W
  Outlet  Plug  Device   Draw  Cord
       1  C13   db      650 W   1 m
       2  C13   web     350 W   1 m

R1-B (rack R1, feed B): 3 of 4 outlets, at most 1090 of 2900 W
  Outlet  Plug  Device   Draw  Cord
       1  C13   db      650 W   1 m
       2  C13   web     350 W   1 m
       4  C13   switch   90 W   1 m

If a feed fails
===============
If A fails, B carries at most 1090 of 3600 W.
  Nothing goes off.
If B fails, A carries at most 1000 of 3600 W.
  Single-supply devices that go off: switch

Network cables
==============
From  Port  To      Port  Type  Length  Route
web      1  switch     1  rj45     2 m  within R1
db       1  switch     2  rj45     2 m  within R1
db       2  switch     3  rj45     2 m  within R1

Shopping list
=============
Count  Length  Item
    3     2 m  rj45 network cable
    5     1 m  C13 power cord
```

If you name no file, it reads the room from standard input. The same room and options always give
the same plan. `--seed N` tries another search, and `--effort N` searches N times as long. If either
is repeated, the last is used. A hundred devices take about 3 seconds, and 600 about half a minute.

| Exit code | Meaning |
|-|-|
| 0 | It printed a plan. |
| 1 | It has no plan, and says why. Either "no layout is possible", or "no layout was found" by the search. |
| 2 | The input or an option is bad. |
| 3 | The output or the record couldn't be written. |

### Where the search falls short

- **It can miss a layout.** With short cables, that can happen even in a small room with plenty to
  spare, and more `--effort` may find it. It can also happen in a larger room with only a few
  percent to spare, or where cables only reach if several devices are lifted. So "no layout was
  found" is worth more `--effort`, another `--seed`, or pinning the switches to the tops of their
  racks.
- **Some hopeless rooms get the whole search,** and then the advice to use `--effort`, which can't
  help them. A room with too few outlets is one of these, and so is one with a missing tray.
- **A server may be left high in the rack next to its switch's.** Another `--seed` may mend that.
- **It can miss a better stacking.** A note that a rack "isn't filled from the bottom" only means
  that the search found no other way. More `--effort` may find one.

## The room file

Each line describes one thing. Lines may come in any order, and `#` starts a comment. Names and
connectors are any words that you choose, and their case matters.

| Line | Needs | May have |
|-|-|-|
| `feed A`, `feed B` | `capacity=` its continuous rating | |
| `rack NAME` | `height=`, and `rise=` from its top unit to the tray | `max-weight=` |
| `strip NAME`, a vertical power strip | `rack=`, `feed=`, `capacity=`, and `outlets=` from the bottom up | `from=` and `to=`, the units that it runs between (the whole rack by default) |
| `junction NAME`, where trays meet | | |
| `tray END END`, between racks or junctions | `length=` | |
| `device NAME` | `height=`, `weight=`, `power=` for the whole device, and `supplies=` 1 or 2 (leave it out for a panel with `power=0W`) | `plug=` (C13 by default), `ports=` in the order that they're numbered, `rack=` to pin it, and with that `at=`, its lowest unit |
| `link DEVICE DEVICE` | `type=`, a connector that both have | `count=` of cables |
| `pair DEVICE DEVICE`, a redundant pair | | |
| `stock CONNECTOR LENGTH…`, for each plug and link type | | |
| `cabling` | | `slack=` (10% by default), and `lead=` from a socket to the side of its rack (0.5m by default) |

A value may be at its limit, and one above it is bad input.

| Quantity | At most |
|-|-|
| The height of a rack or a device | 100U |
| `weight=` and `max-weight=` | 10,000 kg |
| Any length: `rise=`, a tray's, `lead=`, or one in stock | 1,000 m |
| `slack=` | 100% |
| `count=`, and each count in `ports=` or `outlets=` | 10,000 |
| `power=` and `capacity=` | 1,000,000 W |
| `--effort` | 1,000,000 |

A route is printed as the points that it passes, so only one tray may join the same two. To give a
second way between two points, put a junction on it.

A cable's path is a lead at each end, plus the height between the devices if they share a rack, or
else the climb to the trays, the shortest way along them, and the drop. A cord's is one lead plus
the height to its outlet. Slack is added to the whole path.

## Changing a room that's built

`--save FILE` writes a record of the whole plan, and `--keep FILE` plans around what a record says
is installed. Both may name the same file. Each may only be given once, so join a record that's in
several files. Here the office is saved, loses its tape drive, gains a server and is planned again:

    tmp/main examples/office.room --save built
    grep -v tape examples/office.room > changed.room
    echo 'device web-3 height=1U weight=14kg power=350W supplies=2 ports=2xrj45' >> changed.room
    echo 'link web-3 switch-1 type=rj45' >> changed.room
    tmp/main changed.room --keep built --save rebuilt

The report still shows the whole room, and ends with the work to do:

```
Take out
========
mounted tape rack=R3 at=3
cord tape strip=R3-B outlet=3 length=1m plug=C13
cable backup tape ports=3,1 length=2m type=sas
cable backup tape ports=4,2 length=2m type=sas

Put in
======
mounted web-3 rack=R1 at=9
cord web-3 strip=R1-A outlet=7 length=1m plug=C13
cord web-3 strip=R1-B outlet=6 length=0.6m plug=C13
cable web-3 switch-1 ports=1,4 length=2m type=rj45

Shopping list
=============
Count  Length  Item
    1     2 m  rj45 network cable
    1   0.6 m  C13 power cord
    1     1 m  C13 power cord
```

### Records

A record has lines like those under "Put in", in any order, with the room file's syntax and limits.
It may be handwritten, partial or empty.

| Line | Needs | May have |
|-|-|-|
| `mounted DEVICE` | `rack=`, and `at=` its lowest unit | |
| `cord DEVICE` | `strip=`, `outlet=` and `length=` | `plug=`, its connector |
| `cable DEVICE DEVICE STOP…`, with stops such as `R1 J R2` from the first device's rack to the second's, or none within a rack | `ports=` of both, such as `1,5`, and `length=` | `type=`, its connector |

A record is bad input if two lines use the same outlet or port, whether they would stay or go.

### What stays and what goes

A device that's still in the room keeps its place and its cords, and a cable that serves a link
keeps its ports, route and length, in stock or not. The rest is taken out. So is a cord whose
`plug=` isn't its device's, and a cable with a `type=` unless both of its ports exist and have that
connector.

A saved record and "Put in" always name connectors, and "Take out" names those that the record did.
**A line that names none is taken to have the connector that the room file now gives it,** and is
saved with that if it stays. So before you change a connector, add it to such lines, or run `--keep`
and `--save` on the room as it is. Otherwise an old cord or cable may be kept or reused though it
won't fit.

Nothing that's kept is moved to make room. If it breaks a rule, no layout is possible, and the
reasons say what's at fault. To have something planned afresh, delete its lines from the record.
**If you move a device that way, nothing is listed for it under "Take out",** so its cords and
cables aren't reused, and you have to remember to remove them.

### What `--save` replaces

`--save` only replaces a file that's empty or reads as a record with no malformed line. Any other is
bad input, and is left alone. **It does replace any record, with or without `--keep`,** so leaving
that off, or naming another room's record, loses the record of what's installed. Saving to
`/dev/stdout` or `/dev/stderr` adds the record to that output, whatever it holds.

### Reusing what's taken out

Add `--reuse` to the last command above, and the tape drive's cord isn't bought again:

    tmp/main changed.room --keep built --reuse --save rebuilt

```
Reuse
=====
cord tape strip=R3-B outlet=3 length=1m plug=C13 -> cord web-3 strip=R1-A outlet=7 length=1m plug=C13

Shopping list
=============
Count  Length  Item
    1     2 m  rj45 network cable
    1   0.6 m  C13 power cord
```

Going through "Put in" in order, each cord takes the first cord under "Take out" that has exactly
its length and its connector and hasn't been taken yet, and each cable takes a cable in the same
way. The 2 m cable is still bought here, because the tape drive's are `sas` and won't fit an `rj45`
port. The plan, the rest of the report and the saved record are the same as without `--reuse`. It
needs `--keep`.

It goes by the connector that the line names, even if the old sockets have changed or gone. If the
line names none, a cord is taken to have that of its outlet, and a cable that of either of its
ports, as the room file now gives them. If that outlet is gone from the room, or both ports are, it
isn't reused.

## What you can rely on

The search for a layout isn't proved. Instead, **every plan is checked before it's printed,** by
separate code (src/safety.stet), and the program stops if the check fails. What is proved is that a
plan which passes keeps the rules below. Apart from the rules on trays and records, the proofs start
after the files have been read, and they stop before a plan becomes text. They don't rule out a
crash.

### Proved of every plan that passes

These hold for old and new things alike (src/promises.stet).

- **Space.** No rack unit holds two devices, no device sticks out of its rack, and no rack is over
  its `max-weight=`. A pinned device is in its `rack=` and at its `at=`.
- **Sockets.** No outlet holds two cords, and no port two cables. Every cord and cable goes into
  sockets that exist and match its device's `plug=` or its link's `type=`.
- **Power.** Every supply has one cord, to a strip in the device's own rack, and every dual-supply
  device is wired to both feeds. No feed or strip is overloaded, however devices share their load or
  fall back, as long as none draws more than its `power=`.
- **Pairs.** A pair's halves are in different racks, and if both are powered, one outlives either
  feed.
- **Routes.** A cable between racks follows an unbroken run of trays from one to the other, and a
  cable within a rack uses no tray.
- **Lengths.** Every cord and cable is a stock length unless it's kept. It covers its path, with
  slack, at whatever height on a device the socket is. An outlet is taken to be in the middle of its
  equal share of the strip.
- **Kept things.** Every kept device is in its place, every kept cord has its outlet and length, and
  every kept cable its ports, route and length. That these are as the record gives them is only
  tested, apart from the sockets and connectors below.

### Also proved

- **Printing.** A run that plans a room and exits with 0 has read the whole room file. It has
  printed the whole report of a plan that passed, and nothing else.
- **Impossible rooms.** The planner only decides that "no layout is possible" if no plan at all
  would pass the check (src/room_needs.stet and src/kept_needs.stet). It always decides so if both
  halves of a pair are pinned or kept in one rack.
- **Trays.** No room is accepted in which two trays join the same points, so the points that a route
  passes fit only one run of trays.
- **Measuring.** For a given route or outlet, the planner never asks for more length than the check
  does. The stock length that's picked for a needed length is the shortest that covers it.
- **Shopping.** The counts for the shopping list are exactly those of the plan's new cords and
  cables. With `--reuse`, each of those is either reused or counted, never both, and nothing else is
  counted.
- **Reusing.** No line under "Take out" is reused twice. A cord only stands in for a cord, and a
  cable for a cable, of the same length and connector. If the old line names a connector, that's the
  one.
- **Keeping.** A cord or a cable is only kept for a line of the record that has its sockets. If that
  line names a connector, it's the device's `plug=` or the link's `type=`, so the old one plugs in.
- **Records.** No record is accepted in which two lines use the same outlet or port. A record only
  marks things as kept, and changes nothing that the room file says.
- **Saving.** The only thing saved is the record of a plan that passed, and only after the report
  has been printed. A plain file is only replaced if it read as a record when it was last looked at.

### Only tested

- **The search.** It finds a plan for each tiny room that's tested if trying every layout finds one.
  Tests also cover how good the layout is, that routes are the shortest, that ports are the lowest
  free ones, that nothing shorter in stock would have reached, and that no device is left high if it
  could simply be moved down in its rack.
- **The reasons for having no plan.** Tests cover the reasons that are listed, that the check asks
  for no more than the rules above, and that every rule which the kept things break by themselves is
  found before any search.
- **Reading the room file.** Random rooms are written out, and have to be read back the same.
- **The printed text.** The units, outlets, ports, routes, lengths, watts and counts are read back
  from the reports of random rooms, and compared with their plans (src/read_back.tests).
- **Reading a record, deciding what stays, and writing the changes and the new record.** Random
  rooms are saved, changed and planned again (src/refits.tests), some with other connectors. The
  listed work has to turn the old record into the new, what's kept has to plug in, the shopping list
  has to match "Put in", and keeping a record just saved has to change nothing.
- **Finding what to reuse.** `--reuse` has to find every match that it should, in the right order,
  print them rightly and change nothing else. Its report for those same random changes is compared
  with a plain model's.
- **Care for the record.** A second `--keep` or `--save` is refused, and a crash or a failing disk
  leaves the old record or the whole new one. The file is looked at again just before it's saved,
  but **another program could still write to it in between.**
- **The limits.** A value above its limit is refused, and a room within the limits never overflows.
  Random rooms at the limits are planned, and one with a million trays and nine million cables gets
  its answer.

### Neither proved nor checked

An old cord or cable is taken on trust to have the connector that its line names. If the line names
none, it's taken to have the one that the room file now gives its sockets.

## Working on the code

Run `stet test --fix` as you work. A change has to pass `stet prove --thorough` and
`stet test --thorough --scripts`. [NOTES.md](NOTES.md) has the rules that must always hold, and the
finer ones that this page leaves out.

| Job | Modules in src/ |
|-|-|
| The command | main, failures and saving |
| The data | rooms, plans, products and measures |
| Reading rooms and records | statements, reader, records, directories and keeping |
| Ruling a room out | room_screening and kept_screening, with their proofs in room_needs, packing and kept_needs |
| Finding a layout | planner, search and the modules that they import |
| Checking it | safety, with its proofs in promises |
| The report | report, front_views, shopping and reuse |

The tests of the whole command are in main.tests and the files named `*_commands.tests`. The scripts
in test/ run the built program.
