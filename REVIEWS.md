# Reviews

## 2027-01-08, at 8f05352 (after `--reuse`)

Two bugs, and four things for the owner to decide. Each case starts afresh from README.md's example:

    tmp/main examples/office.room --save built
    grep -v tape examples/office.room > changed.room
    echo 'device web-3 height=1U weight=14kg power=350W supplies=2 ports=2xrj45' >> changed.room
    echo 'link web-3 switch-1 type=rj45' >> changed.room

### Bug 1: a line that a record repeats counts as a second cable or cord

A record may be handwritten, so a line can get into it twice.

**A cable that's in use is taken out and reused.**

    echo 'cable web-1 switch-1 ports=2,3 length=2m' >> built   # it's there already
    tmp/main changed.room --keep built --reuse

- Right: refuse the record, as it does when a device is mounted again or both copies would stay, or
  else count the cable once. A port holds one cable, so there's no spare, and web-3's has to be bought.
- It did: exit 0, with no warning. "Network cables" keeps the cable on web-1's port 2, "Take out"
  lists that same cable (also without `--reuse`), and "Put in" doesn't put it back. "Reuse" gives it
  to web-3, and no cable is bought. Whoever follows the list cuts a link that the plan shows as whole.

**One cord is reused twice.**

    echo 'cord tape strip=R3-B outlet=3 length=1m' >> built   # it's there already
    sed 's/C13  0.6m/C13/' changed.room | tmp/main --keep built --reuse

- Right: refuse the record, or reuse the cord once and buy one 1 m cord. An outlet holds one cord,
  and "nothing that's taken out is reused twice" (NOTES.md, rule 13).
- It did: exit 0. "Reuse" sends the cord from outlet 3 of R3-B to both of web-3's supplies, and no
  cord is bought, which leaves web-3 a cord short.

### Bug 2: `--save` destroys the room file if that comes on standard input

    tmp/main --save changed.room < changed.room

- Right: exit 2 and leave the file alone, as `tmp/main changed.room --save changed.room` does.
  NOTES.md only promises that for a room that the command line names, but README.md offers both ways
  of giving it, and a room can't be rebuilt from a record.
- It did: exit 0, with the room file replaced by the record. The same happens with `-` as FILE.

### For the owner to decide

1. **Should a record name connectors?** NOTES.md asks this about `--reuse`, but plain `--keep` has
   the gap too. Each of these exits with 0, and leaves the team with plugs that don't fit (rule 2).
   - `sed 's/sas/fc/' examples/office.room | tmp/main --keep built` shows the two installed `sas`
     cables as `fc`, and takes out, puts in and buys nothing. Cords go the same way if R3's outlets
     and its devices' plugs become C19.
   - `sed 's/2xrj45,2xsas/4xrj45/' changed.room | tmp/main --keep built --reuse`, where the tape
     drive's card gives way to a network card, reuses a `sas` cable for web-3's `rj45` link.
2. **Is it right that `--reuse` matches less than its ticket says?** NOTES.md asks this too. The
   ticket's own example still buys its cable, because the connectors differ. And with both ends
   replaced, as by `sed 's/backup/backup-2/; s/tape/tape-2/' examples/office.room`, it takes out two
   2 m `sas` cables and buys two more, without saying why.
3. **Should `--save` replace a record that the plan wasn't made from?** It does, with no warning.
   Leaving `--keep` off `tmp/main changed.room --keep built --save built` loses the record of what's
   installed. And if another run saves `built` during a long search (`--effort 300`), that change is
   lost when the first run ends.
4. **Should moving a device list what comes out?** README.md says to delete its lines from the
   record. Doing so for web-1, and pinning it to R3, gives "Take out: None.", so nothing says to
   remove its old cords and cables, and `--reuse` can't offer them.

### Tried, with nothing wrong

- 4,000 random rooms, with names such as `cord`, `->` and `服务器`, against a separate checker of
  space, weight, sockets, power, pairs, routes, lengths and the shopping list. The 3,166 that got a
  plan were planned again from partial records, and changed 6,188 times with shuffled CR LF records,
  with and without `--reuse` (9,027 matches, by README.md's rule).
- 240 rooms whose new devices are known to fit the gaps between kept ones, half of them exactly. The
  search missed none.
- A record cut short at 300 places, joined to itself, piped in, reached through a link or mixed up
  with the room file. Saving to a link to the room, a folder or a missing folder, and with a full or
  closed output. An empty room.
- 600 devices take 15 s, adding one takes 0.6 s, and replacing 584 with `--reuse` takes 14 s.

## 2027-01-08, at b62c11d (the search, reasons and options)

The code is the same as in the review above, so its bugs still stand. This one found a small bug, and
four more things for the owner to decide.

### Bug 3: a rack is said to lack an outlet that it has

    tmp/main examples/office.room --save built
    sed '/^strip R3-B/s/1800W/500W/' examples/office.room > weak.room
    echo 'strip R3-B2 rack=R3 feed=B capacity=1800W outlets=8xC13' >> weak.room
    tmp/main weak.room --keep built

- Right: exit 1 with one reason, "strip R3-B gives 500 W, but 730 W is kept on it". README.md says
  that "the reasons say what's at fault", and the rack isn't: R3-A and R3-B2 both have free C13
  outlets and the watts. Deleting backup's cord to R3-B from the record gives a plan.
- It did: exit 1 with that reason and a false one, "backup is kept in R3, which needs a C13 outlet for
  580 W on each feed". That sends the team to fit a strip that's already there.

### For the owner to decide

The rooms in 6 and 7 are made with these:

    feeds() { printf 'feed %s capacity=99000W\n' A B; echo 'stock C13 1m 2m'; }
    dev() { echo "device $1 height=$2U weight=$3kg power=$4W supplies=2 ports=24xdac,8xsas $5"; }
    rack() {
      echo "rack R$1 height=42U rise=0.3m"
      for f in A B; do echo "strip $f$1 rack=R$1 feed=$f capacity=$2W outlets=24xC13"; done
    }

**5. Should a second `--keep` be refused?** Records may be partial, so a team may have one for each
rack. All but the last are ignored with no warning, even if they're missing. This exits with 0, lists
11 installed devices under "Put in", and buys their 37 cords and cables again. Of two `--save` files,
only the last is written.

    grep -E 'backup|tape' built | grep -v switch > r3
    grep -vE 'backup|tape' built > r1-r2
    tmp/main examples/office.room --keep r1-r2 --keep r3

**6. May the search miss a layout in a small room with plenty to spare?** NOTES.md allows a miss, but
README.md only warns of larger rooms with a few percent to spare, and of lifted devices. These 18
servers need no lifting, and leave a third of each strip's watts free. Seeds 1 to 8 all give "no
layout was found". `--effort 10` finds one, but pinning s3-1 to R3 doesn't help.

    { feeds; echo 'stock sas 2m'; echo 'stock dac 7m'
      printf 'tray R%s R%s length=%sm\n' 0 1 0.6  1 2 0.6  2 3 8
      for r in 0 1 2 3; do
        n=$((r == 3 ? 9 : 3)); rack $r $((n * 600))
        for s in $(seq $n); do dev s$r-$s 2 20 400; done
        for s in $(seq 2 $n); do echo "link s$r-$((s - 1)) s$r-$s type=sas"; done
      done
      printf 'link s%s-1 s%s-1 type=dac\n' 0 1  1 2
    } > missed.room
    tmp/main missed.room

Of 600 random rooms with short cables, each built around a bottom-up layout with a third of its space,
weight and watts to spare, 11 got no plan. Another 52 got a needless note that a rack isn't filled
from the bottom, such as for 64 kg standing on 14 kg.

**7. May a server be left high up in the rack next to its switch's?** Here s1-4 and s3-3 hang alone at
U33 of R0 and R2, with their cables through the trays. U23 of their own racks is free, which is both
lower and nearer. Every rack gets the same note, so nothing points these out. `--seed 2` gets it right.

    { feeds; echo 'stock dac 3m'; printf 'tray R%s R%s length=0.6m\n' 0 1  1 2  2 3
      for r in 0 1 2 3; do
        rack $r 3600; dev sw$r 1 6 100 "rack=R$r at=42"
        for s in $(seq 10); do
          dev s$r-$s 2 $((s == 1 ? 60 : 20)) 300; echo "link s$r-$s sw$r type=dac"
        done
      done
    } > stray.room
    tmp/main stray.room

**8. Should more hopeless rooms be refused before the search?** With 601 devices, each of these
searches for 30 s and then suggests `--effort`, which can't help: 960 outlets for 1,202 cords, and no
`tray` lines though linked switches are pinned to different racks. With 600 devices, 2,384 links and
one tray left out, it takes 150 s.

### Tried, with nothing wrong

- 6,000 random slips in the office's room file and record, run with `--keep`, `--reuse` and `--save`.
  None crashed. The 4,437 refusals left the record alone, and keeping each of the 1,563 saved records
  changed nothing. I read one of each kind of reason, which led to bug 3.
- Numbers such as `1,5m`, `1e1m`, `2.0001m` and `3,600W`, digits of other scripts, a feed at exactly
  its capacity, the ends of `--seed`, an `--effort` out of range, and `-` or an option as a record.
- Saving to a named pipe or past a limit on file size exits with 3, and leaves the file as it was. A
  saved record keeps its mode.
- 44 rooms of 4 or 8 racks with their own switches, pinned or not, with pairs and twin links. All got
  a plan. So did 300 racks (2 s), a full mesh of 100 devices (15 s), and 600 devices with 2,384 links
  (60 s). Only strips that nobody has are slow: 100 devices take 47 s with 1,000 outlets to a strip,
  and I stopped them after 280 s with 10,000.
