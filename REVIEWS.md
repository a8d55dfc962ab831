# Reviews

## 2027-01-08, at 8f05352 (after `--reuse`)

Two bugs, and four things for the owner to decide. Each case starts afresh from README.md's example:

    tmp/main examples/office.room --save built
    grep -v tape examples/office.room > changed.room
    echo 'device web-3 height=1U weight=14kg power=350W supplies=2 ports=2xrj45' >> changed.room
    echo 'link web-3 switch-1 type=rj45' >> changed.room

### Bug 1: a line that a record repeats counts as a second cable or cord

A record may be handwritten, so a line can get into it twice.

**A cable that's in use is taken out and reused.**

    echo 'cable web-1 switch-1 ports=2,3 length=2m' >> built   # it's there already
    tmp/main changed.room --keep built --reuse

- Right: refuse the record, as it does when a device is mounted again or both copies would stay, or
  else count the cable once. A port holds one cable, so there's no spare, and web-3's has to be bought.
- It did: exit 0, with no warning. "Network cables" keeps the cable on web-1's port 2, "Take out"
  lists that same cable (also without `--reuse`), and "Put in" doesn't put it back. "Reuse" gives it
  to web-3, and no cable is bought. Whoever follows the list cuts a link that the plan shows as whole.

**One cord is reused twice.**

    echo 'cord tape strip=R3-B outlet=3 length=1m' >> built   # it's there already
    sed 's/C13  0.6m/C13/' changed.room | tmp/main --keep built --reuse

- Right: refuse the record, or reuse the cord once and buy one 1 m cord. An outlet holds one cord,
  and "nothing that's taken out is reused twice" (NOTES.md, rule 13).
- It did: exit 0. "Reuse" sends the cord from outlet 3 of R3-B to both of web-3's supplies, and no
  cord is bought, which leaves web-3 a cord short.

### Bug 2: `--save` destroys the room file if that comes on standard input

    tmp/main --save changed.room < changed.room

- Right: exit 2 and leave the file alone, as `tmp/main changed.room --save changed.room` does.
  NOTES.md only promises that for a room that the command line names, but README.md offers both ways
  of giving it, and a room can't be rebuilt from a record.
- It did: exit 0, with the room file replaced by the record. The same happens with `-` as FILE.

### For the owner to decide

1. **Should a record name connectors?** NOTES.md asks this about `--reuse`, but plain `--keep` has
   the gap too. Each of these exits with 0, and leaves the team with plugs that don't fit (rule 2).
   - `sed 's/sas/fc/' examples/office.room | tmp/main --keep built` shows the two installed `sas`
     cables as `fc`, and takes out, puts in and buys nothing. Cords go the same way if R3's outlets
     and its devices' plugs become C19.
   - `sed 's/2xrj45,2xsas/4xrj45/' changed.room | tmp/main --keep built --reuse`, where the tape
     drive's card gives way to a network card, reuses a `sas` cable for web-3's `rj45` link.
2. **Is it right that `--reuse` matches less than its ticket says?** NOTES.md asks this too. The
   ticket's own example still buys its cable, because the connectors differ. And with both ends
   replaced, as by `sed 's/backup/backup-2/; s/tape/tape-2/' examples/office.room`, it takes out two
   2 m `sas` cables and buys two more, without saying why.
3. **Should `--save` replace a record that the plan wasn't made from?** It does, with no warning.
   Leaving `--keep` off `tmp/main changed.room --keep built --save built` loses the record of what's
   installed. And if another run saves `built` during a long search (`--effort 300`), that change is
   lost when the first run ends.
4. **Should moving a device list what comes out?** README.md says to delete its lines from the
   record. Doing so for web-1, and pinning it to R3, gives "Take out: None.", so nothing says to
   remove its old cords and cables, and `--reuse` can't offer them.

### Tried, with nothing wrong

- 4,000 random rooms, with names such as `cord`, `->` and `服务器`, against a separate checker of
  space, weight, sockets, power, pairs, routes, lengths and the shopping list. The 3,166 that got a
  plan were planned again from partial records, and changed 6,188 times with shuffled CR LF records,
  with and without `--reuse` (9,027 matches, by README.md's rule).
- 240 rooms whose new devices are known to fit the gaps between kept ones, half of them exactly. The
  search missed none.
- A record cut short at 300 places, joined to itself, piped in, reached through a link or mixed up
  with the room file. Saving to a link to the room, a folder or a missing folder, and with a full or
  closed output. An empty room.
- 600 devices take 15 s, adding one takes 0.6 s, and replacing 584 with `--reuse` takes 14 s.
