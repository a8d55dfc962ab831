# Notes

## Rules that must always hold
1. Every device has its own space inside a rack, where it was pinned if it was, and no rack carries more than it's rated for.
2. No outlet or port is used twice, every supply has a cord, and every plug fits its socket, even on a cord or cable that's kept or reused. Where a record's line names no connector, the room file's is taken on trust.
3. Whichever feed fails, every dual-supply device stays on, and no feed or power strip is overloaded.
4. Every cable and cord covers its real path, slack included, and is a stock length unless it's kept. A printed route means just one run of trays.
5. Losing one rack or one feed never takes out both halves of a redundant pair.
6. The shopping list has exactly the cables and cords that the plan uses and that aren't kept or reused. With `--keep`, each one under "Put in" is either reused or on the list, never both.
7. The printed text says just what the checked plan does.
8. "No layout is possible" is only said of a room that has none, with what's kept left as it is. Meeting a limit exactly is allowed.
9. A room within the limits that README.md lists never stops with an overflow.
10. Whatever stays is in the plan exactly as recorded, and rules 1 to 5 cover the whole room, old and new. If what stays breaks one of them by itself, that's said before any search.
11. Keeping a record just saved for the same room succeeds with any seed, takes out nothing, puts in nothing, and saves the same record.
12. The file that `--save` names holds the whole record of the plan, or stays as it was. It's never replaced unless it's empty or a record.
13. No recorded cord or cable is both kept and taken out, or reused twice.
14. `--reuse` changes only the shopping list, and adds its own section. The plan, the rest of the report and the saved record are the same as without it.

## Other rules that a user would notice

### The layout
- A rack is filled from the bottom, heaviest first, around any pinned or kept devices, and switches are no exception. That only gives way when the search finds no other way to fit and reach, and then the plan has a note. Even then, a device moves down into free units, or under a lighter one that it stands on, as far as every cable and cord allows, but never below a heavier one.
- In choosing racks, raising 10 kg by a meter counts as much as a meter of network cable.
- A device with one supply counts against its feed's capacity, and the plan names it as going off with that feed.
- Capacities are continuous ratings, and aren't derated. Where nothing else decides, strips are loaded in proportion to them.
- Strips take no rack units, and their outlets are numbered from 1.
- Trays are overhead and don't fill up, and a route may pass over other racks without dropping into them.
- A path is measured to a device's far edge. The path and its slack are rounded up to a millimeter once, at the end.
- New cables take each device's lowest ports of their connector that kept cables leave free, in the order of the file.

### Reading the files
- A repeated `link` line adds cables, and a repeated `stock` line adds lengths.
- Lengths are exact to the millimeter and weights to the gram, and anything finer is refused.
- The limit on a count is for one number, so several `link` lines, or several groups in `ports=` or `outlets=`, may add up to more. That's why the number of an outlet or a port in a record has no limit.
- An unknown setting is refused, so a misspelled limit can't be ignored.
- Lines end with LF or CR LF. Any other line break inside a line is refused, so a comment can't hide the statement after it.
- Of several mistakes in a record, a malformed line is reported first, and otherwise the earliest. A line that uses an earlier line's socket is reported for that, whatever else is wrong with it.

### What stays and what goes
- A recorded device that's still in the room stays, with all of its cords but those whose `plug=` isn't its own. So a cord too many, a second one to a feed, or one whose outlet no longer fits is a broken rule (exit 1), and isn't taken out.
- A recorded `at=` that leaves a device sticking out of its rack is a broken rule (exit 1). As in a room file, one above 1,000,000 is malformed.
- Each recorded cable, in the record's order, serves the first unserved link between its devices, either way round, that has its ports' connector. It's then printed and saved in the link's direction. One that's taken out is listed in the record's direction.
- A kept cable whose stops follow real trays, but don't lead from its first device's rack to its second's, is a broken rule (exit 1). A single stop is malformed (exit 2).
- A line that's taken out may name racks, strips, outlets, stops and trays that the room lacks. A cable with no `type=` between two of the room's devices still needs ports that exist and match (exit 2).

### The reasons why no layout is possible
- The rules that what stays breaks are listed together with any other reasons. A cord or a cable with several faults of its own is listed for the first.
- A pair that's pinned or kept in one rack is listed once for each such `pair` line, in the order of the file.
- A kept device's rack is only said to need an outlet if it has none for the device, whichever strips its cords are on. If a kept cord's strip is too weak and the rack has no other, both reasons are given.

### The options
- `--reuse` without `--keep` is refused before any file is read, and so is a second `--keep` or `--save`, even of the same file.
- A missing `--keep` file is refused, even if `--save` names it too.
- `--save` takes a file for a record if it can be read, is UTF-8 and has no malformed line, even if it has only comments or `--keep` would refuse it. It goes in three steps:
  1. Before any file is read, it refuses the room file that the command line names (exit 2).
  2. After any mistake in the room file or the `--keep` record, and before the search, it refuses a file that isn't a record (exit 2).
  3. It saves once the plan is printed, and not at all if printing fails, so the record never gets ahead of a "Put in" list that nobody saw. A file that's no longer a record by then is left alone (exit 3).
