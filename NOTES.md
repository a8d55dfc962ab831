# Notes

## Open questions for the owner
- **Is a redundant pair a wish or a rule?** It's taken as a rule. If a pair can't be split across two racks, no plan is printed.
- **What does "fail safely" mean for a device with one supply?** It goes dark with its feed, and the plan names it. It counts against that feed's capacity. If both halves of a pair have one supply, they go on different feeds.
- **Are capacities derated?** No. A feed or a strip may be loaded right up to the watts that the file gives, so the file should give the continuous rating.
- **Do trays fill up?** No. The spec gives them no capacity, so each cable takes the shortest route.

## Rules that must always hold
1. Every device has its own space inside a rack, and no rack carries more than it's rated for.
2. No outlet or port is used twice, and every plug fits its socket.
3. Whichever feed fails, every dual-supply device stays on, and no feed or power strip is overloaded.
4. Every cable and cord is a stock length that covers its real path, slack included.
5. Losing one rack or one feed never takes out both halves of a redundant pair.
6. The shopping list has exactly the cables and cords that the plan uses.
