#!/bin/sh
# Runs the built program, $PROGRAM, on a large room and on the largest numbers.
set -eu

# Ten racks, each with a switch and 20 servers that use all of its space and power.
awk 'BEGIN {
  print "feed A capacity=61000W\nfeed B capacity=61000W"
  print "stock C13 1m 2m\nstock dac 2m 3.5m\nstock fiber 10m 20m"
  for (r = 0; r < 10; r++) {
    print "rack R" r " height=41U rise=0.3m"
    print "strip A" r " rack=R" r " feed=A capacity=6100W outlets=24xC13"
    print "strip B" r " rack=R" r " feed=B capacity=6100W outlets=24xC13"
    print "device sw" r " height=1U weight=5kg power=100W supplies=2 ports=40xdac,2xfiber"
    if (r > 0) print "tray R" (r - 1) " R" r " length=0.8m\nlink sw" (r - 1) " sw" r " type=fiber"
  }
  for (s = 0; s < 200; s++) {
    print "device s" s " height=2U weight=" (15 + s % 17) "kg power=300W supplies=2 ports=2xdac"
    print "link s" s " sw" (s % 10) " type=dac count=2"
    if (s % 2 == 1) print "pair s" (s - 1) " s" s
  }
}' > room
"$PROGRAM" room --save built > plan

to_buy() { awk -v item="$1" '$0 ~ item { total += $1 } END { print total }' plan; }
test "$(grep -o '41 of 41U' plan | wc -l)" -eq 10
test "$(to_buy 'C13 power cord')" -eq 420
test "$(to_buy 'dac network cable')" -eq 400
test "$(to_buy 'fiber network cable')" -eq 9

# Ten of the servers are replaced, and the new ones only fit where those were.
sed -E 's/ s(1[0-9])( |$)/ new\1\2/; s/ s(1[0-9])$/ new\1/' room > changed
"$PROGRAM" changed --keep built --save rebuilt > plan
test "$(to_buy 'C13 power cord')" -eq 20
test "$(to_buy 'dac network cable')" -eq 20
test "$(grep -vE ' s1[0-9] ' built)" = "$(grep -v ' new' rebuilt)"

code=0
"$PROGRAM" > plan 2> err <<ROOM || code=$?
feed A capacity=1000000W
feed B capacity=1000000W
rack R1 height=100U rise=1000m
rack R2 height=100U rise=1000m
tray R1 R2 length=1000m
device x height=100U weight=10000kg power=0W ports=10000xfiber
device y height=100U weight=10000kg power=0W ports=10000xfiber
link x y type=fiber count=10000
stock fiber 1000m
cabling slack=100% lead=1000m
ROOM
test "$code" -eq 1
grep -q 'more than the longest in stock' err
