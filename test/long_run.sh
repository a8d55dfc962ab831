#!/bin/sh
# Runs $PROGRAM on a room within the limits whose links need more millimeters in all than an Int
# holds: 9,300,000 cables, each over a million trays of 1,000 m. It takes about 2 GB.
set -eu

code=0
awk -v trays=1000000 -v bundles=930 'BEGIN {
  print "feed A capacity=1W\nfeed B capacity=1W\nstock f 1000m\ncabling slack=100% lead=1000m"
  print "rack P0 height=1U rise=1000m\nrack P" trays " height=1U rise=1000m"
  for (t = 1; t <= trays; t++) {
    if (t < trays) print "junction P" t
    print "tray P" (t - 1) " P" t " length=1000m"
  }
  ports = "10000xf"
  for (b = 1; b < bundles; b++) ports = ports ",10000xf"
  print "device x height=1U weight=1kg power=0W rack=P0 ports=" ports
  print "device y height=1U weight=1kg power=0W rack=P" trays " ports=" ports
  for (b = 0; b < bundles; b++) print "link x y type=f count=10000"
}' | "$PROGRAM" > plan 2> err || code=$?

cat err
test "$code" -eq 1
test ! -s plan

# Twice the trays, two leads, two rises and two units, less the 1,000 m that's in stock.
grep -qF 'needs 2000007000.178 m more than the longest in stock' err
