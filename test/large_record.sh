#!/bin/sh
# Has $PROGRAM save, keep and reuse a record of over a million cables, whose last ports have higher
# numbers than any that a room file may give. It takes about 1 GB.
set -eu

awk -v bundles=101 'BEGIN {
  print "feed A capacity=1W\nfeed B capacity=1W\nstock f 1000m\nrack R height=2U rise=0m"
  ports = "10000xf"
  for (b = 1; b < bundles; b++) ports = ports ",10000xf"
  print "device x height=1U weight=1kg power=0W ports=" ports
  print "device y height=1U weight=1kg power=0W ports=" ports
  for (b = 0; b < bundles; b++) print "link x y type=f count=10000"
}' > room

"$PROGRAM" room --save built > /dev/null
test "$(tail -n 1 built)" = 'cable x y ports=1010000,1010000 length=1000m type=f'

"$PROGRAM" room --keep built --save again > plan
cmp built again
test "$(sed -n '/^Take out/,$p' plan | grep -c '^None\.$')" -eq 3

# y is replaced, and every one of its cables goes in again.
sed 's/ y / z /' room > changed
"$PROGRAM" changed --keep built --reuse > plan
test "$(awk '$7 == "->" && $4 == $11' plan | wc -l)" -eq 1010000
test "$(tail -n 1 plan)" = None.
