#!/bin/sh
# Tests the output and exit codes of the built program, $PROGRAM. It runs in an empty folder.
set -eu

# Runs a command, saves what it prints in the files out and err, and checks its exit code.
expect_exit() {
  expected_code=$1
  shift
  code=0
  "$@" > out 2> err || code=$?
  if [ "$code" != "$expected_code" ]; then
    echo "$*: expected exit code $expected_code, but got $code: $(cat err)"
    exit 1
  fi
}

expect_text() {
  grep -qF -- "$2" "$1" || { echo "expected '$2' in $1, but got: $(cat "$1")"; exit 1; }
}

cat > small.room <<'ROOM'
feed A capacity=500W
feed B capacity=500W
rack R height=4U rise=0m
strip PA rack=R feed=A capacity=900W outlets=4xC13
strip PB rack=R feed=B capacity=900W outlets=4xC13
device db height=2U weight=20kg power=500W supplies=2
stock C13 1m 2m
ROOM
expect_exit 0 "$PROGRAM" small.room
expect_text out '2     1 m  C13 power cord'

sed 's/power=500W/power=501W/' small.room > overloaded.room
expect_exit 1 "$PROGRAM" overloaded.room
expect_text err '501 W would fall back on it'
test ! -s out

expect_exit 2 "$PROGRAM" missing
expect_text err 'no such file or folder'

if [ -w /dev/full ]; then
  expect_exit 3 sh -c '"$PROGRAM" small.room > /dev/full'
  expect_text err 'the output is incomplete'
  expect_exit 3 sh -c '"$PROGRAM" small.room --save built > /dev/full'
  test ! -e built
fi

expect_exit 0 "$PROGRAM" small.room --save built
echo 'device panel height=1U weight=30kg power=0W' >> small.room
expect_exit 0 "$PROGRAM" small.room --keep built --save built
expect_text built 'mounted db rack=R at=1'
expect_text built 'mounted panel rack=R at=3'

cp small.room my.room
expect_exit 2 "$PROGRAM" --save my.room < my.room
expect_text err "my.room isn't a record"
cmp small.room my.room

ln -s my.room link
expect_exit 2 "$PROGRAM" --save link < my.room
expect_exit 2 "$PROGRAM" --save /dev/stdin < my.room
cmp small.room my.room

# The file is looked at again after the plan is printed. This plan's 5 MB are too much for a pipe, so
# the program is still waiting to print the rest when a room file takes the record's place.
{
  cat small.room
  printf 'rack S height=2U rise=0m\nstock f 2m\n'
  ports=10000xf
  for _ in 1 2 3 4 5 6 7 8 9 10; do
    ports=$ports,10000xf
    echo 'link x y type=f count=10000'
  done
  printf "device %s height=1U weight=1kg power=0W ports=$ports rack=S\n" x y
} > long.room
cp built late
{ "$PROGRAM" long.room --save late 2> err || echo $? > code; } |
  { read -r _; cp my.room late; cat > /dev/null; }
expect_text code 3
expect_text err "the record wasn't saved: late isn't a record"
cmp my.room late

expect_exit 0 "$PROGRAM" small.room --save /dev/null
expect_exit 0 "$PROGRAM" small.room --save /dev/stdout
expect_text out 'Shopping list'
expect_text out 'mounted db rack=R'

mkfifo pipe
for unwritable in missing/built small.room/built . pipe; do
  expect_exit 3 "$PROGRAM" small.room --save "$unwritable"
  expect_text err "the record wasn't saved"
done

expect_exit 0 "$PROGRAM" --help
expect_text out usage
