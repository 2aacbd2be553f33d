#!/bin/sh
# Runs $PROGRAM on a real folder of records: with a real lock, kill and swap, and at a large size.
set -eu

cat > rules <<'END'
outcome strip "Strip it."
outcome reuse "Reuse it."
check wet 5s "Is it wet?"
check boots 30s "Does it boot?"
strip if wet and not boots
otherwise reuse
END

# Starts a run on a laptop, answers one question and leaves it waiting.
mkfifo keys
start() {
  : > first
  "$PROGRAM" rules --records "$1" --laptop a1 < keys > first 2> errors &
  pid=$!
  exec 3> keys
  echo yes >&3
  tries=0
  until grep -q '^boots' first; do
    tries=$((tries + 1))
    test "$tries" -lt 300
    sleep 0.1
  done
}

# A second run is refused until the first is killed.
start bench
code=0
echo undo | "$PROGRAM" rules --records bench --laptop a1 2> out || code=$?
test "$code" = 2
grep -q 'already open' out
"$PROGRAM" rules --records bench --list > out
printf 'Not finished:\n  a1: next is boots\n' | diff - out

kill -9 "$pid"
wait "$pid" 2> /dev/null || true
exec 3>&-
echo no | "$PROGRAM" rules --records bench --laptop a1 > out
printf 'wet yes\nboots no\n' | diff - bench/a1.answers

# Answers the waiting run's second question, and checks its exit code.
finish() {
  echo no >&3
  exec 3>&-
  code=0
  wait "$pid" || code=$?
  test "$code" = "$1"
}

# A folder that's swapped for a copy is no change, until a second run saves in it.
start same
mv same same.old && cp -R same.old same
finish 0
printf 'wet yes\nboots no\n' | diff - same/a1.answers

start swapped
mv swapped swapped.old && cp -R swapped.old swapped
echo 'change wet no' | "$PROGRAM" rules --records swapped --laptop a1 > out
finish 2
grep -q "laptop a1's record changed" errors
echo 'wet no' | diff - swapped/a1.answers

# A record has gone if its folder has, or if something that isn't a record has taken its place.
for damage in 'rm -r gone' 'rm -r gone; touch gone' 'rm -r gone; mkdir -p gone/a1.answers'; do
  rm -rf gone
  start gone
  sh -c "$damage"
  finish 2
  grep -q "laptop a1's record changed" errors
  test ! -f gone/a1.answers
done

# 20,000 laptops.
mkdir many
awk 'BEGIN { for (i = 0; i < 20000; i++) { f = "many/a" i ".answers"; print "wet no" > f; close(f) } }'
"$PROGRAM" rules --records many --list > out
test "$(grep -c ': reuse$' out)" = 20000

# One record of 100,000 lines, every other one of which is set aside.
{
  cat rules
  awk 'BEGIN { for (i = 0; i < 100000; i += 2) print "check c" i " 1s \"Q?\"\nstrip if c" i }'
} > wide
awk 'BEGIN { for (i = 0; i < 100000; i++) print "c" i " no" }' > expected
cp expected bench/a2.answers
echo no | "$PROGRAM" wide --records bench --laptop a2 > out
test "$(grep -c '^  c[0-9]* no$' out)" = 50000
echo 'wet no' >> expected
cmp expected bench/a2.answers

# 30,000 given answers, in the reverse of their checks' order, and then the same command to carry on.
given=$(awk 'BEGIN { for (i = 59998; i >= 0; i -= 2) print "--given=c" i "=N" }')
awk 'BEGIN { for (i = 59998; i >= 0; i -= 2) print "c" i " no" }' > expected
for line in undo done; do
  code=0
  echo "$line" | "$PROGRAM" $given wide --records bench --laptop a3 > out 2> errors || code=$?
  test "$code" = 3
  sed '$d' expected | cmp - bench/a3.answers
done
echo "triage: laptop a3 already has a record, so it isn't given c0=no" | diff - errors
