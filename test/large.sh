#!/bin/sh
# Runs $PROGRAM on rules that are far larger than a workshop would write.
set -eu

header() {
  echo 'outcome strip "Strip it."'
  echo 'outcome reuse "Reuse it."'
  echo 'otherwise reuse'
}

# A chain of 50,000 facts, each of which uses the one before twice. A search that recursed would run
# out of stack, and one that didn't share its work would never end.
{
  header
  echo 'check wet 5s "Is it wet?"'
  echo 'f0 if wet'
  awk 'BEGIN { for (i = 1; i <= 50000; i++) print "f" i " if f" i - 1 " and f" i - 1 }'
  echo 'strip if f50000'
} > deep
printf '%s\n' why yes answers 'change wet no' | "$PROGRAM" deep > out
test "$(grep '^Verdict' out | tr '\n' ' ')" = 'Verdict: strip Verdict: reuse '
test "$(grep -c 'could show' out)" = 50002

# With a note on each of those rules, they all hang on one can't tell.
sed 's/^f.*/& because "Note."/' deep > noted
printf '%s\n' '?' 'change wet no' | "$PROGRAM" noted > out
test "$(grep -c "since you couldn't tell wet. Note.$" out)" = 50001

# They all hold too. If another rule gives the verdict, the reasons cite none of them.
{ echo 'strip if wet'; cat noted; } > aside
echo yes | "$PROGRAM" aside > out
test "$(grep -c '^  Line [0-9]* holds. Note.$' out)" = 50001
echo yes | "$PROGRAM" noted > out
test "$(grep -c 'Note.$' out)" = 50001

# 2,000 checks, all of which are needed. They're written slowest first.
{
  header
  awk 'BEGIN { for (i = 2000; i > 0; i--) print "check c" i " " i "s \"Q?\"\nstrip if c" i }'
} > wide
awk 'BEGIN { for (i = 1; i <= 2000; i++) print "no" }' | "$PROGRAM" wide > out
awk 'BEGIN { for (i = 1; i <= 2000; i++) print "c" i " [yes/no/?]> no" }' > expected
grep '> no$' out | diff expected -
grep -q '^Verdict: reuse' out

# One line that rules out 100,000 numbers in turn, until one or none is left.
{
  header
  echo 'check n 1s "Q?" from 1 to 100000'
  awk 'BEGIN { printf "strip if"; for (i = 100000; i > 1; i--) printf " n is not %d and", i }'
} > long
{ cat long; echo ' n < 2'; } > possible
"$PROGRAM" possible --check > out
{ cat long; echo ' n > 1'; } > impossible
code=0
"$PROGRAM" impossible --check 2> out || code=$?
test "$code" = 2
grep -q '^triage: impossible:5:[0-9]*: `n > 1` can' out
