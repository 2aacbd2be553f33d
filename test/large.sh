#!/bin/sh
# Runs $PROGRAM on rules that are far larger than a workshop would write.
set -eu

header() {
  echo 'outcome strip "Strip it."'
  echo 'outcome reuse "Reuse it."'
  echo 'otherwise reuse'
}

# A chain of 50,000 facts, each of which uses the one before twice. A search that recursed would run
# out of stack, and one that didn't share its work would never end.
{
  header
  echo 'check wet 5s "Is it wet?"'
  echo 'f0 if wet'
  awk 'BEGIN { for (i = 1; i <= 50000; i++) print "f" i " if f" i - 1 " and f" i - 1 }'
  echo 'strip if f50000'
} > deep
printf '%s\n' why yes answers 'change wet no' | "$PROGRAM" deep > out
test "$(grep '^Verdict' out | tr '\n' ' ')" = 'Verdict: strip Verdict: reuse '
test "$(grep -c 'could show' out)" = 50002

# 2,000 checks, all of which are needed. They're written slowest first.
{
  header
  awk 'BEGIN { for (i = 2000; i > 0; i--) print "check c" i " " i "s \"Q?\"\nstrip if c" i }'
} > wide
awk 'BEGIN { for (i = 1; i <= 2000; i++) print "no" }' | "$PROGRAM" wide > out
awk 'BEGIN { for (i = 1; i <= 2000; i++) print "c" i " [yes/no/?]> no" }' > expected
grep '> no$' out | diff expected -
grep -q '^Verdict: reuse' out
