#!/bin/sh
# Runs $PROGRAM on a real terminal, where Ctrl-D hands over what's been typed of a line, or else
# ends the input.
set -eu

if ! script --version 2> /dev/null | grep -q util-linux; then
  echo "it needs util-linux's script, to make a terminal" > "$SKIP_FILE"
  exit 0
fi

cat > rules <<'END'
outcome repair "Repair it."
outcome reuse "Reuse it."
check wet 5s "Is it wet?"
check memory_gb 1m "How many GB of memory has it?" from 0 to 256
repair if wet
repair if memory_gb < 8
otherwise reuse
END

# Types some keys for a new laptop, and checks the exit code and the record.
check() {
  rm -rf bench
  code=0
  printf "$1" | script -qec '"$PROGRAM" rules --records bench --laptop a' /dev/null > out || code=$?
  printf "$3" | diff - bench/a.answers
  test "$code" = "$2"
}

check 'no\r1\004\004' 3 'wet no\n'
grep -q '^Stopped before a verdict' out

# After just one Ctrl-D, the line can still be finished.
check 'no\r1\0046\r\004' 0 'wet no\nmemory_gb 16\n'
