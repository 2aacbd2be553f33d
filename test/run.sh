#!/bin/sh
# Runs the built program, $PROGRAM, through one whole interview, and compares all that it prints.
set -eu

cat > rules <<'END'
outcome strip "Strip it."
outcome reuse "Reuse it."
check boots 30s "Does it boot?"
check wet 5s "Is it wet?"
strip if wet and not boots
otherwise reuse
END

cat > expected <<'END'
Type ? if you can't tell, why to see why a check matters, or help for more.

Is it wet? (about 5s)
wet [yes/no/?]> can't tell

Does it boot? (about 30s)
boots [yes/no/?]> no

No verdict: ask a repairer.
Still possible: strip, reuse
You couldn't tell: wet

Reasons:
  strip is undecided.
    Line 5 needs wet, but you couldn't tell.

[done]> change wet yes
Changed wet from can't tell to yes. Kept your 1 other answer.

Verdict: strip
Strip it.

Reasons:
  strip holds.
    Line 5 needs wet, and you answered yes.
    Line 5 needs not boots, and you answered no.

[done]> done
END

printf '%s\n' "can't tell" no 'change wet yes' done | "$PROGRAM" rules > out
diff expected out

code=0
"$PROGRAM" rules < /dev/null > out || code=$?
test "$code" = 3
