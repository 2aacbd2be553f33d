# Notes

## Open questions about the spec

- **Does "no check is requested twice" cover an answer that was taken back?** Taken as no. The
  volunteer asked to withdraw it, so the check is asked again if it still matters. Changing an
  answer gives the new one at once, and asks nothing again.
- **What if rules for two outcomes both hold?** The outcome that the rules file declares first wins.
  So an outcome is the verdict only when all those above it are ruled out.
- **What is the verdict when it hangs on a "can't tell"?** There is none, since choosing one would
  be a guess. The laptop goes to a repairer, with what stands in the way. The same goes for a laptop
  that no rule fits, unless the rules have an `otherwise`.

## Rules that must always hold

1. I'm never asked for a check that I have an answer on record for, even if it's "can't tell".
2. I'm never asked for a check for a rule that has already failed, or that can't help to reach a
   verdict.
3. Of the checks that still matter, I'm asked for the quickest.
4. "Can't tell" never counts as a no, or as a yes. A verdict is the one that the rules would give
   whatever the unknown and unasked checks turned out to be.
5. When I change or take back an answer, every conclusion that rested on it goes, and my other
   answers stay.
6. The reasons that I'm given are true, and are enough for the verdict.
