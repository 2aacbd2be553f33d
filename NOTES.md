# Notes

## Open questions about the spec

- **Does "no check is requested twice" cover an answer that was taken back?** Taken as no. The
  volunteer asked to withdraw it, so the check is asked again if it still matters. Changing an
  answer gives the new one at once, and asks nothing again.
- **What if rules for two outcomes both hold?** The outcome that the rules file declares first wins.
  So an outcome is the verdict only when all those above it are ruled out.
- **What is the verdict when it hangs on a "can't tell"?** There is none, since choosing one would
  be a guess. The laptop goes to a repairer, with what stands in the way. The same goes for a laptop
  that no rule fits, unless the rules have an `otherwise`.

## Rules that must always hold

1. I'm never asked for a check that I have an answer on record for, even if it's "can't tell".
2. I'm never asked for a check for a rule that has already failed, or that can't help to reach a
   verdict.
3. Of the checks that still matter, I'm asked for the quickest.
4. "Can't tell" never counts as a no, or as a yes. A verdict is the one that the rules would give
   whatever the unknown and unasked checks turned out to be.
5. When I change or take back an answer, every conclusion that rested on it goes, and my other
   answers stay.
6. The reasons that I'm given are true, and are enough for the verdict.

## Other rules that a user would notice

- Questions stop once no verdict can be reached, even if some rules are still undecided.
- A rule that's stuck on a "can't tell" is still asked about if its failing would clear the way for
  a lower outcome.
- Conditions are judged one at a time. With `repair if a` and `repair if not a`, a "can't tell" for
  `a` leaves repair undecided, and a check may be asked for whose every answer leads to one verdict.
- Of two checks that take as long, the one that's written first is asked first.
- With no verdict, an outcome is "still possible" unless it's ruled out or one above it holds.
- "You couldn't tell" lists each such check that a still possible outcome hangs on. The reasons
  under it stop at the first outcome that can't be ruled out.
- A check that no rule uses is allowed, and is never asked for.
- An outcome can't be a rule's condition, and the outcome that `otherwise` names has no other rules.
- A choice can't be a keyword, a command such as `why`, `unknown` or `unsure`.
- A line of a rules file ends with LF or CR LF. Another kind of line break inside one, such as a
  lone CR, is refused, even in a comment.
- Only the first mistake in a rules file is reported.
- Only a whole line is an answer, in either case of letters. An empty line or "no idea" is refused,
  and changes nothing. `y`, `n`, "don't know", "not sure", "unsure" and "unknown" are understood,
  and an apostrophe may be curly or left out.
- Only a check that has an answer can be changed. The changed answer becomes the latest, so `undo`
  then takes it back, and doesn't restore the one before.
- If a change makes another check the quickest, the question that was waiting is put aside, and
  comes back if it still matters.
- `quit` and the end of the input leave, as `done` does.
