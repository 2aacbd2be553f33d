# Notes

## Open questions about the spec

- **Does a check "still matter" if an undecided rule needs it, but no answer could change the
  verdict?** Taken as yes: conditions are judged one at a time, even two on the same check. That
  never gives a wrong verdict, but it costs time. With the example rules, a 2017 laptop that turns
  on to a blank screen is stripped whatever else is found. Yet the volunteer is asked for `locked`,
  `memory_gb` and `monitor` (4m30s), and `why` says that it could still be repair. A "can't tell"
  for `monitor` sends it to a repairer, with reuse "still possible". The alternative is to try each
  answer to such checks. Its reasons would have to argue by cases, and it can be very slow on large
  rules.
- **Should a rule that can never hold be refused?** Today it isn't. A repairer who means "or" and
  writes `repair if screen is cracked and screen is blank` is told of no mistake, and a cracked
  screen is reused. The alternative is to refuse a rule whose conditions on one check conflict.
- **Should a verdict mention a "can't tell" that it doesn't hang on?** Today it doesn't. With the
  example rules, a 2012 laptop whose battery may be swollen goes to the parts shelf, with no word of
  the battery or the fire risk. The alternative is to list such checks under the verdict, with the
  notes of the rules that they leave undecided.
- **Does "no check is requested twice" cover an answer that was taken back?** Taken as no. The
  volunteer asked to withdraw it, so the check is asked again if it still matters. Changing an
  answer gives the new one at once, and asks nothing again.
- **What if rules for two outcomes both hold?** The outcome that the rules file declares first wins.
  So an outcome is the verdict only when all those above it are ruled out.
- **What is the verdict when it hangs on a "can't tell"?** There is none, since choosing one would
  be a guess. The laptop goes to a repairer, with what stands in the way. The same goes for a laptop
  that no rule fits, unless the rules have an `otherwise`.

## Rules that must always hold

1. I'm never asked for a check that I have an answer on record for, even if it's "can't tell".
2. I'm never asked for a check for a rule that has already failed, or that can't help to reach a
   verdict. Today that's judged one condition at a time: see the first question.
3. Of the checks that still matter, I'm asked for the quickest.
4. "Can't tell" never counts as a no, or as a yes. A verdict is the one that the rules would give
   whatever the unknown and unasked checks turned out to be.
5. When I change or take back an answer, every conclusion that rested on it goes, and my other
   answers stay.
6. The reasons that I'm given are true, and are enough for the verdict.

## Other rules that a user would notice

- Questions stop once no verdict is within reach, as README.md defines that, even if some rules are
  still undecided.
- A rule that's stuck on a "can't tell" is still asked about if its failing would clear the way for
  a lower outcome.
- If several rules for a fact hold, the reasons give only the first, and only its note.
- Of two checks that take as long, the one that's written first is asked first.
- With no verdict, an outcome is "still possible" unless it's ruled out or one above it holds.
- "You couldn't tell" lists each such check that a still possible outcome hangs on. The reasons
  under it stop at the first outcome that can't be ruled out.
- A check that no rule uses is allowed, and is never asked for.
- A line that begins with `and` or `because` continues the rule above it, even past blank lines and
  comments. So to comment a rule out, put `#` on each of its lines.
- An outcome can't be a rule's condition, and the outcome that `otherwise` names has no other rules.
- A choice can't be a keyword, a command such as `why`, `unknown` or `unsure`.
- A line of a rules file ends with LF or CR LF. Another kind of line break inside one, such as a
  lone CR, is refused, even in a comment.
- Only the first mistake in a rules file is reported.
- Only a whole line is an answer, in either case of letters. An empty line or "no idea" is refused,
  and changes nothing. "Don't know", "not sure", "unsure" and "unknown" are understood, and an
  apostrophe may be curly or left out. A yes-or-no check also takes `y` and `n`.
- Only a check that has an answer can be changed. The changed answer becomes the latest, so `undo`
  then takes it back, and doesn't restore the one before.
- If a change makes another check the quickest, the question that was waiting is put aside, and
  comes back if it still matters.
- `quit` and the end of the input leave, as `done` does.
