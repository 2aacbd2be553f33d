# Notes

## Rules that must always hold

1. I'm never asked for a check that I have an answer on record for, even if it's "can't tell".
   An answer that I take back, or that today's rules set aside, may be asked for again.
2. I'm asked for the quickest check that still matters, and never for one whose rule has already
   failed or can't help to reach a verdict. Conditions are judged one at a time.
3. A verdict is the first declared outcome whose rules hold, whatever the unknown and unasked checks
   turned out to be. So "can't tell" never counts as a no or a yes, and if the verdict hangs on one,
   the laptop goes to a repairer.
4. When I change or take back an answer, every conclusion that rested on it goes, and my other
   answers stay.
5. The reasons that I'm given are true, and are enough for the verdict.
6. No ending leaves out the note of a rule whose conditions my answers meet, or that my "can't tell"
   left undecided. None lists a rule that has failed as not ruled out.
7. A rule is refused as impossible just when its own conditions can't all be met.
8. Once I've seen the reply to an answer, it stays on the laptop's record until it's replaced or
   taken back, even through a crash, a second terminal or the wrong rules file. A run never saves
   over a change that it finds in the record.
9. Under the same rules, the same answers give the same questions and ending, whether I typed them
   in one run, stopped and carried on, or gave them on the command line.
10. The list says of each laptop just what opening it would, and changes nothing.
11. A command that's refused saves nothing.
12. With the example rules, no laptop is stripped, repaired or reused until I've said that its
    battery isn't swollen.

## Other rules that a user would notice

Rules files:

- Only the first mistake is reported. A rule that can never hold is reported only if there's no
  other mistake, and then it's the first such rule in the file.
- A check that no rule uses is allowed, and is never asked for.
- An outcome can't be a rule's condition, and the outcome that `otherwise` names has no other rules.
- A choice can't be a keyword, a command such as `why`, `unknown` or `unsure`.
- A line ends with LF or CR LF. Another kind of line break inside one, such as a lone CR, is
  refused, even in a comment.

Questions and answers:

- A rule that's stuck on a "can't tell" is still asked about if its failing would clear the way for
  a lower outcome.
- Only a whole line is an answer, in either case of letters. An empty line or "no idea" is refused.
  "Don't know", "not sure", "unsure" and "unknown" are understood, and an apostrophe may be curly or
  left out. A yes-or-no check also takes `y` and `n`.
- Only a check that has an answer can be changed. The changed answer becomes the latest, so `undo`
  then takes it back, and doesn't restore the one before.
- If a change makes another check the quickest, the question that was waiting is put aside, and
  comes back if it still matters.
- `quit` and the end of the input leave, as `done` does. A line is unfinished only if the input ends
  before it does, so it can still be finished after one Ctrl-D.

Endings:

- If several rules for a fact hold, the reasons give only the first.
- "You couldn't tell" lists each such check that a still possible outcome hangs on. The reasons
  under it stop at the first outcome that can't be ruled out.

Records:

- A record's word counts if it could be typed as the answer, so `Y` and `unsure` do. It's never
  respelled, since other rules may read it differently.
- A record may have CR LF, a byte-order mark, extra spaces or no last line break, which the next
  save tidies. A blank line, a capital in a name, a control character and bytes that aren't UTF-8
  are refused. Only the first mistake is reported.
- A record has changed if any byte differs, even a line ending. Only a save looks, including that of
  given answers, so `why`, `answers` and `done` still go by the run's own answers.
- A failed save is put back only over what it wrote. If the record is something else by then, it's
  left, and the error says that the line may or may not have been saved.
- Taking back an answer that replaced a line that was set aside doesn't bring that line back.
- A laptop has no record until its first answer, and an empty one once its last is taken back. A
  record whose lines are all set aside isn't empty, and is listed.

The command line:

- A mistake in the command line or the rules is reported before the folder is made or read.
- A tag that begins with `-` has to be joined to its option, as in `--laptop=-a1`.
- A `--given` is split at its first `=`, and spaces around either part are ignored. Only the first
  mistake in them is reported, after any in the rules. It's refused even if the laptop has a record,
  and a check that's given twice is a mistake even if the answers agree.
