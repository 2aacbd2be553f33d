# Notes

## Rules that must always hold

1. I'm never asked for a check that I have an answer on record for, even if it's "can't tell".
   An answer that I take back, or that today's rules set aside, may be asked for again.
2. I'm never asked for a check for a rule that has already failed, or that can't help to reach a
   verdict. Conditions are judged one at a time, even two on the same check, as README.md explains.
3. Of the checks that still matter, I'm asked for the quickest.
4. "Can't tell" never counts as a no, or as a yes. A verdict is the one that the rules would give
   whatever the unknown and unasked checks turned out to be. One that hangs on a "can't tell" is
   no verdict, and the laptop goes to a repairer.
5. When I change or take back an answer, every conclusion that rested on it goes, and my other
   answers stay.
6. The reasons that I'm given are true, and are enough for the verdict.
7. If rules for two outcomes hold, the outcome that's declared first wins.
8. A rule is refused as impossible just when its own conditions can't all be met.
9. No ending leaves out the note of a rule that my "can't tell" left undecided, or lists one as not
   ruled out that has failed.
10. Once I've seen the reply to an answer, it stays on the laptop's record until it's replaced or
    taken back, even through a crash, a second terminal or the wrong rules file.
11. Under the same rules, stopping and carrying on gives the same questions and ending as never
    stopping.
12. The list says of each laptop just what opening it would, and changes nothing.
13. A given answer counts just as one that I typed does.
14. A command that's refused saves nothing.
15. A run never saves over a change that it finds in the record.
16. No ending leaves out the note of a rule whose conditions my answers meet.
17. With the example rules, no laptop is stripped, repaired or reused until I've said that its
    battery isn't swollen.

## Other rules that a user would notice

- Questions stop once no verdict is within reach, as README.md defines that, even if some rules are
  still undecided.
- A rule that's stuck on a "can't tell" is still asked about if its failing would clear the way for
  a lower outcome.
- If several rules for a fact hold, the reasons give only the first. The others' notes are under
  "Also found", which is in the order of the file, and has no heading if it has no lines.
- Of two checks that take as long, the one that's written first is asked first.
- With no verdict, an outcome is "still possible" unless it's ruled out or one above it holds.
- "You couldn't tell" lists each such check that a still possible outcome hangs on. The reasons
  under it stop at the first outcome that can't be ruled out.
- A laptop that no rule fits has no verdict, unless the rules have an `otherwise`.
- "Not ruled out" has a line for each undecided rule that has a note and hangs on a "can't tell", in
  the order of the file, even if its fact holds by another rule. A rule hangs on a check if it names
  it, or names an undecided fact that has an undecided rule which hangs on it. The line names each
  such "can't tell", quickest first, and then as they're written. With no lines, there's no heading.
- A rule that can never hold is refused at the start of the first condition that leaves no answer.
  Of several such rules, it's the first in the file, and only if the file has no other mistake.
- A check that no rule uses is allowed, and is never asked for.
- A line that begins with `and`, `because` or a comma is refused if the line just above it is blank
  or only a comment. Anywhere else, such as before a check's `one of`, a statement may go on past
  those.
- An outcome can't be a rule's condition, and the outcome that `otherwise` names has no other rules.
- A choice can't be a keyword, a command such as `why`, `unknown` or `unsure`.
- A line of a rules file ends with LF or CR LF. Another kind of line break inside one, such as a
  lone CR, is refused, even in a comment.
- Only the first mistake in a rules file is reported.
- Only a whole line is an answer, in either case of letters. An empty line or "no idea" is refused,
  and changes nothing. "Don't know", "not sure", "unsure" and "unknown" are understood, and an
  apostrophe may be curly or left out. A yes-or-no check also takes `y` and `n`.
- Only a check that has an answer can be changed. The changed answer becomes the latest, so `undo`
  then takes it back, and doesn't restore the one before.
- If a change makes another check the quickest, the question that was waiting is put aside, and
  comes back if it still matters.
- `quit` and the end of the input leave, as `done` does. A line is unfinished only if the input ends
  before it does, so it can still be finished after one Ctrl-D.
- A record's word counts if it could be typed as the answer, so `Y` and `unsure` do. It's never
  respelled, since other rules may read it differently.
- A record may have CR LF, a byte-order mark, extra spaces or no last line break, which the next
  save tidies. A blank line, a capital in a name, a control character and bytes that aren't UTF-8
  are refused. Only the first mistake in a record is reported.
- A record has changed if any byte differs, even a line ending. Only a line that would save looks,
  so `why`, `answers` and `done` still go by the run's own answers. A record that appears just
  before given answers are saved stops the run in the same way.
- A failed save is put back only over what it wrote. If the record is something else by then, it's
  left, and the error says that the line may or may not have been saved.
- Taking back an answer that replaced a line that was set aside doesn't bring that line back.
- A laptop has no record until its first answer, and an empty one once its last is taken back. A
  record whose lines are all set aside isn't empty, and is listed.
- A mistake in the command line or the rules is reported before the folder is made or read.
- A tag that begins with `-` has to be joined to its option, as in `--laptop=-a1`.
- Given answers are used only for a laptop that has no record, and are saved all together or not at
  all. One that has a record, even an empty one, carries on from it and is never added to, since a
  record can't tell an answer that was taken back from one that was never given. Any given answers
  that it doesn't have are then named on standard error, and the exit code is the usual one.
- A `--given` is split at its first `=`, and spaces around either part are ignored. A check that's
  given twice is refused even if the answers agree. Only the first mistake is reported, after any in
  the rules, and it's refused even if the laptop has a record.
