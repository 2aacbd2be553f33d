# triage

Helps a volunteer decide whether to reuse, repair or strip a donated laptop. Repairers write rules
and say how long each bench check takes. `triage` works backward from the outcomes, asks for the
quickest check that an undecided rule needs, and ends with a verdict and its reasons.

    stet release -o out/triage                  # builds it
    out/triage examples/laptops.rules           # triages one laptop
    out/triage examples/laptops.rules --check   # only looks for mistakes in the rules

    out/triage examples/laptops.rules --records bench --laptop a17   # keeps a17's answers
    out/triage examples/laptops.rules --records bench --list         # shows who is waiting
    out/triage examples/laptops.rules --given year=2021              # begins with an answer

It exits with 0 for a verdict, 1 if the laptop has to go to a repairer, 2 for an error such as a
mistake in the rules, and 3 if the volunteer left early. Without `--records`, it saves nothing.

## At the bench

Type the answer, or one of these. `change` and `undo` still work after the verdict.

| Type | To |
|-|-|
| `?` or `can't tell` | say that you can't tell, which never counts as a no |
| `why` | see the chain of rules that needs this check |
| `answers` | list your answers, and what follows from them |
| `change CHECK ANSWER` | give a different answer, and see which conclusions that withdraws |
| `undo`, `undo CHECK` | take back your latest answer, or any other |
| `help`, `done` | list these, or leave |

On a terminal, a line counts only once you press Enter. If you leave by Ctrl-D partway through an
answer or a command, it counts for nothing. Piped input's last line counts without a line break.

With the rules under "Writing rules":

```text
Is it stained or corroded? (about 5s)
wet [yes/no/?]> yes

Does it turn on? (about 30s)
powers_on [yes/no/?]> why
The verdict could still be strip.
  Line 11 could show strip: strip if dead_board
    A board costs too much.
  Line 10 could show dead_board: dead_board if wet and not powers_on
That needs powers_on, and no check that still matters is quicker.
powers_on [yes/no/?]> no

Verdict: strip
Put it on the parts shelf.

Reasons:
  strip holds. A board costs too much.
    Line 11 needs dead_board, and dead_board holds.
  dead_board holds.
    Line 10 needs wet, and you answered yes.
    Line 10 needs not powers_on, and you answered no.
```

Whether or not there's a verdict, an ending has up to two lists of `because` notes just before its
reasons. "Also found" has each rule that holds, for a fact or any outcome, unless the reasons
already give it or it's an `otherwise`. "Not ruled out" has each rule that a "can't tell" leaves
undecided. A rule that only waits on checks that weren't asked for isn't listed.

```text
Also found:
  Line 6 holds. Fire risk.

Not ruled out:
  Line 11, since you couldn't tell wet. A board costs too much.
```

## Handing a laptop over

`--records FOLDER --laptop TAG` keeps a laptop's answers, so that anyone can carry on with it. A tag
is 1 to 40 ASCII letters, digits, `-` or `_`, and is put into lower case. Here a volunteer gets
stuck, and a repairer finds the laptop in the list and finishes it:

```text
$ triage workshop.rules --records bench --laptop A17
Laptop a17
You haven't answered anything yet.
…
wet [yes/no/?]> ?
…
powers_on [yes/no/?]> no

No verdict: ask a repairer.
…
[done]> done

$ triage workshop.rules --records bench --list
For a repairer:
  a17: couldn't tell wet

$ triage workshop.rules --records bench --laptop a17
Laptop a17
Your answers:
  wet        can't tell  Is it stained or corroded?
  powers_on  no          Does it turn on?
…
[done]> change wet no
Changed wet from can't tell to no. Kept your 1 other answer.

Verdict: repair
```

- **The record** is `FOLDER/TAG.answers`. It has an answer on each line, oldest first, such as
  `wet ?`, and `change` and `undo` treat those like any others. A record with a line that isn't a
  name and one word, or with a check named twice, is refused with its line and left untouched.
- **Saving** comes before each reply. If it fails, the run stops with an error and the record is as
  it was. If the disk fails too badly even to put it back, the error says that the last line typed
  may or may not have been saved.
- **One run at a time** can have a laptop open, and a second is refused. The hidden `.TAG.lock`
  files stay in the folder, and never need clearing, even after a crash.
- **If the record changes, appears or goes** while its laptop is open, as a restore or an editor can
  make it, the next line that would save gets no reply. The run stops with exit 2 and leaves the
  record untouched, and opening the laptop again carries on from the record as it is. An identical
  copy is no change. The limit is that a change during a save can still be lost.
- **If the rules have changed,** an answer whose check is gone or no longer allows it is shown under
  "Set aside". It counts for nothing, `change` and `undo` don't see it, and its check may be asked
  for. It stays in the record until a new answer to that check replaces it, and counts again under
  rules that allow it.
- **`--list`** judges every record by today's rules, and changes nothing. It groups the laptops as
  "For a repairer", "Not finished", "Decided" and "Unreadable", and skips empty records and other
  files. It exits with 0, or with 2 if a record can't be read or the folder is missing.

## A batch

When the paperwork for a batch already answers some checks, write one command for the bench, with a
`--given CHECK=ANSWER` for each. Volunteers change only the tag. This laptop's paperwork is wrong:

```text
$ triage examples/laptops.rules --records bench --laptop c7 --given year=2021 --given memory_gb=16
Laptop c7
Your answers:
  year       2021  What year of manufacture is on the label?
  memory_gb  16    How many GB of memory does the setup screen show?
…
swollen [yes/no/?]> change memory_gb 4
Changed memory_gb from 16 to 4. Kept your 1 other answer.
```

- **Given answers are ordinary answers,** in the order written, so a bare `undo` takes back the
  last. Any check can be given anything that could be typed for it, in either case of letters,
  except a "can't tell".
- **With `--laptop`,** they're saved before anything is printed. Without `--records`, the run begins
  by listing them, and saves nothing.
- **A laptop that already has a record** carries on from it and is given nothing, so the same
  command never undoes a `change` or an `undo`. A line on standard error names any given answers
  that the record doesn't have. If the command itself was wrong, use `change` on each laptop that it
  began.
- **If they're enough for an ending, nothing is asked.** With the example rules, `--given year=2010`
  isn't enough, since the battery has an outcome of its own above `strip`.
- **A mistake is refused** with exit 2 before the folder is made: no `=`, an unknown check, an
  answer that the check doesn't allow, a "can't tell", or a check that's given twice. `--given`
  doesn't go with `--check` or `--list`.

## Writing rules

```text
outcome strip "Put it on the parts shelf."
outcome repair "Put it on the repair shelf."
outcome reuse "Put it in the queue for wiping."

check wet 5s "Is it stained or corroded?"
check powers_on 30s "Does it turn on?"
check screen 45s "How does the screen look?" one of good, marked, cracked
check memory_gb 1m30s "How many GB of memory has it?" from 0 to 256

dead_board if wet and not powers_on
strip if dead_board because "A board costs too much."
repair if not powers_on
repair if powers_on and screen is cracked
repair if powers_on
  and memory_gb < 8   # A rule can go on over several lines.
otherwise reuse
```

- **`outcome`** names a verdict, and says what to do. Their order matters: an outcome is the verdict
  when one of its rules holds and all the outcomes above it are ruled out.
- **`check`** gives a name, a time and a question. The answer is yes or no, `one of` some choices,
  or a whole number `from` one `to` another. Only the times decide what's asked first, so count
  getting ready: a check that needs the laptop on should take longer than turning it on.
- **A rule** concludes an outcome, or a fact of your own such as `dead_board`, when all of its
  conditions are met. For "or", write a second rule. A fact is ruled out when all of its rules have
  failed, and only then is `not dead_board` met. `because` adds a note for the volunteer.
- **A condition** is `wet`, `not wet`, `screen is cracked`, `screen is not good`, or a number
  compared by `<`, `<=`, `=`, `>=` or `>`.
- **`otherwise`** gives the last outcome to a laptop for which all the others are ruled out.

**Put any safety rule under a first outcome of its own,** as examples/laptops.rules does with
`isolate if swollen`. Then no other verdict comes until that rule has failed, and a "can't tell"
that leaves it undecided sends the laptop to a repairer. If it shares an outcome or is lower down,
another rule can give a verdict without its check being asked for, and the list calls that laptop
decided.

Names are made of lower-case letters, digits and `_`. In quotes, write `\"` for a quote. Before
anything is asked, a file is refused, with the line and column, for:

- an unknown name, a fact that no rule uses, or rules that go in a circle
- a comparison that no answer could change
- a line that begins with `and`, `because` or a comma just below a blank line or a line that's only
  a comment. So to comment a rule or a check out, put `#` on each of its lines.
- a rule that can never hold, as no one answer meets all of its conditions on a check, or it needs
  both a fact and `not` that fact. Conflicts that run through other rules aren't looked for, so
  `strip if dead_board and powers_on` is accepted, though it can never hold.

Records are matched to checks by name alone, so **rename a check whose meaning changes.** If `wet`
came to ask "Is it wet right now?", every old answer to `wet` would count as an answer to that.

Conditions are judged one at a time, even two on the same check. With `strip if old and wet` and
`strip if old and not wet`, an old laptop is stripped either way. Yet `wet` is asked for, and a
"can't tell" sends the laptop to a repairer. The remedy is to drop a condition that makes no
difference to the outcome, here by writing `strip if old`. That goes for a fact's rules too: in
examples/laptops.rules a blank screen is a `bad_screen` whatever `monitor` shows, since a laptop
with no picture on the monitor is stripped anyway.

## What's proved, and what's tested

The proofs hold for any loaded rules and any answers. They start from the rules as they were loaded,
and stop before a result is put into words. Those about records and given answers assume that no two
checks have the same name. That the loader refuses such a file is only tested. src/meaning.stet
defines the proofs' terms.

Conditions are judged one at a time. A verdict is *within reach* if it would be shown were each
unanswered check to go the way that each condition needs, even if two of them need opposite answers.
So it isn't proved, or always true, that a check could change the verdict, that an outcome named by
`why` or "Still possible" could really be right, or that a repairer is really needed. The section
above has an example.

**A rule that can never hold**

- A rule is refused as impossible just when some check allows no answer that meets all of the rule's
  conditions on it, or it needs a fact both ways. The condition that's picked is the first that
  can't be met along with those before it. Reading the conditions from the text, and the line and
  column that are reported, are only tested.

**The next step**

- A check that has an answer, even "can't tell", isn't asked for.
- A check is asked for only if a chain of undecided rules leads to it from a verdict that's within
  reach, and no other such check is quicker. Of two that take as long, it's the one that's written
  first.
- A verdict is the one that the rules give, whatever the unknown and unasked checks would have
  shown.
- There's a verdict as soon as the answers show one. It gives up just when none is within reach.
- Each comparison, such as "at most", is met by just the right numbers. Reading `<`, `<=`, `=`, `>=`
  or `>` as the right comparison is only tested.

**Answering, changing and taking back**

- An answer is read as "can't tell" just when it's one of the listed ways to say that, and as a
  finding just when it names one that the check can have. The list itself is only tested.
- An answer goes to the question that was waiting. Only a line that begins with `change` or `undo`
  can drop or overwrite one, and then just the one that it names, or the latest for a bare `undo`.
  A refused line, `why`, `answers` and `help` change nothing. Tidying a line's case and spaces, and
  that a valid line isn't refused, are only tested.
- Each fact's status follows from the present answers alone, so none outlasts a changed answer.
- The conclusions picked for "Withdrawn:" are just those that followed from one set of answers and
  don't from the other. That it's given those before and after the change is only tested.

**The reasons**

- Each reason has its fact's true status, and cites only that fact's own conditions, each truly as
  met or not. One for a fact that holds has the note and all the conditions of one rule that holds.
  Otherwise it names a failed condition of each rule that has failed. That it also lists all that's
  undecided is only tested.
- The words for a cited check are "it wasn't checked", "you couldn't tell" or "you answered", as
  the answers have it.
- The answers that a verdict's reasons cite are enough for it, whatever the other answers were.
- The outcomes picked for "Still possible" are just those that aren't ruled out and have none above
  them that holds. The laptop's right outcome, if it has one, is always among them.
- Each rule picked for `why` is undecided and needs the check, and the verdict that it names is
  within reach. That the rules join up into a chain is only tested.

**Also found**

- The rules picked for "Also found" are just those that hold and have a note, other than an
  `otherwise` and those that the reasons give as holding. They're in the order of their lines.
- So the note of every rule whose conditions are met is picked, or is a reason's note. This assumes
  that no two rules begin on the same line. That every ending prints each of those notes, once, is
  only tested.

**Not ruled out**

- The rules picked for "Not ruled out" are just those that are undecided, have a note and hang on a
  "can't tell", so none has failed. They're in the order of their lines, and each has just the
  "can't tell" checks that it hangs on, quickest first.
- If changing the "can't tell" answers could settle an undecided rule that has a note, it's picked.
  That every ending prints the picked rules, once each, is only tested.

**Records and the list**

- The answers that count are just those that the record has for today's checks. Looking up each
  check's answer in the record, their order and what's shown under "Set aside" are only tested.
- Bringing a record up to date changes the lines of just the checks whose answers differ, to the new
  answer or to no line. Every other line keeps its word, so one that's set aside goes only for a new
  answer to its check. The order of the lines is only tested.
- The word that's saved for an answer reads back as that answer. Writing the lines to a file and
  reading them from it are only tested.
- Opening a laptop takes a lock before it reads the record. That the lock keeps a second run out,
  for the whole of the first, is only tested.
- Nothing replaces or removes a file but the two library calls that first compare it with the bytes
  that they're given. A save gives them the laptop's copy of its file, and then keeps what it wrote
  as that copy. Putting a record back gives them what the failed save wrote. That the copy begins as
  the file that was read, that a difference is noticed and that the run then stops are only tested.
- A save fails if writing the file does. That the run then stops with an error, and that each answer
  is saved before its reply, are only tested.
- The list only reads files. A laptop's group matches the next step for its answers: a question, a
  verdict or none. That every laptop is listed, the words after its tag and the order are only
  tested.

So it's tested, and not proved, that a saved answer isn't lost, that carrying on is the same as
never stopping, and that the list agrees with opening the laptop. src/bench.tests tries a kill, a
power cut, a failing disk, a second terminal and a record that's written before each file operation.
src/handovers.tests stops and carries on generated conversations, under changing rules, and replaces
their records partway through.

**Given answers**

- Each `--given` that's accepted is read as one answer, in the order written. It's the answer that
  typing its word would give, and never a "can't tell". Only the mistakes listed under "A batch" are
  refused. Splitting at the `=`, tidying case and spaces, and the errors' words are only tested.
- No file or folder is made or changed until all of them have been accepted.
- The record that's made of them spells each as a typed answer is saved, and has no line for another
  check. Its order is only tested.
- Opening a laptop saves only if it has just found no record, and the run's opening isn't printed
  until the laptop is open. That the given answers are then on the disk, all or none, is only
  tested.

That a given answer counts just as a typed one does is tested as a whole: each generated
conversation is also held with given answers, and carried on by the same command. src/batches.tests
tries refusals, a second terminal, crashes and a failing disk.

**Only tested** are also the rest of reading the rules file, such as refusing a line that's cut off
from its rule or check, the loop that puts each step to the volunteer, dropping an unfinished line,
the exit code, the list after "You couldn't tell", and the printed text. Besides examples, the tests
generate rules files with choices, numbers, negations and equal times, and hold a generated
conversation about each. Its prompts, verdicts, reasons, "Also found", "Not ruled out", `why`,
`answers` and "Withdrawn:" are compared with a plain model that shares no code with the program
(src/conversations.tests). Those files have at most six checks, so test/large.sh runs some very
large ones. That the program never panics isn't proved.

That the example rules strip, repair or reuse no laptop until `swollen` is `no` is tested on
generated answers.

**Checked on every load** is that the checks are in order of time, and that the rules have no
circle.

REVIEWS.md has the other known limits, such as a folder that several accounts share.
