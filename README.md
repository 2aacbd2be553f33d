# triage

Donated laptops reach a charity faster than its repairers can look at them. `triage` lets a
volunteer decide whether to reuse, repair or strip each one. The repairers write rules, and say how
long each bench check takes. The program asks for the quickest check that still matters, and ends
with a verdict and its reasons.

## Triaging a laptop

Build the program with `stet release -o out/triage`, and give it a rules file. This page's commands
use the example rules, and run as shown from the project's top. You type what follows each `]>`.

```console
$ out/triage examples/laptops.rules
Type ? if you can't tell, why to see why a check matters, or help for more.

Is the battery swollen, so that the case or the touchpad bulges? (about 5s)
swollen [yes/no/?]> no

What state are the case and the hinges in? (about 10s)
casing [sound/loose/broken/?]> sound

Are there stains or corrosion around the keys or the ports? (about 15s)
liquid [yes/no/?]> yes

What year of manufacture is on the label? (about 20s)
year [1990 to 2100, or ?]> 2021

Does it turn on with a bench charger? Don't try if it may be swollen. (about 30s)
powers_on [yes/no/?]> why
The verdict could still be strip.
  Line 48 could show strip: strip if dead_board
    A main board costs more than the laptop is worth.
  Line 27 could show dead_board: dead_board if not powers_on and liquid
That needs powers_on, and no check that still matters is quicker.
powers_on [yes/no/?]> no

Verdict: strip
Remove the drive for wiping, and put the rest on the parts shelf.

Reasons:
  strip holds. A main board costs more than the laptop is worth.
    Line 48 needs dead_board, and dead_board holds.
  dead_board holds.
    Line 27 needs not powers_on, and you answered no.
    Line 27 needs liquid, and you answered yes.
  isolate is ruled out.
    Line 43 needs swollen, but you answered no.

[done]> done
```

At a prompt, you can type the answer or one of these. `change` and `undo` also work after a verdict.

| Type | To |
|-|-|
| `?` or `can't tell` | say that you can't tell, which never counts as a no |
| `why` | see the chain of rules that needs this check |
| `answers` | list your answers, and what follows from them |
| `change CHECK ANSWER` | give a different answer, and see which conclusions that withdraws |
| `undo`, `undo CHECK` | take back your latest answer, or any other |
| `help`, `done` | list these, or leave |

On a terminal, a line counts only once you press Enter, so one that you leave unfinished by Ctrl-D
counts for nothing. Piped input's last line counts without a line break.

The program exits with 0 for a verdict, 1 if the laptop has to go to a repairer, 2 for an error such
as a mistake in the rules, and 3 if you left early. It saves nothing unless you give it `--records`.

### How it ends

A verdict is *within reach* if the rules would give it were each unanswered check to go the way that
each condition needs. The questions stop when there's a verdict, or when none is within reach, even
if some rules are still undecided. With no verdict, the laptop goes to a repairer, and "Still
possible" names each outcome that isn't ruled out and has none above it that holds.

Just before its reasons, either ending may list some of the rules' notes, in the order of the file.
A list with no lines is left out.

- **"Also found"** has the note of each rule that holds, unless the reasons already give that rule
  or it's an `otherwise`.
- **"Not ruled out"** has the note of each undecided rule that hangs on a "can't tell", even if its
  fact holds by another rule. A rule hangs on a check if it names it, or names an undecided fact
  that has an undecided rule which hangs on it. The line names each such "can't tell", quickest
  first and then as they're written.

## Handing a laptop over

`--records FOLDER --laptop TAG` keeps a laptop's answers, so that anyone can carry on with it. A tag
is 1 to 40 ASCII letters, digits, `-` or `_`, and is put into lower case. Here a volunteer answers
one question and leaves.

```console
$ out/triage examples/laptops.rules --records bench --laptop a17
Laptop a17
You haven't answered anything yet.

Type ? if you can't tell, why to see why a check matters, or help for more.

Is the battery swollen, so that the case or the touchpad bulges? (about 5s)
swollen [yes/no/?]> no

What state are the case and the hinges in? (about 10s)
casing [sound/loose/broken/?]> done
Stopped before a verdict.
```

The list shows where each laptop stands.

```console
$ out/triage examples/laptops.rules --records bench --list
Not finished:
  a17: next is casing
```

Someone else carries on with it, and isn't so sure about the battery.

```console
$ out/triage examples/laptops.rules --records bench --laptop a17
Laptop a17
Your answers:
  swollen  no  Is the battery swollen, so that the case or the touchpad bulges?
What follows:
  isolate is ruled out

Type ? if you can't tell, why to see why a check matters, or help for more.

What state are the case and the hinges in? (about 10s)
casing [sound/loose/broken/?]> change swollen ?
Changed swollen from no to can't tell.
Withdrawn:
  isolate is ruled out

No verdict: ask a repairer.
Still possible: isolate, strip, repair, reuse
You couldn't tell: swollen

Not ruled out:
  Line 43, since you couldn't tell swollen. It's a fire risk. Don't plug it in, and tell a repairer now.

Reasons:
  isolate is undecided.
    Line 43 needs swollen, but you couldn't tell.

[done]> done
```

- **The record** is `FOLDER/TAG.answers`. It has an answer on each line, oldest first, such as
  `swollen ?`, and `change` and `undo` treat those like any others. A record with a line that isn't
  a name and one word, or with a check named twice, is refused with its line and left untouched.
- **Each answer is saved** before its reply. If that fails, the run stops with an error and the
  record is as it was. If the disk fails too badly even to put it back, the error says that the last
  line may or may not have been saved.
- **One run at a time** can have a laptop open, and a second is refused. The hidden `.TAG.lock`
  files stay in the folder, and never need clearing, even after a crash.
- **If the record changes, appears or goes** while its laptop is open, as a restore or an editor can
  make it, the next line that would save gets no reply. The run stops with exit 2 and leaves the
  record untouched, and opening the laptop again carries on from it. An identical copy is no change.
- **If the rules have changed,** an answer whose check is gone or no longer allows it is shown under
  "Set aside". It counts for nothing, `change` and `undo` don't see it, and its check may be asked
  for. It stays in the record until a new answer to that check replaces it, and counts again under
  rules that allow it.
- **`--list`** judges every record by today's rules, and changes nothing. It groups the laptops as
  "For a repairer", "Not finished", "Decided" and "Unreadable", and skips empty records and other
  files. It exits with 0, or with 2 if a record can't be read or the folder is missing.

## Starting a batch

When the paperwork for a batch already answers some checks, write one command for the bench, with a
`--given CHECK=ANSWER` for each. Volunteers change only the tag. This laptop's paperwork is wrong.

```console
$ out/triage examples/laptops.rules --records bench --laptop c7 --given year=2021
Laptop c7
Your answers:
  year  2021  What year of manufacture is on the label?
What follows:
  ageing is ruled out

Type ? if you can't tell, why to see why a check matters, or help for more.

Is the battery swollen, so that the case or the touchpad bulges? (about 5s)
swollen [yes/no/?]> change year 2012
Changed year from 2021 to 2012.
Withdrawn:
  ageing is ruled out
swollen [yes/no/?]> done
Stopped before a verdict.
```

- **Given answers are ordinary answers,** in the order written, so a bare `undo` takes back the
  last. A check can be given anything that could be typed for it, except a "can't tell". If they're
  enough for an ending, nothing is asked.
- **The run begins by listing them.** With `--laptop`, they're first saved, all or none.
- **A mistake is refused** with exit 2 before the folder is made. The mistakes are a missing `=`, an
  unknown check, an answer that the check doesn't allow, a "can't tell", and a check that's given
  twice. `--given` doesn't go with `--check` or `--list`.

## Writing rules

Start from examples/laptops.rules, and add `--check` to the command to look for mistakes without
triaging a laptop. This smaller file shows each kind of statement.

```text
outcome strip "Put it on the parts shelf."
outcome repair "Put it on the repair shelf."
outcome reuse "Put it in the queue for wiping."

check wet 5s "Is it stained or corroded?"
check powers_on 30s "Does it turn on?"
check screen 45s "How does the screen look?" one of good, marked, cracked
check memory_gb 1m30s "How many GB of memory has it?" from 0 to 256

dead_board if wet and not powers_on
strip if dead_board because "A board costs too much."
repair if not powers_on
repair if powers_on and screen is cracked
repair if powers_on
  and memory_gb < 8   # A rule can go on over several lines.
otherwise reuse
```

- **`outcome`** names a verdict, and says what to do. Their order matters: an outcome is the verdict
  when one of its rules holds and all the outcomes above it are ruled out.
- **`check`** gives a name, a time and a question. The answer is yes or no, `one of` some choices,
  or a whole number `from` one `to` another. The times decide what's asked first, and a tie goes to
  the check that's written first. So count getting ready: a check that needs the laptop on should
  take longer than turning it on.
- **A rule** concludes an outcome, or a fact of your own such as `dead_board`, when all of its
  conditions are met. For "or", write a second rule. A fact is ruled out when all of its rules have
  failed, and only then is `not dead_board` met. `because` adds a note for the volunteer.
- **A condition** is `wet`, `not wet`, `screen is cracked`, `screen is not good`, or a number
  compared by `<`, `<=`, `=`, `>=` or `>`.
- **`otherwise`** gives the last outcome to a laptop for which all the others are ruled out. Without
  one, a laptop that no rule fits has no verdict.

**Put any safety rule under a first outcome of its own,** as examples/laptops.rules does with
`isolate if swollen`. Then no other verdict comes until that rule has failed, and a "can't tell"
that leaves it undecided sends the laptop to a repairer. If it shares an outcome or is lower down,
another rule can give a verdict without its check being asked for, and the list calls that laptop
decided.

Names are made of lower-case letters, digits and `_`. In quotes, write `\"` for a quote. A file that
has a mistake is refused before anything is asked, with the line and column. These are mistakes too:

- A name is unknown, no rule uses a fact, or rules go in a circle.
- No answer could change a comparison.
- A line begins with `and`, `because` or a comma just below a blank line or a line that's only a
  comment. Anywhere else, a statement may go on past such lines. So to comment a rule or a check
  out, put `#` on each of its lines.
- A rule can never hold, as no one answer meets all of its conditions on a check, or it needs both a
  fact and `not` that fact. It's refused at the first condition that leaves no answer.

## Limits

- **`--given` never adds to a laptop that has a record,** even an empty one, so that the batch's
  command can't undo a `change` or an `undo`. The run carries on as usual, and a line on standard
  error names the given answers that the record doesn't have. If the command itself was wrong, use
  `change` on each laptop that it began.
- **A record that's cut short in its last line still counts.** If a broken copy leaves `memory_gb 1`
  of `memory_gb 16`, there's no warning. The program's own saves never leave part of a line.
- **A change to a record during a save can be lost,** if something other than `triage` makes it.
- **Records are matched to checks by name alone,** so rename a check whose meaning changes. If `wet`
  came to ask "Is it wet right now?", every old answer to `wet` would count as an answer to that.
- **Conditions are judged one at a time,** even two on the same check. With `strip if old and wet`
  and `strip if old and not wet`, an old laptop is stripped either way. Yet `wet` is asked for, and
  a "can't tell" sends the laptop to a repairer, so write `strip if old` instead. In the same way,
  `why` and "Still possible" may name an outcome that can't really be right, and a rule isn't
  refused for a conflict that runs through other rules.
- **Accounts that share a folder need permission to write each other's files,** including the lock
  files. This hasn't been tried.
- **The last of a repeated `--laptop` or `--records` wins,** with no warning.

## What's proved

The proofs hold for any rules and any answers, in the terms that src/meaning.stet defines. They
start from the rules as they were loaded, and stop before a result is printed. Those about records
and given answers assume that no two checks have the same name, and the one about notes assumes that
no two rules begin on the same line.

- **Questions.** A check that has an answer, even "can't tell", isn't asked for. A check is asked
  for only if a chain of undecided rules leads to it from a verdict that's within reach, and no
  other such check is quicker, or as quick and written first.
- **Verdicts.** A verdict is the one that the rules give, whatever the unknown and unasked checks
  would have shown. It comes as soon as the answers show it, and the program gives up just when none
  is within reach. Each comparison, such as "at most", is met by just the right numbers.
- **Answers.** A word is read as "can't tell" just when it's a listed way to say that, and as a
  finding just when it names one that the check can have. An answer goes to the question that was
  waiting. Only `change` or `undo` can overwrite or drop one, and then just the one that it names,
  or the latest for a bare `undo`.
- **Changes.** Each fact's status follows from the present answers alone. The conclusions picked as
  withdrawn are just those that follow from one set of answers and not from the other.
- **Reasons.** Each reason has its fact's true status, and truly says whether the conditions that it
  cites are met. The answers that a verdict's reasons cite are enough for it. Each rule picked for
  `why` is undecided and needs the check.
- **Endings.** The outcomes picked for "Still possible", and the rules picked for "Also found" and
  "Not ruled out", are just those that "How it ends" describes. The laptop's right outcome, if it
  has one, is always still possible. The note of a rule whose conditions are met is picked, or is a
  reason's. A rule with a note is picked if changing the "can't tell" answers could settle it.
- **Impossible rules.** A rule is refused as impossible just when its own conditions can't all be
  met, and the condition that's picked is the first that leaves no answer.
- **Records.** Bringing a record up to date changes the lines of just the checks whose answers
  differ, and the word that's saved for an answer reads back as that answer. Opening a laptop takes
  a lock before it reads the record, and saves only if it found none. A file is replaced or removed
  only by library calls that first compare it with the bytes that they're given, and a save gives
  them its own copy of the file. A save fails if writing the file does.
- **The list.** It only reads files, and a laptop's group matches the next step for its answers.
- **Given answers.** Each one that's accepted is the answer that typing its word would give, in the
  order written, and is never a "can't tell". No file or folder is made or changed until all of them
  have been accepted.

That the checks are in order of time, and that the rules have no circle, is checked on every load.

## What's only tested

Everything else is only tested, including that the program doesn't panic. These are the main parts.

- **Reading text is tested.** That covers the rules file and its other mistakes, the two assumptions
  above, the command line, a record's lines, the list of ways to say "can't tell", and a line that's
  typed or left unfinished.
- **The conversation is tested,** with all that's printed and the exit code. That includes printing
  each picked note once, the checks after "You couldn't tell", that the rules of `why` join up, and
  that "Withdrawn" compares the answers before and after the change. Generated conversations about
  generated rules, with and without given answers, are compared with a plain model that shares no
  code with the program. Those files have at most six checks, so scripts run some very large ones.
- **Saving is tested** with a kill, a power cut, a failing disk, a second terminal and a record
  that's changed at each moment of a run. That covers keeping each answer whose reply was seen,
  stopping when the record has changed, and saving all the given answers or none.
- **Handovers are tested** on generated conversations: carrying on is the same as never stopping,
  answers are set aside under changed rules, and the list agrees with opening the laptop.
- **The example rules are tested** on generated answers, to see that they strip, repair or reuse no
  laptop until `swollen` is `no`. This page's commands are run too, and compared with what it shows.
