# triage

Helps a volunteer decide whether to reuse, repair or strip a donated laptop. Repairers write rules
and say how long each bench check takes. `triage` works backward from the outcomes, asks for the
quickest check that an undecided rule needs, and ends with a verdict and its reasons.

    stet release -o out/triage                  # builds it
    out/triage examples/laptops.rules           # triages one laptop
    out/triage examples/laptops.rules --check   # only looks for mistakes in the rules

It exits with 0 for a verdict, 1 if the laptop has to go to a repairer, 2 for an error such as a
mistake in the rules, and 3 if the volunteer left early. It reads the rules file and saves nothing.

## At the bench

Type the answer, or one of these. `change` and `undo` still work after the verdict.

| Type | To |
|-|-|
| `?` or `can't tell` | say that you can't tell, which never counts as a no |
| `why` | see the chain of rules that needs this check |
| `answers` | list your answers, and what follows from them |
| `change CHECK ANSWER` | give a different answer, and see which conclusions that withdraws |
| `undo`, `undo CHECK` | take back your latest answer, or any other |
| `help`, `done` | list these, or leave |

With the rules in the next section:

```text
Is it stained or corroded? (about 5s)
wet [yes/no/?]> yes

Does it turn on? (about 30s)
powers_on [yes/no/?]> why
The verdict could still be strip.
  Line 11 could show strip: strip if dead_board
    A board costs too much.
  Line 10 could show dead_board: dead_board if wet and not powers_on
That needs powers_on, and no check that still matters is quicker.
powers_on [yes/no/?]> no

Verdict: strip
Put it on the parts shelf.

Reasons:
  strip holds. A board costs too much.
    Line 11 needs dead_board, and dead_board holds.
  dead_board holds.
    Line 10 needs wet, and you answered yes.
    Line 10 needs not powers_on, and you answered no.
```

## Writing rules

```text
outcome strip "Put it on the parts shelf."
outcome repair "Put it on the repair shelf."
outcome reuse "Put it in the queue for wiping."

check wet 5s "Is it stained or corroded?"
check powers_on 30s "Does it turn on?"
check screen 45s "How does the screen look?" one of good, marked, cracked
check memory_gb 1m30s "How many GB of memory has it?" from 0 to 256

dead_board if wet and not powers_on
strip if dead_board because "A board costs too much."
repair if not powers_on
repair if powers_on and screen is cracked
repair if powers_on
  and memory_gb < 8   # A rule can go on over several lines.
otherwise reuse
```

- **`outcome`** names a verdict, and says what to do. Their order matters: an outcome is the verdict
  when one of its rules holds and all the outcomes above it are ruled out.
- **`check`** gives a name, a time and a question. The answer is yes or no, `one of` some choices,
  or a whole number `from` one `to` another. Only the times decide what's asked first, so count
  getting ready: a check that needs the laptop on should take longer than turning it on.
- **A rule** concludes an outcome, or a fact of your own such as `dead_board`, when all of its
  conditions are met. For "or", write a second rule. A fact is ruled out when all of its rules have
  failed, and only then is `not dead_board` met. `because` adds a note for the volunteer.
- **A condition** is `wet`, `not wet`, `screen is cracked`, `screen is not good`, or a number
  compared by `<`, `<=`, `=`, `>=` or `>`.
- **`otherwise`** gives the last outcome to a laptop for which all the others are ruled out.

Names are made of lower-case letters, digits and `_`. In quotes, write `\"` for a quote. Before
anything is asked, a file is refused, with the line and column, for an unknown name, a fact that no
rule uses, rules that go in a circle, or a comparison that no answer could change.

## What's proved, and what's tested

These are proved of the function that chooses the next step, for any loaded rules and any answers.
src/meaning.stet defines their terms.

- A check that has an answer, even "can't tell", isn't asked for.
- A check is asked for only if a chain of undecided rules leads to it from a verdict that can still
  be reached, and no other such check is quicker.
- A verdict is the one that the rules give, whatever the unknown and unasked checks would have shown.
- There's a verdict as soon as the answers show one. It gives up just when no outcome could be shown
  even if each unanswered check went the way that each condition needs.
- Each fact's status follows from the present answers alone, so none outlasts a changed answer.

It's also proved that a change or an undo does just that to the one answer and keeps the others, and
that no typed line touches more than one answer.

These are only tested: reading the rules file and the volunteer's lines, comparing an answer with a
condition's value, the loop that puts each step to the volunteer, and all that's printed, including
the reasons, `why` and the list of what was withdrawn. Generated rules test that the answers cited in
the reasons are enough for the verdict. That the checks are in order of time, and that the rules have
no circle, is checked again on every load.
