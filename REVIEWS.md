# Reviews

Mended since: the first review's bug and its gaps 1 and 6, and the second review's gaps 1 and 3. Its
gap 2 is mended for the example rules, and for any that put a safety rule under a first outcome of
its own. The owner has decided that the other gaps stay as limits.

## 2027-01-07, of 7f0a440

I found one bug, which takes someone touching the folder while a laptop is open. The commands below
are run from the project's top, with `T="tmp/main examples/laptops.rules"`.

### Bug: a run silently overwrites answers that reached the record after it opened

Input, in two terminals:

1. First: `$T --records bench --laptop a`, and answer `no` to `swollen`. Leave it waiting.
2. Put a copy in the folder's place, as a restore or a move to another disk and back would:
   `mv bench old; cp -a old bench`. Deleting `bench/.a.lock` does the same, which a volunteer who's
   told "already open" may try, though README.md says that it never needs clearing.
3. Second: `$T --records bench --laptop a`, and type `change swollen yes` and `done`. It replies
   "Changed swollen from no to yes" and "Verdict: strip".
4. First: answer `sound`, `no`, `2021`, `yes`, `good`, `no`, `16`, `90`, `yes`, `yes`.

Right answer: either the second run is refused, or `swollen yes` stays on the record. README.md says
that one run at a time can have a laptop open. Rule 10 in NOTES.md says that an answer whose reply
was seen stays until it's replaced or taken back, even through a second terminal, and nobody
answered `swollen` again.

What it did: neither run gave a warning. The record went back to `swollen no`, and the first run and
`--list` both said `reuse`, for a laptop that had been recorded as a fire risk.

It happens with one run and the lock untouched, too. In place of steps 2 and 3, replace the record:
`echo 'swollen yes' > new; mv new bench/a.answers`. `--list` says `strip`, and after step 4, `reuse`.

### Known gaps that could hurt, for the owner to decide

README.md or NOTES.md names each of these, and the program does as they say.

1. **Given answers can skip the fire warning.** `$T --given year=2010` sends the laptop to the parts
   shelf without asking about a swollen battery or showing that rule's note. So no laptop of an old
   batch gets the check that would otherwise come first.
2. **A laptop that has a record is given nothing,** though the ticket makes no such exception (the
   open question in NOTES.md). I finished c7 as `reuse` with `--given year=2021`, and opened it with
   `--given year=2012`, as after correcting the command or using a tag again. It said `reuse` at
   once, with exit 0. The only warning is one line on standard error, above the whole opening.
3. **A record that's cut short still counts,** since it needs no last line break. With
   `memory_gb 16` cut to `memory_gb 1`, a sound laptop is listed as `repair`, with no warning. The
   program's own saves don't leave that, but a broken copy could.
4. **The wrong rules file can misread or lose an answer,** where it has a check of the same name.
   `swollen no` counted as the answer to "Is the battery free of swelling?". Under rules where
   `screen` is yes or no, `screen cracked` was set aside, and `yes` and then `undo` erased it.
5. **Rules are judged a condition at a time.** With `--given year=2017 --given screen=cracked`, the
   answers `no`, `sound`, `no`, `?` end with "Still possible: strip, repair, reuse", though it's
   `strip` whether or not it powers on. And `--check` accepts `strip if fine and not powers_on` with
   `fine if powers_on`, which can never hold.
6. **A line that begins with a comma joins the check above a comment.** With the first line of a
   two-line `one of` commented out, `, q` became a choice of the check before it, and `--check`
   found no mistake.

### Tried, with nothing more found

- 4,000 random rules files, each with given answers and three runs of answers, `change` and `undo`
  on one record, against a model of my own. Every prompt, verdict, exit code, record and group in
  the list agreed.
- Odd `--given` values, options in any order, and odd folders: nested, linked, `..` and not UTF-8.
- Records and locks that are links or folders, a folder moved away while open, 30 runs at once on a
  new laptop, closed or full output, the program piped into itself, and Ctrl-C and Ctrl-D.
- Rules with `#` and keywords in quotes, names that begin with keywords, odd spaces, line ends,
  encodings and times, the largest numbers, commented-out lines, and the same text twice.
- 3,000 checks and outcomes with every answer saved (10 s in all), 1,000 "can't tell" answers under
  1,000 notes (1.2 s), and a typed line of 50 MB (0.3 s).

Not tried: a folder that several accounts or machines share, or a disk that ignores case.

## 2027-01-07, second review, of 69fb899

I looked where the review above didn't, and found no new bug. Its bug is still there: a record that
I replaced during a run went back from `swollen yes` to `swollen no`. `T` is as above.

### More gaps that could hurt, for the owner to decide

None of these clearly breaks a rule in SPEC.md, README.md or NOTES.md.

1. **A "yes" can get less warning than a "can't tell".** A rule that holds shows its note only if
   the reasons cite it. With these rules:

   ```text
   outcome strip "Strip it."
   outcome repair "Repair it."
   check swollen 5s "Is the battery swollen?"
   check old 20s "Is it from before 2015?"
   strip if old
   repair if swollen because "Fire risk."
   ```

   `?`, `yes` shows "Fire risk." under "Not ruled out". But `yes`, `yes` (strip) and `yes`, `?` (ask
   a repairer) never show it, though the battery is known to be swollen. It's the same if both rules
   are for `strip`, where NOTES.md gives only the first rule's note: after `?`, `yes`, typing
   `change swollen yes` makes the warning go away. The example rules escape this because their fire
   rule is the first rule of the first outcome, and README.md doesn't tell rule writers to do that.
2. **A doubt about the battery is warned of only at an ending.** With `$T --records bench --laptop
   b`, the answers `?`, `sound`, `no`, `2021` and then `done` never show the fire note, and nor does
   reopening b. The list says just `b: next is powers_on`. With `2012` for the year, the volunteer
   sees the note, but the list says `b: strip` under "Decided". So the list never tells a repairer
   of that battery.
3. **Leaving in the middle of a line saves half an answer.** On a terminal, answer `no`, `sound`,
   `no`, `2021`, `yes`, `good`, `no`, type the `1` of `16`, and press Ctrl-D twice, with no Enter.
   It saves `memory_gb 1`, prints the verdict `repair` with that reason, and exits. NOTES.md says
   that the end of the input leaves as `done` does, but not what becomes of an unfinished line.
4. **A handover between accounts probably needs setting up,** which README.md doesn't mention. Under
   umask 022 the record and its lock file get mode 644, and opening a laptop opens its lock file for
   writing. So a repairer's own account should be refused, even in a folder that the group may
   write. I saw the modes and the system calls, but couldn't run as a second account.

### Tried, with nothing more found

- The printed explanations, for 3,000 random rules files with six records each, against a model of
  my own: the truth of each reason and its line number, "Not ruled out", "Still possible", the
  checks under "You couldn't tell", the links of `why`, "What follows", "Withdrawn" and the words
  after each tag in the list. The files had up to 12 checks, names such as `undo` and `07`, choices
  such as `y` and `1.5`, rules over several lines, and CR LF.
- 1,632 runs of the built program with one of its file calls made to fail, or killed there, by
  `strace`, on a new laptop with given answers and on an old record. No answer whose reply was seen
  was lost, "wasn't saved" was always true, and every killed run could be carried on. Six runs
  panicked in the runtime before reading anything, when every `fcntl` on a standard stream was made
  to fail, which I know no real cause for.
- A real terminal: Ctrl-Z, `bg` and `fg`, resizing, arrow keys, bytes that aren't UTF-8, pasted
  answers, `| tee`, and closing the window in the middle of a line. Also input that doesn't block.
- 15,000 damaged copies of the example rules: no panic, and each refusal had a line and column
  inside the file. Questions in Persian, with emoji, or with `\"` load. One with a tab or a
  direction mark, as Hebrew text may have, is refused as having a control character.
- Options that are repeated (the last `--laptop` or `--records` wins, without a warning) or lack a
  value, two answers in one `--given`, and folders with `*`, `{`, `\` or a link in their path.
- 50,000 laptops in the list (1.1 s), 30,000 choices with a rule each (1.0 s), 30,000 outcomes
  (0.3 s), a circle of 30,000 facts (0.1 s), and 500,000 lines of comments (0.1 s).

Still not tried: a second account or machine, or a disk that ignores case.
