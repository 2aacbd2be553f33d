# Reviews

## 2027-01-07, of 7f0a440

I found one bug, which takes someone touching the folder while a laptop is open. The commands below
are run from the project's top, with `T="tmp/main examples/laptops.rules"`.

### Bug: a run silently overwrites answers that reached the record after it opened

Input, in two terminals:

1. First: `$T --records bench --laptop a`, and answer `no` to `swollen`. Leave it waiting.
2. Put a copy in the folder's place, as a restore or a move to another disk and back would:
   `mv bench old; cp -a old bench`. Deleting `bench/.a.lock` does the same, which a volunteer who's
   told "already open" may try, though README.md says that it never needs clearing.
3. Second: `$T --records bench --laptop a`, and type `change swollen yes` and `done`. It replies
   "Changed swollen from no to yes" and "Verdict: strip".
4. First: answer `sound`, `no`, `2021`, `yes`, `good`, `no`, `16`, `90`, `yes`, `yes`.

Right answer: either the second run is refused, or `swollen yes` stays on the record. README.md says
that one run at a time can have a laptop open. Rule 10 in NOTES.md says that an answer whose reply
was seen stays until it's replaced or taken back, even through a second terminal, and nobody
answered `swollen` again.

What it did: neither run gave a warning. The record went back to `swollen no`, and the first run and
`--list` both said `reuse`, for a laptop that had been recorded as a fire risk.

It happens with one run and the lock untouched, too. In place of steps 2 and 3, replace the record:
`echo 'swollen yes' > new; mv new bench/a.answers`. `--list` says `strip`, and after step 4, `reuse`.

### Known gaps that could hurt, for the owner to decide

README.md or NOTES.md names each of these, and the program does as they say.

1. **Given answers can skip the fire warning.** `$T --given year=2010` sends the laptop to the parts
   shelf without asking about a swollen battery or showing that rule's note. So no laptop of an old
   batch gets the check that would otherwise come first.
2. **A laptop that has a record is given nothing,** though the ticket makes no such exception (the
   open question in NOTES.md). I finished c7 as `reuse` with `--given year=2021`, and opened it with
   `--given year=2012`, as after correcting the command or using a tag again. It said `reuse` at
   once, with exit 0. The only warning is one line on standard error, above the whole opening.
3. **A record that's cut short still counts,** since it needs no last line break. With
   `memory_gb 16` cut to `memory_gb 1`, a sound laptop is listed as `repair`, with no warning. The
   program's own saves don't leave that, but a broken copy could.
4. **The wrong rules file can misread or lose an answer,** where it has a check of the same name.
   `swollen no` counted as the answer to "Is the battery free of swelling?". Under rules where
   `screen` is yes or no, `screen cracked` was set aside, and `yes` and then `undo` erased it.
5. **Rules are judged a condition at a time.** With `--given year=2017 --given screen=cracked`, the
   answers `no`, `sound`, `no`, `?` end with "Still possible: strip, repair, reuse", though it's
   `strip` whether or not it powers on. And `--check` accepts `strip if fine and not powers_on` with
   `fine if powers_on`, which can never hold.
6. **A line that begins with a comma joins the check above a comment.** With the first line of a
   two-line `one of` commented out, `, q` became a choice of the check before it, and `--check`
   found no mistake.

### Tried, with nothing more found

- 4,000 random rules files, each with given answers and three runs of answers, `change` and `undo`
  on one record, against a model of my own. Every prompt, verdict, exit code, record and group in
  the list agreed.
- Odd `--given` values, options in any order, and odd folders: nested, linked, `..` and not UTF-8.
- Records and locks that are links or folders, a folder moved away while open, 30 runs at once on a
  new laptop, closed or full output, the program piped into itself, and Ctrl-C and Ctrl-D.
- Rules with `#` and keywords in quotes, names that begin with keywords, odd spaces, line ends,
  encodings and times, the largest numbers, commented-out lines, and the same text twice.
- 3,000 checks and outcomes with every answer saved (10 s in all), 1,000 "can't tell" answers under
  1,000 notes (1.2 s), and a typed line of 50 MB (0.3 s).

Not tried: a folder that several accounts or machines share, or a disk that ignores case.
