// Tests of examples/laptops.rules, which a workshop starts from.
import random
import server/scenarios { CommandResult, run_command, write_file }
import ./interview { Interview }
import ./loader
import ./reasoning { Answers }
import ./rulebook { Rulebook }
import ./samples { example }
import ./scenes { list_bench, with_rules }

test "the example rules have no mistakes" with scenarios {
  with_rules(example, () => {
    expect run_command("rules --check")
      == CommandResult { stdout: "No mistakes found in 4 outcomes, 21 rules and 12 checks.\n" }
  })
}

test "an old batch's laptop is still asked about its battery" with scenarios {
  with_rules(example, () => {
    unanswered = run_command("rules --given year=2010")
    expect unanswered.exit_code == 3 and unanswered.stdout.contains("\nswollen [yes/no/?]> ")
    expect run_command("rules --given year=2010", input: "no\n").stdout
      .contains("\nVerdict: strip\n")

    swollen = run_command("rules --given year=2010", input: "yes\n").stdout
    expect swollen.contains(
      "\nVerdict: isolate\nKeep it unplugged, and put it in the fire-safe box.\n"
    )
    expect swollen.contains(
      "\n  isolate holds. It's a fire risk. Don't plug it in, and tell a repairer now.\n"
    )
  })
}

test "a doubt about the battery goes straight to a repairer, and the list says so" with scenarios {
  with_rules(example, () => {
    doubted = run_command("rules --records bench --laptop a", input: "?\nsound\nno\n2012\n")
    write_file("bench/b.answers", "swollen ?\ncasing sound\nliquid no\nyear 2012\n")
    expect list_bench().stdout
      == "For a repairer:\n  a: couldn't tell swollen\n  b: couldn't tell swollen\n"
    expect doubted.exit_code == 1
      and doubted.stdout.contains("]> ?\n\nNo verdict: ask a repairer.\n")
  })
}

// Returns any answers at all, as typing, --given or an older record could leave them.
fn random_answers(edit rng: random.Rng, book: Rulebook) -> Answers {
  var answers = Answers()
  for at, check in book.checks {
    reading = match check.scale {
      :yes_no => rng.below(2)
      :choices(choices) => rng.below(choices.size)
      :numbers(low, high) => rng.between(low, high)
    }

    if rng.chance(0.2) { continue }
    answers[at] = if rng.chance(0.2) { :cant_tell } else { :reading(reading) }
  }

  answers
}

test "with the example rules, no laptop is shelved until its battery is said not to be swollen" (
  seed: u32,
) {
  var rng = random.new(seed)
  book = loader.load(example.utf8_lossy())
  swollen = book.find_check("swollen") else panic("the example checks the battery")
  for _ in 0..100 {
    answers = random_answers(edit rng, book)
    opening = Interview(book, answers).opening()
    if answers.get(swollen) == :reading(0) {
      expect not opening.contains("fire risk")
      continue
    }

    for shelf_name in ["strip", "repair", "reuse"] {
      expect not opening.contains("Verdict: {shelf_name}")
    }

    expect opening.contains(match answers.get(swollen) {
      none => "\nIs the battery swollen"
      some(:cant_tell) => "\nNo verdict: ask a repairer.\n"
      some(:reading(_)) => "\nVerdict: isolate\n"
    })
  }
}

test "a repairer is told of an unknown check that only a lower outcome needs" with scenarios {
  with_rules(example, () => {
    // If it turns out to power on, the casing can still decide between repair and reuse.
    output = run_command("rules", input: "no\n?\nyes\n2021\n?\n").stdout
    expect output.contains(
      "\nStill possible: strip, repair, reuse\nYou couldn't tell: powers_on, casing\n"
    )
  })
}

test "a 2017 laptop with a blank screen is stripped at once" with scenarios {
  with_rules(example, () => {
    output = run_command("rules", input: "no\nsound\nno\n2017\nyes\nblank\n").stdout
    expect output.contains("]> blank\n\nVerdict: strip\n")
  })
}

test "a newer laptop with a blank screen is repaired only if a monitor shows a picture"
    with scenarios {
  (monitor, verdict) = each(("yes", "repair"), ("no", "strip"))
  with_rules(example, () => {
    output = run_command("rules", input: "no\nsound\nno\n2021\nyes\nblank\nno\n{monitor}\n").stdout
    expect output.contains("monitor [yes/no/?]> {monitor}\n\nVerdict: {verdict}\n")
  })
}
