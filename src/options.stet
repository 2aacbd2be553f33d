// The command line. The comments on Options are the text of --help.
import cli
import ./shelf

pub type TypedTag = Text where shelf.is_tag(it), "has to be 1 to 40 ASCII letters, digits, - or _"

// Decides what to do with a donated laptop, by asking only for the checks that matter.
pub data Options {
  rules: cli.File,     // the repairers' rules
  check: Bool,         // only look for mistakes in the rules
  records: cli.File?,  // the folder that keeps each laptop's answers
  laptop: TypedTag?,   // start or carry on with this laptop
  list: Bool,          // list the laptops on record, and where each stands
  given: List<Text>,   // begin with this answer, which a whole batch shares
}
  where records is none or not check, "--records doesn't go with --check",
    records is none or (laptop is not none) != list,
    "--records needs just one of --laptop and --list",
    records is not none or laptop is none, "--laptop needs --records",
    records is not none or not list, "--list needs --records",
    given.is_empty() or not check, "--given doesn't go with --check",
    given.is_empty() or not list, "--given doesn't go with --list"

pub Options is cli.Cli {
  rules as "RULES",
  records as "--records FOLDER",
  laptop as "--laptop TAG",
  given as "--given CHECK=ANSWER"
}
