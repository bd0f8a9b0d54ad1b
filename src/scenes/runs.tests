// Runs commands on the simulated machine, and spells out what they answer.
import sim
import server/scenarios { CommandResult, run_command }

pub fn ann(arguments: Str) -> CommandResult { run_command("DIBS_USER=ann {arguments}") }
pub fn bob(arguments: Str) -> CommandResult { run_command("DIBS_USER=bob {arguments}") }
pub fn cy(arguments: Str) -> CommandResult { run_command("DIBS_USER=cy {arguments}") }

pub fn said(line: Str) -> CommandResult { CommandResult { stdout: "{line}\n" } }

pub fn refused(message: Str) -> CommandResult {
  CommandResult { exit_code: 1, stderr: "dibs: {message}\n" }
}

// What a command says, apart from its warnings.
pub fn answer(result: CommandResult) -> CommandResult {
  complaints = result.stderr.lines().filter(line => not line.starts_with("dibs: warning: "))
  CommandResult { ..result, stderr: complaints.map(line => "{line}\n").join("") }
}

pub fn warnings(result: CommandResult) -> List<Text> {
  result.stderr.lines().filter_map(line => Text(try line.strip_prefix("dibs: warning: ")))
}

pub const ending_advice = "To end the split, link them again or use `dibs separate FILE`\n"

pub fn expect_anns(path: Str) {
  result = bob("reserve {path}")
  expect result.exit_code == 1 and result.stderr.contains("{path}: reserved by ann (#1)")
}

// What `dibs status` prints, without the times.
pub fn status() -> List<Text> {
  result = run_command("status")
  expect result.exit_code == 0
  result.stdout.lines().map(line => Text(line.cut_text(", since ").0))
}

// The files that are there and are protected, for each holder.
pub fn protected_paths() -> Map<Text, Set<Text>> {
  var found = Map<Text, Set<Text>>(), holder = ""
  for line in status() {
    words = line.words().list()
    if line.starts_with("#") {
      holder = words[1]
    } else if line.starts_with("  /") and not line.ends_with("(missing)") {
      found.get_or_insert(holder, Set()).add(words[0])
    }
  }

  found
}

pub fn splits() -> List<Text> {
  result = run_command("splits")
  expect result.exit_code == 0
  result.stdout.lines().map(line => Text(line))
}

pub const no_splits: List<Text> = ["nothing is split"]

pub fn ignore(pattern: Str) {
  expect cy("ignore '{pattern}'") == said("ignoring {pattern}")
}

pub fn unignore(pattern: Str) {
  expect cy("unignore '{pattern}'") == said("no longer ignoring {pattern}")
}

// Makes a change just before each file operation of a run in turn. Returns false past the last.
pub fn interrupt_a_run(change: fn()) -> Bool {
  operation = each(1..=160)
  (_, changed) = sim.pause_at_file_operation(
    operation,
    1m,
    () => bob("status"),
    _ => {
      change()
      true
    },
  )

  if operation == 160 { expect changed is none }  // So no operation was left out.
  changed is not none
}
