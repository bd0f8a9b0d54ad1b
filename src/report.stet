// What a command has to tell its user. It's printed once the registry is saved and unlocked.
import printf

pub table Outcome | exit_code: u8 {
  fine            | 0
  refused         | 1
  trouble         | 2
}

// `lines` are for standard output, and `messages` for standard error.
pub type Report {
  pub readonly lines: List<Text> = [],
  pub readonly messages: List<Text> = [],
  pub readonly outcome: Outcome = :fine,
}

pub fn Report.new() -> Report { Report {} }

// Other people choose the names in a line, so they mustn't be able to add lines or move the cursor.
pub fn Report.say(edit self, line: Str) { @lines.push(printf.replace_control_chars(line)) }

pub fn Report.warn(edit self, warning: Str) { @complain(:fine, "warning: {warning}") }

// The worst outcome is the one that counts.
pub fn Report.complain(edit self, outcome: Outcome, message: Str) {
  @messages.push(printf.replace_control_chars(message))
  if outcome.exit_code > @outcome.exit_code { @outcome = outcome }
}
