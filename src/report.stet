// What a command has to tell its user. It's printed once the registry is saved and unlocked.
import printf

pub table Outcome | exit_code: u8 {
  fine            | 0
  refused         | 1
  trouble         | 2
}

// `lines` are for standard output, and `messages` for standard error.
pub type Report {
  pub readonly lines: List<Text> = [],
  pub readonly messages: List<Text> = [],
  pub readonly outcome: Outcome = :fine,
}
  // No message is taken back, and no later success hides a refusal.
  claim every method {
    every message in old @messages { @messages.has(message) }
  }
  claim every method { @outcome.exit_code >= (old @outcome).exit_code }

pub fn Report.new() -> Report { Report {} }

// Other people choose the names in a line, so they mustn't be able to add lines or move the cursor.
pub fn Report.say(edit self, line: Str) { @lines.push(printf.replace_control_chars(line)) }

pub fn Report.warn(edit self, warning: Str) {
  claim @warns_of(warning)

  @messages.push(warning_line(warning))
}

pub spec fn Report.warns_of(self, warning: Str) -> Bool { @messages.has(warning_line(warning)) }

fn warning_line(warning: Str) -> Text { printf.replace_control_chars("warning: {warning}") }

// The worst outcome is the one that counts.
pub fn Report.complain(edit self, outcome: Outcome, message: Str) {
  claim @outcome.exit_code == max((old @outcome).exit_code, outcome.exit_code)

  @messages.push(printf.replace_control_chars(message))
  if outcome.exit_code > @outcome.exit_code { @outcome = outcome }
}
