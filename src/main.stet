// dibs: reservations that follow drawings. README.md describes the commands.
import cli
import io
import settings
import ./command_line { Command }
import ./people
import ./report { Outcome, Report }
import ./store
import ./turns

// Only the store writes or locks anything, and only a turn at it changes the registry.
claim never uses files except [files.read, store.change]
claim never uses store.change except [turns.run]

// No lock is waited for without a limit.
claim before io.lock(_, wait, _) { wait <= 1m }

const closed_pipe_exit_code: u8 = 141  // as for a program that SIGPIPE ends

fn run(command: Command) -> u8 {
  registry_folder = settings.path("DIBS_REGISTRY")
    else fail settings.invalid("DIBS_REGISTRY", "set it to the registry's shared folder")
  report = turns.run(registry_folder, people.current(), command)
  print(report) catch io.Error { reason: :closed, .. } { return closed_pipe_exit_code }
  report.outcome.exit_code
}

// The messages are printed even if the lines can't be, since some warnings are only given once.
fn print(report: Report) {
  io.write_stdout(report.lines.map(line => "{line}\n").join("")) catch e {
    print_messages(report)
    fail e
  }

  print_messages(report)
}

fn print_messages(report: Report) {
  for message in report.messages { io.print_error("dibs: {message}") }
}

fn main() -> u8 {
  command = cli.read<Command>("dibs") catch e { return cli.report(e) }
  run(command) catch e { io.report(Outcome.trouble.exit_code, "dibs: {e}") }
}
