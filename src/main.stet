// dibs: reservations that follow drawings. README.md describes the commands.
import cli
import io
import settings
import ./commands { Command }
import ./people
import ./report { Outcome, Report }
import ./store

// Only the store writes or locks anything, and only a turn at it changes the registry.
claim never uses files except [files.read, store.change]
claim never uses store.change except [commands.run]

fn run(command: Command) -> u8 {
  registry_folder = settings.path("DIBS_REGISTRY")
    else fail settings.invalid("DIBS_REGISTRY", "set it to the registry's shared folder")
  report = commands.run(registry_folder, people.current(), command)
  print(report)
  report.outcome.exit_code
}

fn print(report: Report) {
  io.with_stdout(add => for line in report.lines { add("{line}\n") })
  for message in report.messages { io.print_error("dibs: {message}") }
}

fn main() -> u8 {
  command = cli.read<Command>("dibs") catch e { return cli.report(e) }
  run(command) catch e { io.report(Outcome.trouble.exit_code, "dibs: {e}") }
}
