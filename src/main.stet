// The command line, the messages for failures, and the exit codes.
import cli
import io
import system
import ./folder { BadFile, LabFolder }
import ./lab { UnknownPart }
import ./status { Status }

// Keeps a lab's calibrations fresh. LAB is a folder that has a lab.json.
type Calkeeper =
  | status(lab: cli.File, parts: List<Text>)  // say which parts are ready to use

Calkeeper is cli.Cli

const not_ready: u8 = 1
const trouble: u8 = 2

fn show_status(folder: LabFolder, named_parts: [Text]) -> u8 {
  lab = folder.load_lab()
  _ = lab.settings_in(named_parts)  // This refuses a part that isn't in the lab.
  status = Status.new(lab, folder.load_ledger(lab), Clock.now())
  parts = if named_parts.is_empty() { status.parts.keys() } else { copy named_parts }
  io.with_stdout(add => add(status.tables(parts)))
  if parts.all(name => status.parts[name].ready) { 0 } else { not_ready }
}

fn perform(command: Calkeeper) -> u8 {
  match command {
    :status(top, parts) => show_status(LabFolder { top: top.path() }, parts)
  }
}

fn report(exit_code: u8, message: Str) -> u8 {
  io.report(exit_code, "calkeeper: {system.unquoted_line(message)}")
}

fn main() -> u8 {
  command = cli.read<Calkeeper>("calkeeper") catch e { return cli.report(e) }
  perform(command) catch failure {
    match failure {
      io.Error(e) => report(trouble, "{e.unquoted()}")
      BadFile(e) => report(trouble, "{e.name}: {e.reason}")
      UnknownPart(e) => report(trouble, "there's no part named {e.name}")
    }
  }
}
