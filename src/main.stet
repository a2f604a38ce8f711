import cli
import io
import sockets
import system
import ./commands
import ./ledger
import ./maintenance
import ./reader
import ./records
import ./status

// Shares a folder between readers and maintenance, without letting a long queue form.
type Polite =
  | init(folder: cli.File)  // prepare a folder
  // run a command that reads the folder
  | read(folder: cli.File, command: commands.Words, Read)
  // run a command with the folder to itself
  | maintain(folder: cli.File, command: commands.Words, Maintain)
  | status(folder: cli.File)  // show who is in the folder

data Read {
  kind: records.Kind,  // a name for readers that take about as long as this one
}

data Maintain {
  patience: Span = 10m,  // how long to look for a moment
}

type Span = Duration where it >= 0s, "can't be negative"

Polite is cli.Cli
Read is cli.Cli { kind as "-k --kind KIND" }
Maintain is cli.Cli

const gave_up: u8 = 75  // This is EX_TEMPFAIL, which means that a later try may work.
const own_failure: u8 = 125

fn run(request: Polite) -> u8 {
  match request {
    :init(folder) => ledger.create(folder.path())
    :read(folder, command, options) =>
      return exit_code_for(reader.read(folder.path(), options.kind, command))
    :maintain(folder, command, options) => {
      ending = maintenance.maintain(folder.path(), command, options.patience) else return gave_up
      return exit_code_for(ending)
    }
    :status(folder) => status.print(folder.path())
  }

  0
}

fn exit_code_for(ending: commands.Ending) -> u8 {
  match ending {
    :exited(code) => code
    :killed(signal) => {
      // A shell only stops its script at Ctrl-C if the command ends by that signal.
      if signal is :int { Signals.exit_with_signal(signal) }
      signal.exit_code()
    }
  }
}

fn main() -> u8 {
  request = cli.read<Polite>("polite") catch e { return cli.report(e) }
  run(request) catch e {
    match e {
      commands.CannotRun(failure) =>
        io.report(failure.exit_code(), "polite: can't run {failure.program}: {failure.reason}")
      io.Error(failure) => io.report(own_failure, "polite: {failure}")
      system.FsError(reason) => io.report(own_failure, "polite: can't pass on the lock: {reason}")
    }
  }
}
