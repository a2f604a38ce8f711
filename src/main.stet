import cli
import io
import sockets
import system
import ./commands
import ./maintenance
import ./reader

// Shares a folder between readers and maintenance, without letting a long queue form.
type Polite =
  | read(folder: cli.File, command: commands.Words)  // run a command that reads the folder
  // run a command with the folder to itself
  | maintain(folder: cli.File, command: commands.Words, Maintain)

data Maintain {
  patience: Span = 10m,  // how long to look for a moment
}

type Span = Duration where it >= 0s, "can't be negative"

Polite is cli.Cli
Maintain is cli.Cli

const gave_up: u8 = 75  // This is EX_TEMPFAIL, which means that a later try may work.
const own_failure: u8 = 125

fn run(request: Polite) -> u8 {
  match request {
    :read(folder, command) => exit_code_for(reader.read(folder.path(), command))
    :maintain(folder, command, options) => exit_code_for(
      maintenance.maintain(folder.path(), command, options.patience) else return gave_up
    )
  }
}

fn exit_code_for(ending: commands.Ending) -> u8 {
  match ending {
    :exited(code) => code
    :killed(signal) => {
      // A shell only stops its script at Ctrl-C if the command ends by that signal.
      if signal is :int { Signals.exit_with_signal(signal) }
      signal.exit_code()
    }
  }
}

fn main() -> u8 {
  request = cli.read<Polite>("polite") catch e { return cli.report(e) }
  run(request) catch e {
    match e {
      commands.CannotRun(failure) =>
        io.report(failure.exit_code(), "polite: can't run {failure.program}: {failure.reason}")
      io.Error(failure) => io.report(own_failure, "polite: {failure}")
      system.FsError(reason) => io.report(own_failure, "polite: can't pass on the lock: {reason}")
    }
  }
}
