import cli
import io
import sockets
import system
import ./allowance
import ./attempt
import ./commands
import ./dead
import ./handover
import ./jobs { Job }
import ./keeper
import ./ledger { Ledger }
import ./maintenance
import ./nesting
import ./patience
import ./reader
import ./records
import ./reports
import ./status
import ./supervisor

// The rules on the gate, the charges and the lock are claims of these functions, so nothing goes
// around them.
claim never uses Ledger.close_gate except [attempt.run]
claim never uses Ledger.open_gate except [attempt.reopen, maintenance.settle, handover.hand_over]
claim never uses Ledger.remove_charge except [maintenance.settle, handover.charge_once]
claim never uses Ledger.remove_closure except [handover.hand_over]
claim never uses handover.hand_over except [attempt.run]
claim never uses Ledger.mark_ended except [dead.note_ended]
claim never uses attempt.run except [maintenance.try_once]
claim never uses supervisor.run_maintenance except [attempt.run]
claim never uses keeper.run_reader except [reader.read]

// Shares a folder between readers and maintenance, without letting a long queue form.
type Polite =
  | init(folder: cli.File, Init)  // prepare a folder, or change its allowance
  // run a command that reads the folder
  | read(folder: cli.File, command: commands.Words, Read)
  // run a command with the folder to itself
  | maintain(folder: cli.File, command: commands.Words, Maintain)
  // show the allowance, any attempt, the readers, their habits and the jobs
  | status(folder: cli.File)
  // only for read's own use
  | keep(folder: cli.File, command: commands.Words, Keep)

data Init {
  allowance: SettingSpan?,  // how long attempts may keep readers waiting, in total (at first 2s)
  window: SettingSpan?,     // how long until what an attempt spent comes back (at first 30s)
}

data Read {
  kind: records.Kind,  // a name for readers that take about as long as this one
  patience: Span?,     // give up unless it gets in within this time
}

data Maintain {
  patience: Span = 10m,   // how long to look for a moment
  job: records.JobName?,  // a name by which to learn the command's length, and plan for it
  limit: SettingSpan?,    // stop the command once it has had the lock for this long
}

data Keep {
  wrapper: Text?,  // the wrapper's record
  pipe: Int,       // the descriptor that the wrapper listens to
}

type SettingSpan = Duration
  where 1 <= it.ms() <= allowance.longest_setting_ms, "has to be from 1ms to a year"

type Span = Duration where it >= 0s, "can't be negative"

Polite is cli.Cli
Init is cli.Cli
Read is cli.Cli { kind as "-k --kind KIND", patience as "--patience TIME" }
Maintain is cli.Cli { job as "--job NAME", limit as "--limit TIME" }
Keep is cli.Cli

const gave_up: u8 = 75         // This is EX_TEMPFAIL, which means that a later try may work.
const reached_limit: u8 = 124  // This is what timeout(1) gives.
const own_failure: u8 = 125

fn run(request: Polite) -> u8 {
  match request {
    :init(folder, options) => init(folder.path(), options)
    :read(folder, command, options) =>
      return exit_code_for(reader.read(folder.path(), options.kind, options.patience, command))
    :maintain(folder, command, options) => return match maintenance.maintain(
      folder.path(),
      Job { words: command, name: options.job, limit: options.limit?.micros() },
      options.patience,
    ) {
      :ran(:ended(ending)) | :delegated(ending) => exit_code_for(ending)
      :ran(:reached_limit) => reached_limit
      :gave_up => gave_up
      :stopped(signal) => {
        Signals.exit_with_signal(signal)
        signal.exit_code()
      }
    }
    :status(folder) => status.print(folder.path())
    :keep(folder, command, options) => {
      wrapper = if options.wrapper is some(name) { records.Reader.parse(name) } else { none }
      return exit_code_for(reader.keep(folder.path(), wrapper, options.pipe, command))
    }
  }

  0
}

fn init(folder: Path, options: Init) {
  books = Ledger.create(folder)
  policy = books.change_policy(folder, options.allowance?.ms(), options.window?.ms())
  Console.print("allowance: {reports.describe_policy(policy)}")
}

fn exit_code_for(ending: commands.Ending) -> u8 {
  match ending {
    :exited(code) => code
    :killed(signal) => {
      // A shell only stops its script at Ctrl-C if the command ends by that signal.
      if signal is :int { Signals.exit_with_signal(signal) }
      signal.exit_code()
    }
  }
}

fn main() -> u8 {
  request = cli.read<Polite>("polite") catch e { return cli.report(e) }
  run(request) catch e {
    match e {
      commands.CannotRun(failure) =>
        io.report(failure.exit_code(), "polite: can't run {failure.program}: {failure.reason}")
      nesting.InsideMaintenance(_) => io.report(
        own_failure,
        "polite: this is part of the folder's maintenance, and would wait for itself",
      )
      patience.GaveUp(_) => io.report(gave_up, "polite: gave up waiting")
      ledger.BadPolicy(bad) => io.report(own_failure, "polite: {bad.file} is damaged: {bad.why}")
      io.Error(failure) if failure.reason is :missing and failure.path.contains(".polite") =>
        io.report(own_failure, "polite: {failure}, so run polite init first")
      io.Error(failure) => io.report(own_failure, "polite: {failure}")
      system.FsError(reason) => io.report(own_failure, "polite: can't pass on the lock: {reason}")
    }
  }
}
