// Runs the user's commands, with the folder's lock among their descriptors. So the lock lasts as
// long as they do, even if this program is killed.
import exec
import sockets
import system
import tasks
import unix
import ./folder_lock

// Well above the descriptors that scripts redirect, as with `exec 3<file`, which would close ours.
const first_lent_descriptor = 100

pub type Words = List<Text> where it.size > 0, "a command is needed after --"
pub type Ending = exited(u8) | killed(unix.SignalKind)
pub data CannotRun { program: Text, reason: system.FsError }

// These are the codes that a shell gives.
pub fn CannotRun.exit_code(self) -> u8 {
  if @reason is :missing { 127 } else { 126 }
}

// Runs a reader as if there were no wrapper: in our process group, with our streams and terminal.
pub fn run_reader(words: Words, lock: folder_lock.Shared) -> Ending {
  descriptor = lock.lend()
  options = exec.Start {
    input: :inherit,
    output: :inherit,
    error: :inherit,
    group: :inherit,
    passes_inherited_fds: true,
    extra_fds: [descriptor.id()],
    first_extra_fd: first_lent_descriptor,
  }

  sockets.receive_signals([:term, :hup, :usr1, :usr2, :int, :quit], signals => {
    // If the wrapper were to take the command down with it, the command's own children might go on
    // reading with nobody holding the lock.
    child = match exec.start_detached(command_of(words), options) {
      :started(started) => started
      :not_runnable => fail CannotRun { program: words[0], reason: :invalid }
      :failed(reason) => fail CannotRun { program: words[0], reason }
    }

    loop {
      (ended, signal) = tasks.race(() => exec.wait_for_end(child), () => signals.next())
      match ended {
        :exited(code) => return Ending.exited(u8(code))
        :killed(number) => return killed_by(number)
        :gone => panic("nothing else waits for the command")
        :timed_out => {}
      }

      // A terminal sends Ctrl-C and Ctrl-\ to the whole group, so the command has had those.
      if signal is some(kind) and kind is not :int | :quit { _ = Exec.signal(child, kind, false) }
    }
  })
}

fn command_of(words: Words) -> exec.Command { exec.any_program(words[0], words[1..]) }

fn killed_by(number: Int) -> Ending {
  if unix.SignalKind.of_number(number) is some(kind) { return :killed(kind) }
  :exited(u8(128 + number))
}
