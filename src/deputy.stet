// `maintain` adopts what its command orphans, and can't tell those from any other orphans that come
// to it. So if others could, as after a script's `exec`, it hands all its work to a deputy: a
// second copy of this program, which starts with no children. The first copy is then its principal.
import exec
import io
import sockets
import tasks
import unix
import ./children
import ./commands { Ending }
import ./orphans
import ./times { Micros }

// The principal passes a signal on well within this time.
const echo_time: Micros = 200_000

// Runs our own command line in a deputy, and passes it these signals until it ends. It's killed if
// we are.
pub fn delegate(stops: List<unix.SignalKind>) -> Ending {
  sockets.receive_signals(stops + [:chld], signals => {
    child = start()
    loop {
      (ended, signal) = tasks.race(() => exec.wait_for_end(child), () => signals.next())
      if commands.ending_of(ended) is some(ending) { return ending }
      match signal {
        some(:chld) => orphans.reap()
        some(kind) => children.signal(child.id(), kind)
        none => {}
      }
    }
  })
}

// If it can't be started, that's our own failure and not the command's.
fn start() -> exec.Child {
  words: commands.Words = [children.this_program] + Env.args().map(word => "{word}")
  children.start(words, children.in_our_place()) catch e {
    fail io.error("/proc/self/exe", e.reason)
  }
}

// The process that the administrator started, if this is its deputy.
pub fn principal() -> Int? {
  if Process.program_name() is :ok(name) and name == children.this_program {
    return Process.identity().parent
  }

  none
}

// A deputy hears a signal twice if it's sent to the whole process group, as Ctrl-C is.
pub type Echoes { is_deputy: Bool, last_heard: (unix.SignalKind, Micros)? = none }

pub fn Echoes.new() -> Echoes { Echoes { is_deputy: principal() is not none } }

pub fn Echoes.is_echo(edit self, kind: unix.SignalKind) -> Bool {
  if not @is_deputy { return false }
  now = times.now()
  if @last_heard.take() is some((last, at)) and last == kind and now < at + echo_time {
    return true
  }

  @last_heard = (kind, now)
  false
}
