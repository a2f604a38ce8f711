// Starts and signals this program's own children, which no other module can do.
import exec
import unix
import ./commands { CannotRun, Words }
import ./descriptors { Run }

pub const this_program = "/proc/self/exe"

// The options for a child that runs as if this program weren't there: in our process group, with
// our streams, terminal and inherited descriptors. It also gets any that are `lent`.
pub fn in_our_place(lent: read Run? = none) -> exec.Start {
  options = exec.Start {
    input: :inherit,
    output: :inherit,
    error: :inherit,
    group: :inherit,
    passes_inherited_fds: true,
  }

  run = lent else return options
  exec.Start { ..options, extra_fds: run.ids, first_extra_fd: run.first }
}

// Starts a child that doesn't outlive this program.
pub fn start(words: Words, options: exec.Start) -> exec.Child {
  match exec.start(command_of(words), options) {
    :started(child) => child
    :not_runnable => fail CannotRun { program: words[0], reason: :invalid }
    :failed(reason) => fail CannotRun { program: words[0], reason }
  }
}

// Starts one that carries on if this program is killed.
pub fn start_detached(words: Words, options: exec.Start) -> exec.ChildId {
  match exec.start_detached(command_of(words), options) {
    :started(child) => child
    :not_runnable => fail CannotRun { program: words[0], reason: :invalid }
    :failed(reason) => fail CannotRun { program: words[0], reason }
  }
}

// Fails if there's no such program, and starts nothing.
pub fn check_runnable(words: Words) {
  exec.check_exists(command_of(words)) catch reason { fail CannotRun { program: words[0], reason } }
}

fn command_of(words: Words) -> exec.Command { exec.any_program(words[0], words[1..]) }

// Signals the child, and none of its descendants.
pub fn signal(child: exec.ChildId, kind: unix.SignalKind) { _ = Exec.signal(child, kind, false) }

// Passes these on in order. Any that come too late for the child are left in `unsent`.
pub fn pass_on(child: exec.ChildId, edit unsent: List<unix.SignalKind>) {
  while not unsent.is_empty() and not Exec.has_ended(child) { signal(child, unsent.remove(0)) }
}

// A stopped process only acts on a signal once it's continued. An orphan may lead no group.
pub fn signal_tree(child: exec.Child, kind: unix.SignalKind) {
  for each in [kind, :cont] {
    if Exec.signal(child, each, true) is :failed(:invalid) { signal(child.id(), each) }
  }
}
