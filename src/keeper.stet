// Runs a reader's command, with the folder's lock among its descriptors. So the lock lasts as long
// as the command does, even if this program is killed.
//
// A command may close the descriptors that it's lent, as ssh and sudo do, and so may the processes
// that it starts. So the wrapper starts it through a keeper, which is a second copy of this
// program. If either of the two is killed, the other holds the lock until all of those end.
import exec
import io
import net
import sockets
import tasks
import unix
import ./children
import ./commands { Ending, Words }
import ./descriptors { Run }
import ./folder_lock
import ./news { News }
import ./orphans { Orphans }
import ./times { Micros }

const keeper_words: List<Text> = [children.this_program, "keep"]
const reader_signals: List<unix.SignalKind> = [:term, :hup, :usr1, :usr2, :int, :quit, :chld]

// The wrapper's part. It runs a reader as if there were no wrapper, through a keeper whose
// arguments begin with `brief`. Returns how the command ended, and when.
pub fn run_reader(
  words: Words,
  lock: folder_lock.Shared,
  ticket: net.ConnId?,
  brief: List<Text>,
) -> (Ending, Micros) {
  adopted = Orphans.adopt()
  sockets.receive_signals(reader_signals, signals => {
    var unsent = List<unix.SignalKind>()
    (pipe, keepers_end) = news.open_pipe()
    (passed, number) = Run.passing(keepers_end.id())
    keeper = start_in_our_place(
      keeper_words + brief + ["--pipe={number}", "--"] + words,
      passed,
    ) catch e {
      io.print_error("polite: this reader has no keeper: can't run {e.program}: {e.reason}")
      descriptor = lock.lend()
      lent = Run.lending(ids_of(descriptor, ticket))
      outcome = (watch(start_in_our_place(words, lent), signals, edit unsent), times.now())
      adopted.wait_for_all(signals)
      return outcome
    }

    _ = take keepers_end
    told = listen(keeper, pipe, signals, edit unsent)
    if told.ending is some(ending) { return (ending, times.now()) }

    // The keeper turns its command's signal into an exit code, except for SIGINT.
    ending =
      commands.ending_of(exec.wait_for_end(keeper)) else panic("nothing cuts this wait short")
    if ending is :exited(_) | :killed(:int) { return (ending, times.now()) }

    if orphaned_command(told, adopted) is some(command) { _ = watch(command, signals, edit unsent) }

    ended = times.now()
    adopted.wait_for_all(signals)
    (ending, ended)
  })
}

// The command of a keeper that was killed, unless it's over. If the keeper had no time to name it,
// it's only known if it's alone and can't be a stranger's, since nothing else may be signaled.
fn orphaned_command(told: News, adopted: Orphans) -> exec.ChildId? {
  if told.command is none and adopted.may_be_mixed { return none }
  pids = if told.command is some(pid) { [pid] } else { adopted.all() }
  [pid] = pids else return none
  :ok(command) = take Exec.take_adopted(pid) else return none
  command.into_id()
}

// Passes signals on to the keeper until it hangs up.
fn listen(
  keeper: exec.ChildId,
  pipe: net.Conn,
  signals: sockets.SignalQueue,
  edit unsent: List<unix.SignalKind>,
) -> News {
  var said = List<u8>()
  loop {
    children.pass_on(keeper, edit unsent)
    (heard, signal) = tasks.race(() => Net.read(pipe, edit said, 64), () => signals.next())
    match signal {
      some(:chld) if said.is_empty() => {}  // An orphan that may be the command has to be counted.
      some(kind) => take_signal(kind, edit unsent)
      none => {}
    }

    if heard is :closed | :malformed { return News.parse(said) }
  }
}

// The keeper's part. If the command leaves processes behind, the keeper lets its wrapper go,
// along with all that the wrapper's caller may be waiting for, and stays until they've ended.
pub fn keep(
  words: Words,
  lock: folder_lock.Shared,
  ticket: net.ConnId?,
  pipe_number: Int,
) -> Ending {
  // It only ends once nothing is left, and it signals nothing but the command.
  claim if succeeds {
    last Orphans.are_gone returned true
      and after start_in_our_place(_, _) returned _ { Orphans.are_gone called }
  }

  claim before start_in_our_place(_, _) { Orphans.adopt called }
  claim before Exec.signal(child, _, is_for_group) {
    not is_for_group and last start_in_our_place returned command and child == command
  }

  claim never uses Exec.take_adopted

  // It's in the caller's process group, so it catches whatever may be sent to that.
  sockets.receive_signals(unix.SignalKind.all.filter(kind => kind.can_be_received), signals => {
    pipe = descriptors.claim_inherited(pipe_number)
    descriptor = lock.lend()
    lent = Run.lending(ids_of(descriptor, ticket), pipe_number)
    adopted = Orphans.adopt()
    var unsent = List<unix.SignalKind>()
    command = start_in_our_place(words, lent)
    news.tell_command(pipe, Exec.pid(command))
    ending = watch(command, signals, edit unsent)
    if adopted.are_gone() { return ending }

    _ = take lent
    descriptors.close_inherited(pipe_number)
    news.tell_ending(pipe, ending)
    adopted.wait_for_all(signals)
    ending
  })
}

fn ids_of(lock: net.Conn, ticket: net.ConnId?) -> List<net.ConnId> {
  if ticket is some(id) { [lock.id(), id] } else { [lock.id()] }
}

// It's detached, since if we were to take a reader's command down with us, its own children might
// go on reading with nobody holding the lock.
fn start_in_our_place(words: Words, lent: Run) -> exec.ChildId {
  children.start_detached(words, children.in_our_place(lent))
}

// Passes signals on to a reader's command until it ends. Any that come too late for it are left in
// `unsent`.
fn watch(
  child: exec.ChildId,
  signals: sockets.SignalQueue,
  edit unsent: List<unix.SignalKind>,
) -> Ending {
  loop {
    children.pass_on(child, edit unsent)
    (ended, signal) = tasks.race(() => exec.wait_for_end(child), () => signals.next())
    if signal is some(kind) { take_signal(kind, edit unsent) }
    if commands.ending_of(ended) is some(ending) { return ending }
  }
}

fn take_signal(kind: unix.SignalKind, edit unsent: List<unix.SignalKind>) {
  if kind is :chld {
    orphans.reap()
  } else if reader_signals.has(kind) and not is_from_keyboard(kind) {
    unsent.push(kind)
  }
}

// A terminal sends Ctrl-C and Ctrl-\ to the whole group, so the command has had those already.
fn is_from_keyboard(kind: unix.SignalKind) -> Bool {
  kind is :int | :quit and (Terminal.is_terminal(:input) or Terminal.is_terminal(:error))
}
