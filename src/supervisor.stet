// Runs maintenance, and stays with it until the last of its processes has gone. They have the
// folder's lock among their descriptors, so it lasts as long as they do even if this one is killed.
//
// The library starts the command through a tracker, which `ps` shows as stet-exec. That passes
// signals to the whole tree of processes, and stops any that the command leaves behind.
import exec
import sockets
import tasks
import unix
import ./children
import ./commands { CannotRun, Ending, Words }
import ./deputy { Echoes }
import ./descriptors { Run }
import ./folder_lock
import ./nesting
import ./notices { Notices }
import ./orphans { Orphans }
import ./processes
import ./records { Ticket }
import ./timer { Timer }
import ./times

// How long a process that maintenance left behind has to end by itself, and again after SIGTERM.
const leftover_grace = 2s

// How long maintenance has between SIGTERM and SIGKILL, if it keeps trying to use the terminal.
const terminal_grace = 2s

// A start gets at least this long, however little is left of the job's limit.
const shortest_time_to_start = 2s

// How often to look for a process of maintenance that's waiting for the terminal.
const terminal_look_interval = 1s

// How often to look for new orphans while maintenance is being stopped without its tracker.
const orphan_look_interval = 50ms

// Runs maintenance as a tree of processes, which has the lock until all of them are gone. So no
// part of it can overlap a reader, and no part can stay behind and keep the readers out.
//
// It's passed the requests to stop that arrive in `stops`, and the signals that `timer` calls for.
// Every other process below this one is taken for part of it, which maintenance.maintain sees to.
pub fn run_maintenance(
  words: Words,
  lock: folder_lock.Exclusive,
  ticket: Ticket,
  edit timer: Timer,
  stops: sockets.SignalQueue,
  edit notices: Notices,
) -> Ending {
  descriptor = lock.lend()
  lent = Run.lending([descriptor.id()])
  adopted = Orphans.adopt()

  // Ctrl-Z is dropped, since readers would wait for as long as maintenance was suspended.
  sockets.receive_signals([:tstp], _ => {
    tree = start_tree(words, lent, ticket, timer) catch e {
      if not may_have_begun(e, adopted, edit timer, edit notices) { fail e }
      watch_orphans(adopted, stops, none, edit timer, edit notices)
      return Ending.killed(:kill)
    }

    end = watch_tree(tree, stops, edit timer, edit notices)
    had_leftovers = Exec.killed_leftovers(tree)
    if had_leftovers and not timer.has_run_out() { report_leftovers(adopted, edit notices) }

    match end {
      :exited(code) => {
        // The tracker gives up on a process that it can't kill, but readers still have to wait.
        if had_leftovers or timer.limit is not none {
          watch_orphans(adopted, stops, none, edit timer, edit notices)
        }

        Ending.exited(code)
      }
      :killed(number, late_stop) => {
        // It may be the tracker that was killed, and the rest runs on.
        watch_orphans(adopted, stops, late_stop, edit timer, edit notices)
        commands.killed_by(number)
      }
    }
  })
}

fn start_tree(words: Words, lent: Run, ticket: Ticket, timer: Timer) -> exec.Child {
  options = exec.Start {
    ..children.in_our_place(lent),
    input: if Terminal.is_terminal(:input) { :discard } else { :inherit },
    group: :tree(leftover_grace),
    ends_group: :after(leftover_grace),
    parent_death_signal: :term,
    env: [nesting.marker_for(ticket)],
  }

  // A start that's held up, as by a frozen tracker, kills the whole tree when its time is up.
  time_to_start = max(timer.time_to_kill(times.now()), shortest_time_to_start)
  tree = tasks.limit_waits(time_to_start, () => children.start(words, options))
  Exec.defer_reaping(tree, true)  // This lets us ask about leftovers after it has ended.
  tree
}

// Whether the command may be running although its start failed. If the start was held up until it
// was time to kill the job, then the job has reached its limit.
fn may_have_begun(
  failure: CannotRun,
  adopted: Orphans,
  edit timer: Timer,
  edit notices: Notices,
) -> Bool {
  if timer.time_to_kill(times.now()) == 0s { keep_to_limit([], edit timer, edit notices) }

  // A tracker that's killed before it can say that the command has begun gives no particular
  // reason. After any other failure, the only orphan is the tracker, as it exits.
  timer.has_run_out() or (failure.reason is :other and not adopted.running().is_empty())
}

// `late_stop` is a request to stop that came too late for the tree.
type TreeEnd = exited(u8) | killed(number: Int, late_stop: unix.SignalKind?)

// Until the tree ends, passes it the requests to stop, and keeps it to its limit and off the
// terminal.
fn watch_tree(
  tree: exec.Child,
  stops: sockets.SignalQueue,
  edit timer: Timer,
  edit notices: Notices,
) -> TreeEnd {
  var echoes = Echoes.new(), terminal = TerminalWatch {}
  loop {
    var pause = terminal_look_interval
    if not Exec.has_ended(tree) {
      keep_to_limit([tree.id()], edit timer, edit notices)
      pause = timer.pause(times.now(), pause)
    }

    (change, stop) = tasks.race(() => Exec.wait(tree), () => stops.next(wait: pause))
    match change {
      :exited(code) => return :exited(u8(code))
      :killed(number) => return :killed(number, stop)
      :stopped(number) => if processes.is_terminal_stop(number) { terminal.is_wanted = true }
      :timed_out | :canceled => {}
      :closed | :malformed => panic("nothing else waits for the command")
    }

    if stop is some(kind) and not echoes.is_echo(kind) { children.signal_tree(tree, kind) }
    terminal.stop_if_wanted(tree, edit notices)
  }
}

// A process that uses the terminal is suspended, and readers would wait for it for good.
// `is_wanted` says that the command's first process was, and `kill_at` is set once it has had TERM.
type TerminalWatch { is_wanted: Bool = false, kill_at: MonotonicTime? = none }

fn TerminalWatch.stop_if_wanted(edit self, tree: exec.Child, edit notices: Notices) {
  // We're only told when the command's first process stops, so the rest are looked for.
  if not @is_wanted and not processes.any_wants_terminal() { return }
  if @kill_at is some(deadline) {
    if Clock.monotonic() >= deadline { children.signal_tree(tree, :kill) }
  } else {
    notices.say("maintenance can't use the terminal, so it's being stopped")
    children.signal_tree(tree, :term)
    @kill_at = Clock.monotonic() + terminal_grace
    @is_wanted = false
  }
}

fn report_leftovers(adopted: Orphans, edit notices: Notices) {
  fate = if adopted.running().is_empty() { "they were stopped" } else { "they can't be stopped" }
  notices.say("maintenance left processes running, and {fate}")
}

// We can't tell orphaned maintenance from the other processes that it has left behind, so we wait
// for all of them. None is reaped until the end, so that a group can be signaled through its leader
// even once that has ended.
fn watch_orphans(
  adopted: Orphans,
  stops: sockets.SignalQueue,
  late_stop: unix.SignalKind?,
  edit timer: Timer,
  edit notices: Notices,
) {
  var taken = List<exec.ChildId>(), unsent = List<unix.SignalKind>()
  if late_stop is some(kind) { unsent.push(kind) }
  loop {
    running = copy taken.first_where(orphan => not Exec.has_ended(orphan))
    found = adopted.all()
    for pid in found {
      :ok(orphan) = take Exec.take_adopted(pid) else continue
      if timer.has_run_out() { children.signal_tree(orphan, :term) }
      taken.push(orphan.into_id())
    }

    if running is none and found.is_empty() { return }

    // Processes that keep handing over to new ones may never be seen running.
    keep_to_limit(taken, edit timer, edit notices)
    watched = running else continue
    children.pass_on(watched, edit unsent)
    pause =
      timer.pause(times.now(), if timer.has_run_out() { orphan_look_interval } else { forever })
    (_, stop) = tasks.race(() => Exec.wait_without_reaping(watched), () => stops.next(wait: pause))
    if stop is some(kind) { unsent.push(kind) }
  }
}

// Only call this while maintenance is still running.
fn keep_to_limit(trees: [exec.ChildId], edit timer: Timer, edit notices: Notices) {
  kind = timer.take_signal(times.now()) else return
  for tree in trees { children.signal_tree(tree, kind) }
  if kind is :term and timer.limit is some(limit) {
    notices.say("maintenance is being stopped at its limit of {times.show(limit)}")
  }
}
