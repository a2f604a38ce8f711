// Runs maintenance, and stays with it until the last of its processes has gone. They have the
// folder's lock among their descriptors, so it lasts as long as they do even if this one is killed.
import exec
import sockets
import tasks
import unix
import ./children
import ./commands { Ending, Words }
import ./deputy { Echoes }
import ./descriptors { Run }
import ./folder_lock
import ./nesting
import ./notices { Notices }
import ./orphans { Orphans }
import ./processes
import ./records { Ticket }
import ./timer { Timer }
import ./times

// How long a process that maintenance left behind has to end by itself, and again after SIGTERM.
const leftover_grace = 2s

// How often to look for a process of maintenance that's waiting for the terminal.
const terminal_look_interval = 1s

// How often to look for new orphans while maintenance is being stopped without its tracker.
const orphan_look_interval = 50ms

// Runs maintenance as a tree of processes, which has the lock until all of them are gone. So no
// part of it can overlap a reader, and no part can stay behind and keep the readers out.
//
// It's passed the requests to stop that arrive in `stops`, and the signals that `timer` calls for.
// Every other process below this one is taken for part of it, which maintenance.maintain sees to.
pub fn run_maintenance(
  words: Words,
  lock: folder_lock.Exclusive,
  attempt: Ticket,
  edit timer: Timer,
  stops: sockets.SignalQueue,
  edit notices: Notices,
) -> Ending {
  descriptor = lock.lend()
  lent = Run.lending([descriptor.id()])
  adopted = Orphans.adopt()

  // Ctrl-Z is dropped, since readers would wait for as long as maintenance was suspended.
  sockets.receive_signals([:tstp], _ => {
    var unsent = List<unix.SignalKind>()

    // A start that's held up, as by a frozen tracker, kills the whole tree when its time is up.
    time_to_start = max(timer.time_to_kill(times.now()), leftover_grace)
    child = tasks.limit_waits(time_to_start, () => start_tree(words, lent, attempt)) catch e {
      if timer.time_to_kill(times.now()) == 0s { keep_to_limit([], edit timer, edit notices) }

      // It has begun after all, if its tracker was killed before it could say so. That gives no
      // particular reason. After any other failure, the only orphan is the tracker, as it exits.
      if not timer.has_run_out() and (e.reason is not :other or adopted.running().is_empty()) {
        fail e
      }

      watch_orphans(adopted, stops, edit unsent, edit timer, edit notices)
      return Ending.killed(:kill)
    }

    Exec.defer_reaping(child, true)  // This lets us ask about leftovers after it has ended.
    var wants_terminal = false, kill_at: MonotonicTime? = none, echoes = Echoes.new()
    loop {
      var pause = terminal_look_interval
      if not Exec.has_ended(child) {
        keep_to_limit([child.id()], edit timer, edit notices)
        pause = timer.pause(times.now(), pause)
      }

      (change, signal) = tasks.race(() => Exec.wait(child), () => stops.next(wait: pause))
      had_leftovers = change is :exited(_) | :killed(_) and Exec.killed_leftovers(child)
      if had_leftovers and not timer.has_run_out() {
        fate = if adopted.running().is_empty() {
          "they were stopped"
        } else {
          "they can't be stopped"
        }

        notices.say("maintenance left processes running, and {fate}")
      }

      match change {
        :exited(code) => {
          // The tracker gives up on a process that it can't kill, but readers still have to wait.
          if had_leftovers or timer.limit is not none {
            watch_orphans(adopted, stops, edit unsent, edit timer, edit notices)
          }

          return Ending.exited(u8(code))
        }
        :killed(number) => {
          // It may be the process that tracks the tree that was killed, and the rest runs on.
          if signal is some(kind) { unsent.push(kind) }
          watch_orphans(adopted, stops, edit unsent, edit timer, edit notices)
          return commands.killed_by(number)
        }
        :stopped(number) => if processes.is_terminal_stop(number) { wants_terminal = true }
        :timed_out | :canceled => {}
        :closed | :malformed => panic("nothing else waits for the command")
      }

      if signal is some(kind) and not echoes.is_echo(kind) { children.signal_tree(child, kind) }

      // We're only told when the command's first process stops, so the rest are looked for.
      if not wants_terminal and not processes.any_wants_terminal() { continue }
      if kill_at is some(deadline) {
        if Clock.monotonic() >= deadline { children.signal_tree(child, :kill) }
      } else {
        notices.say("maintenance can't use the terminal, so it's being stopped")
        children.signal_tree(child, :term)
        kill_at = Clock.monotonic() + leftover_grace
        wants_terminal = false
      }
    }
  })
}

// Only call this while maintenance is still running.
fn keep_to_limit(trees: [exec.ChildId], edit timer: Timer, edit notices: Notices) {
  kind = timer.take_signal(times.now()) else return
  for tree in trees { children.signal_tree(tree, kind) }
  if kind is :term and timer.limit is some(limit) {
    notices.say("maintenance is being stopped at its limit of {times.show(limit)}")
  }
}

fn start_tree(words: Words, lent: Run, attempt: Ticket) -> exec.Child {
  children.start(words, exec.Start {
    ..children.in_our_place(lent),
    input: if Terminal.is_terminal(:input) { :discard } else { :inherit },
    group: :tree(leftover_grace),
    ends_group: :after(leftover_grace),
    parent_death_signal: :term,
    env: [nesting.marker_for(attempt)],
  })
}

// We can't tell orphaned maintenance from the other processes that it has left behind, so we wait
// for all of them. None is reaped until the end, so that a group can be signaled through its leader
// even once that has ended.
fn watch_orphans(
  adopted: Orphans,
  signals: sockets.SignalQueue,
  edit unsent: List<unix.SignalKind>,
  edit timer: Timer,
  edit notices: Notices,
) {
  var taken = List<exec.ChildId>()
  loop {
    running = copy taken.first_where(orphan => not Exec.has_ended(orphan))
    found = adopted.all()
    for pid in found {
      :ok(orphan) = take Exec.take_adopted(pid) else continue
      if timer.has_run_out() { children.signal_tree(orphan, :term) }
      taken.push(orphan.into_id())
    }

    if running is none and found.is_empty() { return }

    // Processes that keep handing over to new ones may never be seen running.
    keep_to_limit(taken, edit timer, edit notices)
    watched = running else continue
    children.pass_on(watched, edit unsent)
    pause =
      timer.pause(times.now(), if timer.has_run_out() { orphan_look_interval } else { forever })
    (_, signal) =
      tasks.race(() => Exec.wait_without_reaping(watched), () => signals.next(wait: pause))
    if signal is some(kind) { unsent.push(kind) }
  }
}
