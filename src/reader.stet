// How a reader gets in, and is recorded while it's there. Trouble with the records, such as a full
// disk, never stops a reader: it gets a warning, and runs under the folder's lock all the same.
import exec
import io
import net
import unix
import ./commands
import ./dead
import ./folder_lock
import ./forecast
import ./gate
import ./keeper
import ./ledger { Ledger }
import ./lookout { Lookout }
import ./nesting
import ./patience { GaveUp, Patience }
import ./records { Arrival, Closure, Kind, Reader, Ticket, Visit }
import ./times { Micros }

// A reader's record, and the descriptor that keeps its ticket held.
type Presence { reader: Reader, held: ledger.Held, descriptor: net.Conn }

// Fails with GaveUp if the reader isn't in within `longest_wait`.
pub fn read(
  folder: Path,
  kind: Kind,
  longest_wait: Duration?,
  words: commands.Words,
) -> commands.Ending {
  // A reader only goes around the gate if the records can't be used.
  claim before keeper.run_reader(_, _, _, _) {
    enter returned _ or Ledger.open failed _ or enter failed _
  }

  claim never uses folder_lock.try_shared except [enter]
  claim before folder_lock.wait_for_shared(_) {
    Ledger.open failed _ or enter failed _ or sign_in failed _
  }

  // A reader who gives up runs nothing, and adds no visit.
  claim before keeper.run_reader(_, _, _, _) {
    give_up never failed GaveUp(_) and folder_lock.wait_for_shared never failed _
  }

  claim if fails GaveUp(_) {
    keeper.run_reader never called and Ledger.add_visit never called
  }

  // Its patience counts from before it first looks, and isn't asked about once its command has
  // begun.
  claim before enter(_, _, given) {
    given.limit == longest_wait
      and times.now.calls.size == 1
      and last times.now returned now
      and given.began == now
  }

  claim before Patience.time_left(asked, _) {
    keeper.run_reader never called and asked.limit == longest_wait
  }

  // If it can't be recorded, it waits for the lock for just what's left of that same patience.
  claim before folder_lock.wait_for_shared(_, longest) {
    last Patience.time_left(asked, at) returned left
      and longest == left
      and last times.now returned now
      and at == now
      and every enter(_, _, given) failed _ { given == asked }
  }

  patience = Patience { began: times.now(), limit: longest_wait }
  lock = enter(folder, Ledger.open(folder), patience) catch io.Error(e) {
    return read_unrecorded(folder, patience, words, e)
  }

  // The maintenance that it waited for may have replaced the records.
  books = Ledger.open(folder) catch e { return read_unrecorded(folder, patience, words, e) }
  dead.note_ended(books, lock) catch e {
    io.print_error("polite: can't record that a killed attempt is over: {e}")
  }

  presence = sign_in(books, kind, times.now(), none) catch e {
    return read_unrecorded(folder, patience, words, e)
  }

  brief = [exec.path_argument(folder), "--wrapper={presence.reader.name()}"]
  (ending, ended) = keeper.run_reader(words, lock, presence.descriptor.id(), brief)
  _ = take lock
  sign_out(books, presence, ended) catch e { warn(e) }
  ending
}

// Such a reader ignores the gate, since nobody would count its waiting.
fn read_unrecorded(
  folder: Path,
  patience: Patience,
  words: commands.Words,
  why: io.Error,
) -> commands.Ending {
  lock = folder_lock.wait_for_shared(folder, patience.time_left(times.now())) catch GaveUp(e) {
    warn(why)
    fail e
  }

  warn(why)
  keeper.run_reader(words, lock, none, [exec.path_argument(folder)]).0
}

// The keeper has a lock and a record of its own, so that it needs nothing that it inherited. It
// doesn't stop at the gate, since its wrapper is in the folder already.
pub fn keep(folder: Path, wrapper: Reader?, pipe: Int, words: commands.Words) -> commands.Ending {
  lock = folder_lock.wait_for_shared(folder)
  reader = wrapper else return keeper.keep(words, lock, none, pipe)
  (books, presence) = {
    opened = Ledger.open(folder)
    signed = sign_in(opened, reader.kind, reader.started, reader.ticket)
    (opened, signed)
  } catch e {
    warn(e)
    return keeper.keep(words, lock, none, pipe)
  }

  ending = keeper.keep(words, lock, presence.descriptor.id(), pipe)
  _ = take lock
  withdraw(books, presence) catch e { warn(e) }
  ending
}

fn warn(why: io.Error) { io.print_error("polite: this reader isn't recorded: {why}") }

// These say what `enter` has seen and done so far.
spec fn has_seen_open(ticket: Ticket) -> Bool {
  any Lookout.held_for(_, _, closure) returned none { closure.ticket == ticket }
}

spec fn has_joined(ticket: Ticket) -> Bool {
  any Ledger.join_queue(_, closure) returned _ { closure.ticket == ticket }
}

spec fn has_just_found_gate_closed() -> Bool {
  last Lookout.held_for returned some(_)
    and after Ledger.live_closure(_) returned _ { Lookout.held_for called }
}

spec fn has_just_found_lock_taken() -> Bool {
  folder_lock.try_shared returned none
    and after Ledger.live_closure(_) returned _ { folder_lock.try_shared called }
}

spec fn has_just_asked(patience: Patience) -> Bool {
  last Patience.pause(asked, _, _) returned _
    and asked == patience
    and after Ledger.live_closure(_) returned _ { Patience.pause called }
}

// Waits at the gate while it's closed, and then for any maintenance that's running. Either wait
// puts the reader in the attempt's queue, so that the allowance is charged for it.
fn enter(folder: Path, take opened: Ledger, patience: Patience) -> folder_lock.Shared {
  // It stays behind a closed gate: it only tries the lock if there's no attempt, or that attempt's
  // gate has opened.
  claim before folder_lock.try_shared(_) {
    last Ledger.live_closure returned found
      and if found is some(closure) {
        has_seen_open(closure.ticket) or last times.now returned now and now >= closure.reopens_by
      }
      and after times.sleep(_) returned _ { Ledger.live_closure called }
  }

  // It's the live attempt's gate that it watches, and it judges that by the attempt's own queue and
  // the time, both read afresh.
  claim before Lookout.held_for(_, _, closure) {
    last Ledger.live_closure returned some(live)
      and live == closure
      and last times.now returned now
      and now < closure.reopens_by
  }

  claim before gate.closed_for(closure, arrivals, now) {
    last Ledger.live_closure returned some(live)
      and live == closure
      and last Ledger.arrivals(_, asked) returned queue
      and asked == closure
      and queue == arrivals
      and last times.now returned time
      and time == now
      and after Ledger.live_closure(_) returned _ { Ledger.arrivals called and times.now called }
  }

  claim never uses Ledger.arrivals except [Lookout.held_for]

  // It's in an attempt's queue before it waits for that attempt at all.
  claim before times.sleep(_) {
    last Ledger.live_closure returned found
      and if found is some(closure) { has_joined(closure.ticket) }
  }

  // If it gets in past an attempt that it queued for, it tries to record that, and not before.
  claim if succeeds {
    Ledger.pass_queue called
      or not (last Ledger.live_closure returned some(closure)
        and last Ledger.join_queue(_, joined) returned _
        and joined.ticket == closure.ticket)
  }

  claim before Ledger.pass_queue(_, _, _) { folder_lock.try_shared returned some(_) }

  // It's only counted if it's held back, and not again at each look.
  claim before Ledger.join_queue(_, closure) {
    (has_just_found_gate_closed() or has_just_found_lock_taken())
      and not (last Ledger.join_queue(_, joined) returned _ and joined.ticket == closure.ticket)
  }

  // It passes an open gate. It only sleeps for as long as its lookout says, or if the lock is
  // taken, and then looks again within 50ms.
  claim before times.sleep(time) {
    time <= 50_000
      and (has_just_found_lock_taken()
        or has_just_found_gate_closed()
          and last Lookout.held_for returned some(left)
          and time <= left)
  }

  claim before find_closure(_, _, _) {
    folder_lock.try_shared never returned some(_)
      and (Ledger.live_closure never called
        or has_just_found_gate_closed()
        or has_just_found_lock_taken())
  }

  // It never sleeps past its patience, going by a time that was read since it last looked.
  claim before times.sleep(time) {
    has_just_asked(patience) and last Patience.pause returned some(pause) and time == pause
  }

  // It only gives up once that has run out, and it has just been held back.
  claim if fails GaveUp(_) { give_up called }
  claim before give_up(_, _, _) {
    has_just_asked(patience)
      and last Patience.pause returned none
      and (has_just_found_gate_closed() or has_just_found_lock_taken())
  }

  claim before Patience.pause(_, at, _) {
    last times.now returned now
      and at == now
      and after Ledger.live_closure(_) returned _ { times.now called }
  }

  var books = opened, place: Arrival? = none, passed: Ticket? = none, watch = Lookout.new()
  loop {
    invariant if passed is some(ticket) { has_seen_open(ticket) }
    invariant if place is some(arrival) { has_joined(arrival.attempt_ticket) }
    invariant if last Ledger.join_queue(_, joined) returned _ {
      place?.attempt_ticket == joined.ticket
    }

    live = find_closure(folder, edit books, place is not none)

    // The queue isn't read once the gate's time is up, since any number may give up on a long job.
    if live is some(closure) and passed != closure.ticket and times.now() < closure.reopens_by {
      if watch.held_for(books, closure) is some(time) {
        pause = patience.pause(times.now(), time) else give_up(books, closure, place)
        if place?.attempt_ticket == closure.ticket { times.sleep(pause) }
        join_once(books, closure, edit place)
        continue
      }

      // A gate that has opened stays open, so there's no need to ask again.
      passed = closure.ticket
    }

    if folder_lock.try_shared(folder) is some(lock) {
      if live is some(closure) { stop_waiting(books, closure, place) }
      return lock
    }

    // The job of a dead administrator can still have the lock.
    holder = live else books.closures().first()
    pause = patience.pause(times.now(), lookout.slow_interval) else give_up(books, holder, place)
    if holder is some(closure) { join_once(books, closure, edit place) }
    times.sleep(pause)
  }
}

// The closure of the attempt that's under way. One that the reader has waited for may have replaced
// the records, or removed them, and it then goes on to the new ones.
fn find_closure(folder: Path, edit books: Ledger, has_waited: Bool) -> Closure? {
  if not has_waited { return books.live_closure() }
  found = books.live_closure() catch io.Error { reason: :missing, .. } { none }
  if found is not none { return found }
  books = Ledger.open(folder)
  books.live_closure()
}

fn join_once(books: Ledger, closure: Closure, edit place: Arrival?) {
  if place?.attempt_ticket == closure.ticket { return }
  nesting.refuse_if_part_of(closure)
  place = books.join_queue(closure)
}

// The attempt may stay alive long after this reader got in, as when its administrator is frozen.
// One that was killed is left to dead.note_ended.
fn stop_waiting(books: Ledger, closure: Closure, place: Arrival?) {
  arrival = place else return
  if arrival.attempt_ticket != closure.ticket { return }
  books.pass_queue(closure, arrival) catch e { warn_still_queued(e) }
}

fn warn_still_queued(why: io.Error) {
  io.print_error("polite: can't record that this reader has left the queue: {why}")
}

// `holder` is the closure of the attempt that's keeping the reader out, unless that's another
// program.
fn give_up(books: Ledger, holder: Closure?, place: Arrival?) -> never {
  // It tries to tell that attempt, and only leaves a place that it has in that attempt's queue.
  claim if fails GaveUp(_) and holder is some(closure) {
    Ledger.decline_queue(_, closure) returned _
      or place is some(arrival)
        and arrival.attempt_ticket == closure.ticket
        and Ledger.leave_queue(_, arrival) called
  }

  closure = holder else fail GaveUp {}
  if place is some(arrival) and arrival.attempt_ticket == closure.ticket {
    books.leave_queue(arrival) catch e { warn_still_queued(e) }
  } else {
    nesting.refuse_if_part_of(closure)
    books.decline_queue(closure)
  }

  fail GaveUp {}
}

fn sign_in(books: Ledger, kind: Kind, started: Micros, wrapper: Ticket?) -> Presence {
  held = books.take_ticket()
  descriptor = held.lend()
  reader = Reader { kind, ticket: held.ticket, pid: Process.pid(), started, wrapper }
  books.add_reader(reader)
  Presence { reader, held, descriptor }
}

fn withdraw(books: Ledger, take presence: Presence) {
  reader = copy presence.reader
  _ = take presence
  books.remove_if_gone(reader)
}

fn sign_out(books: Ledger, take presence: Presence, ended: Micros) {
  reader = copy presence.reader
  withdraw(books, presence)

  stayed = times.between(reader.started, ended)
  books.add_visit(Visit { kind: reader.kind, ticket: reader.ticket, left_on: times.date(), stayed })
  history = books.history()
  for visit in forecast.outdated(history, reader.kind, times.date()) { books.remove_visit(visit) }
}
