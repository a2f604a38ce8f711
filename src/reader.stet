// The wrapper that readers use. Trouble with the records, such as a full disk, never stops a
// reader: it gets a warning, and runs under the folder's lock all the same.
import io
import net
import unix
import ./commands
import ./folder_lock
import ./forecast
import ./gate
import ./ledger { Ledger }
import ./records { Closure, Kind, Reader, Ticket, Visit }
import ./times { Micros }

const gate_poll_interval: Micros = 10_000
const lock_poll_interval: Micros = 50_000

// A reader's record, and the descriptor that keeps its ticket held.
type Presence { reader: Reader, held: ledger.Held, descriptor: net.Conn }

pub fn read(folder: Path, kind: Kind, words: commands.Words) -> commands.Ending {
  books = Ledger.open(folder) catch e { return read_unrecorded(folder, words, e) }
  lock = enter(folder, books) catch io.Error(e) { return read_unrecorded(folder, words, e) }
  presence = sign_in(books, kind) catch e { return read_unrecorded(folder, words, e) }
  ending = commands.run_reader(words, lock, presence.descriptor.id())
  _ = take lock
  sign_out(books, presence) catch e { warn(e) }
  ending
}

// Such a reader ignores the gate, since nobody would count its waiting.
fn read_unrecorded(folder: Path, words: commands.Words, why: io.Error) -> commands.Ending {
  lock = folder_lock.wait_for_shared(folder)
  warn(why)
  commands.run_reader(words, lock, none)
}

fn warn(why: io.Error) { io.print_error("polite: this reader isn't recorded: {why}") }

// Waits at the gate while it's closed, and then for any maintenance that's running. Either wait
// puts the reader in the attempt's queue, so that the allowance is charged for it.
fn enter(folder: Path, books: Ledger) -> folder_lock.Shared {
  var queued_for: Ticket? = none, passed: Ticket? = none
  loop {
    closure = books.live_closure()
    if closure is some(attempt) and passed != attempt.ticket {
      commands.refuse_if_part_of(attempt.ticket)
      if gate.closed_for(attempt, books.arrivals(attempt), times.now()) is some(time_left) {
        if queued_for == attempt.ticket { times.sleep(min(time_left, gate_poll_interval)) }
        join_once(books, attempt, edit queued_for)
        continue
      }

      // A gate that has opened stays open, so there's no need to ask again.
      passed = attempt.ticket
    }

    if folder_lock.try_shared(folder) is some(lock) { return lock }
    if closure is some(attempt) { join_once(books, attempt, edit queued_for) }
    times.sleep(lock_poll_interval)
  }
}

fn join_once(books: Ledger, attempt: Closure, edit queued_for: Ticket?) {
  if queued_for != attempt.ticket { books.join_queue(attempt) }
  queued_for = attempt.ticket
}

fn sign_in(books: Ledger, kind: Kind) -> Presence {
  held = books.take_ticket()
  descriptor = held.lend()
  reader = Reader { kind, ticket: held.ticket, pid: Process.pid(), started: times.now() }
  books.add_reader(reader)
  Presence { reader, held, descriptor }
}

fn sign_out(books: Ledger, take presence: Presence) {
  reader = copy presence.reader
  _ = take presence
  books.remove_if_gone(reader)

  stayed = times.between(reader.started, times.now())
  books.add_visit(Visit { kind: reader.kind, ticket: reader.ticket, left_on: times.date(), stayed })
  history = books.history()
  for visit in forecast.outdated(history, reader.kind, times.date()) { books.remove_visit(visit) }
}
