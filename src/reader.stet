// The wrapper that readers use. Trouble with the records, such as a full disk, never stops a
// reader: it gets a warning, and runs under the folder's lock all the same.
import io
import net
import tasks
import unix
import ./commands
import ./folder_lock
import ./forecast
import ./ledger { Ledger }
import ./records { Kind, Reader, Visit }
import ./times

const lock_poll_interval = 50ms

// A reader's record, and the descriptor that keeps its ticket held.
type Presence { reader: Reader, held: ledger.Held, descriptor: net.Conn }

pub fn read(folder: Path, kind: Kind, words: commands.Words) -> commands.Ending {
  books = Ledger.open(folder) catch e { return read_unrecorded(enter(folder), words, e) }
  lock = enter(folder)
  presence = sign_in(books, kind) catch e { return read_unrecorded(lock, words, e) }
  ending = commands.run_reader(words, lock, presence.descriptor.id())
  _ = take lock
  sign_out(books, presence) catch e { warn(e) }
  ending
}

fn read_unrecorded(
  lock: folder_lock.Shared,
  words: commands.Words,
  why: io.Error,
) -> commands.Ending {
  warn(why)
  commands.run_reader(words, lock, none)
}

fn warn(why: io.Error) { io.print_error("polite: this reader isn't recorded: {why}") }

fn enter(folder: Path) -> folder_lock.Shared {
  loop {
    if folder_lock.try_shared(folder) is some(lock) { return lock }
    _ = tasks.sleep(lock_poll_interval)
  }
}

fn sign_in(books: Ledger, kind: Kind) -> Presence {
  held = books.take_ticket()
  descriptor = held.lend()
  reader = Reader { kind, ticket: held.ticket, pid: Process.pid(), started: times.now() }
  books.add_reader(reader)
  Presence { reader, held, descriptor }
}

fn sign_out(books: Ledger, take presence: Presence) {
  reader = copy presence.reader
  _ = take presence
  books.remove_if_gone(reader)

  stayed = times.between(reader.started, times.now())
  books.add_visit(Visit { kind: reader.kind, ticket: reader.ticket, left_on: times.date(), stayed })
  history = books.history()
  for visit in forecast.outdated(history, reader.kind, times.date()) { books.remove_visit(visit) }
}
