// An attempt whose administrator was killed. Nobody saw it die, so it ends when the first reader
// gets in afterward, or when an administrator finds it with nobody still waiting.
import ./folder_lock
import ./gate
import ./ledger { Ledger }
import ./records { Charge, Closure }
import ./times

// A reader who has the lock knows that no dead attempt's job is left to hold anyone back.
pub fn note_ended(books: Ledger, _lock: folder_lock.Shared) {
  // An attempt is never said to have ended at a time when it may still have been alive.
  claim before Ledger.mark_ended(_, closure, at) {
    last Ledger.is_held(_, asked) returned false
      and asked == closure.ticket
      and after Ledger.is_held(_, _) returned _ { times.now called }
      and last times.now returned now
      and at == now
  }

  for closure in books.closures() {
    // An attempt that ends by itself removes its closure before it lets go of its ticket.
    if books.is_held(closure.ticket) or not books.closures().has(closure) { continue }

    // An end that seems to be in the future is from before the machine last started.
    ends = books.end_times(closure)
    now = times.now()
    if not ends.any(end => end <= now) { books.mark_ended(closure, now) }
  }
}

// What the attempt owes if it's found now.
pub fn owed(books: Ledger, closure: Closure) -> Charge {
  claim if succeeds {
    result.ticket == closure.ticket
      and last Ledger.arrivals(_, queued_for) returned arrivals
      and queued_for == closure
      and last Ledger.end_times(_, ended_for) returned ends
      and ended_for == closure
      and last times.now returned now
      and after Ledger.arrivals(_, _) returned _ { times.now called }
      and (result.ended == now or ends.has(result.ended))
      and result.ended <= now
      and ends.all(end => result.ended <= end)
      and result.cost == min(gate.total_wait(arrivals, result.ended), 1 << 53)
  }

  arrivals = books.arrivals(closure)
  first_end = books.end_times(closure).min()
  now = times.now()
  gate.charge(closure, arrivals, min(first_end else now, now))
}

// Whether readers are still queued behind the attempt's job, which can outlast its administrator.
pub fn is_holding_readers_back(folder: Path, books: Ledger, closure: Closure) -> Bool {
  claim if succeeds and not result {
    any folder_lock.try_shared(tried) returned some(_) { identical(tried, folder) }
      or any Ledger.arrivals(_, asked) returned queue {
        asked == closure and queue.all(arrival => arrival.departure is not none)
      }
      or any Ledger.end_times(_, asked) returned ends { asked == closure and not ends.is_empty() }
  }

  books.arrivals(closure).any(arrival => arrival.departure is none)
    and books.end_times(closure).is_empty()
    and folder_lock.try_shared(folder) is none
}
