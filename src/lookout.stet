// How a queued reader watches the gate. If every reader kept reading the whole queue, the work
// would grow as the square of its length. A small allowance is spent before that matters. Under a
// large one, readers mostly just look to see that the attempt is still there.
import ./gate
import ./ledger { Ledger }
import ./records { Arrival, Closure, Ticket }
import ./times { Micros }

// An attempt with no more than this to spend is watched closely, and any other sparingly.
const small_allowance: Micros = 2_000_000

// How long a reader waits between looks when it's watching closely, and at any other time.
const quick_interval: Micros = 10_000
pub const slow_interval: Micros = 50_000

// Readers are processes, so they hardly come closer together than this.
const arrival_gap: Micros = 100

// A longer queue is read less often, by this much for each reader who is waiting in it.
const rest_per_reader: Micros = 1000

// The gate of the attempt with this ticket is taken to be closed until `recount_at`.
pub type Lookout { ticket: Ticket? = none, recount_at: Int = 0 }

pub fn Lookout.new() -> Lookout { Lookout {} }

// How long to wait before looking again, or none if the gate is open.
pub fn Lookout.held_for(edit self, books: Ledger, closure: Closure) -> Micros? {
  // It only says that the gate is open if it has just found it so or been told, and never hides
  // that.
  claim if succeeds {
    (result is none)
      == (last gate.closed_for(judged, _, _) returned none and judged == closure
        or Ledger.has_reached(_, closure, :reopened) returned true)
  }

  // It holds a reader back behind a job, or else for no longer than the gate was sure to stay
  // closed if nobody else came, when this attempt's queue was last read.
  claim if succeeds and result is some(time) {
    time <= 50_000
      and (Ledger.has_reached(_, closure, :job_begun) returned true
        or last gate.closed_for returned some(left) and time <= left
        or old @ticket == closure.ticket
          and last times.now returned now
          and now + time <= old @recount_at)
  }

  claim @ticket == old @ticket and @recount_at == old @recount_at
    or @ticket == closure.ticket
      and last gate.closed_for(_, _, now) returned some(left)
      and @recount_at <= now + left

  if books.has_reached(closure, :reopened) { return none }
  if closure.allowance <= small_allowance {
    watch_closely(books, closure)
  } else {
    @watch_sparingly(books, closure)
  }
}

// Adds up the queue at every look.
fn watch_closely(books: Ledger, closure: Closure) -> Micros? {
  arrivals = books.arrivals(closure)
  min(try gate.closed_for(closure, arrivals, times.now()), quick_interval)
}

// Only adds up the queue when the last sum can no longer be trusted.
fn Lookout.watch_sparingly(edit self, books: Ledger, closure: Closure) -> Micros? {
  // There's no need to judge the gate once the job has the lock.
  if books.has_reached(closure, :job_begun) { return slow_interval }

  trusted_for = @recount_at - times.now()
  if @ticket == closure.ticket and trusted_for > 0 { return min(trusted_for, slow_interval) }

  arrivals = books.arrivals(closure)
  now = times.now()
  time_left = try gate.closed_for(closure, arrivals, now)
  @ticket = closure.ticket
  @recount_at = now + min(time_left, time_to_recount(closure, arrivals, now, time_left))
  min(time_left, slow_interval)
}

// Newcomers bring the gate's opening forward. But it stays closed for as long as neither they nor
// those who are already waiting can have spent half of what's left.
fn time_to_recount(closure: Closure, arrivals: [Arrival], now: Micros, time_left: Micros) -> Int {
  // Those who are waiting need `time_left` at least to spend it all, and they spend at a steady
  // rate.
  half_spent_by_queue = time_left / 2

  // In a time t, at most t / arrival_gap newcomers come, and they wait t / 2 on average. That's
  // t * t / (2 * arrival_gap) in all, which reaches unspent / 2 when t * t = unspent * arrival_gap.
  unspent = closure.allowance - gate.waited(arrivals, now)
  half_spent_by_newcomers = (unspent * arrival_gap).isqrt()

  // A reader rests for this long even if that isn't safe, so a sudden crowd can make it late.
  rest = max(gate.still_waiting(arrivals, now) * rest_per_reader, slow_interval)
  max(min(half_spent_by_queue, half_spent_by_newcomers), rest)
}
