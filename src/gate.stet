// When the gate is closed. Queued readers and the administrator each work this out for themselves
// from the same records, so the gate opens on time even if the administrator is frozen.
//
// `arrivals` are the readers who joined the queue, including those who have since given up or got
// in.
import ./records { Arrival, Charge, Closure, Departure }
import ./times { Micros }

pub spec fn total_wait(arrivals: [Arrival], now: Int) -> Int {
  arrivals.sum(arrival => wait_of(arrival, now))
}

spec fn wait_of(arrival: Arrival, now: Int) -> Int {
  until = if arrival.departure?.at is some(left) and left < now { left } else { now }
  if arrival.at < until { until - arrival.at } else { 0 }
}

spec fn has_left(arrival: Arrival, now: Int) -> Bool {
  arrival.departure?.at is some(left) and left <= now
}

pub spec fn is_closed(closure: Closure, arrivals: [Arrival], now: Int) -> Bool {
  total_wait(arrivals, now) < closure.allowance and now < closure.reopens_by
}

// Only those who are still in the queue add to its waiting.
proof fn grows_by_those_who_stay(arrivals: [Arrival], now: Int, time: Int) {
  require time >= 0
  claim total_wait(arrivals, now + time)
    <= total_wait(arrivals, now) + arrivals.count(arrival => not has_left(arrival, now)) * time

  if arrivals.size > 0 {
    grows_by_those_who_stay(arrivals[..arrivals.size - 1], now, time)
  }
}

// How long the readers have waited, all added together.
pub fn waited(arrivals: [Arrival], now: Micros) -> Int {
  claim result == total_wait(arrivals, now)

  arrivals.sum(arrival => max(min(arrival.departure?.at else now, now) - arrival.at, 0))
}

pub fn still_waiting(arrivals: [Arrival], now: Micros) -> Int {
  claim result == arrivals.count(arrival => not has_left(arrival, now))

  arrivals.count(
    arrival => arrival.departure is none or arrival.departure?.at is some(left) and left > now
  )
}

// How long the gate is sure to stay closed if nobody else arrives, or none if it's open.
pub fn closed_for(closure: Closure, arrivals: [Arrival], now: Micros) -> Micros? {
  claim (result is not none) == is_closed(closure, arrivals, now)

  // Nobody is held back who has waited for the whole allowance.
  claim if result is not none {
    every arrival in arrivals {
      has_left(arrival, now) or now - arrival.at < closure.allowance
    }
  }

  // So whoever sleeps for this long doesn't miss the opening.
  claim if result is some(time) { time > 0 and is_closed(closure, arrivals, now + time - 1) }

  unspent = closure.allowance - waited(arrivals, now)
  if unspent <= 0 or now >= closure.reopens_by { return none }

  time_to_limit = closure.reopens_by - now
  waiting = still_waiting(arrivals, now)
  time_left = if waiting == 0 {
    time_to_limit
  } else {
    min(unspent.ceil_div(waiting), time_to_limit)
  }

  proof grows_by_those_who_stay(arrivals, now, time_left - 1)
  time_left
}

// Whether the queue would stay within the allowance if those still in it also waited for a job of
// this length.
pub fn has_room(closure: Closure, arrivals: [Arrival], length: Micros, now: Micros) -> Bool {
  claim result
    == (total_wait(arrivals, now) + arrivals.count(arrival => not has_left(arrival, now)) * length
      <= closure.allowance)

  // So if the job starts now and takes that long, they haven't overspent when it ends.
  claim if result { total_wait(arrivals, now + length) <= closure.allowance }

  proof grows_by_those_who_stay(arrivals, now, length)
  i128(waited(arrivals, now)) + i128(still_waiting(arrivals, now)) * i128(length)
    <= i128(closure.allowance)
}

// How many readers gave up on an attempt that ended at this time. Any who came later were kept out
// by something else.
pub fn quitters(arrivals: [Arrival], ended: Micros) -> Int {
  arrivals.count(arrival => arrival.departure?.reason is some(:gave_up) and arrival.at <= ended)
}

// What an attempt owes if it ends now. A cost too large to record is more than any allowance.
pub fn charge(closure: Closure, arrivals: [Arrival], now: Micros) -> Charge {
  claim result.ended == now and result.cost == min(total_wait(arrivals, now), times.longest)

  Charge { ticket: closure.ticket, ended: now, cost: min(waited(arrivals, now), times.longest) }
}

// Once a gate has opened, neither time nor more readers can close it again.
pub proof fn stays_open(
  closure: Closure,
  arrivals: [Arrival],
  more: [Arrival],
  now: Int,
  later: Int,
) {
  require now <= later, not is_closed(closure, arrivals, now)
  claim not is_closed(closure, arrivals + more, later)
}

// Nor can a reader who gives up or gets in, since it takes back nothing that it had waited.
pub proof fn leaving_refunds_nothing(
  ahead: [Arrival],
  stayer: Arrival,
  behind: [Arrival],
  departure: Departure,
  now: Int,
) {
  require stayer.departure is none, now <= departure.at
  claim total_wait(ahead + [Arrival { ..stayer, departure }] + behind, now)
    == total_wait(ahead + [stayer] + behind, now)
}
