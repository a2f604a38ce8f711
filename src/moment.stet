// Decides whether now is a promising moment to close the gate.
import ./allowance { Policy }
import ./forecast { Outlook }
import ./records { Charge, Reader }
import ./times { Micros }

// After an attempt that held readers back, they get this long to pass before the next one.
const rest: Micros = 250_000

// An attempt may last this long at least, so that a busy machine has time to try the lock.
const shortest_limit: Micros = 1_000_000

// `allowance` is the reader waiting that the attempt may cause, and `limit` is how long it may
// last. `expected` is how long the folder should take to empty, and `job_length` how long the job
// should take after that.
pub data Plan { allowance: Micros, limit: Int, expected: Micros, job_length: Micros? = none }

pub type Obstacle =
  | other_administrator
  | allowance_spent
  | queue_passing
  | slow_reader(Reader)
  | crowd(expected_cost: Micros, unspent: Micros)
  | long_job(length: Micros, expected_cost: Micros, unspent: Micros)

pub type Advice = attempt(Plan) | wait(Obstacle)

// A failed attempt can lock everyone out for a window, so at first we want room for the forecast to
// be wrong by half. Someone who is running out of time settles for what barely fits.
pub table Caution | margin: Int {
  careful         | 2
  hurried         | 1
}

pub fn advise(
  policy: Policy,
  charges: [Charge],
  outlook: Outlook,
  caution: Caution,
  now: Micros,
) -> Advice {
  // Whatever the forecast says, an attempt only gets what all the recent ones have left.
  claim if result is :attempt(plan) {
    0 < plan.allowance <= policy.allowance_ms * 1000 - allowance.recent_cost(policy, charges, now)
  }

  // The gate is never closed behind a reader who is expected to outstay the allowance.
  claim if result is :attempt(plan) { outlook.clears_in <= plan.allowance }

  // Nor if the waiting that's forecast is more than that. The job is judged by the same length at
  // the gate.
  claim if result is :attempt(plan) {
    outlook.cost <= plan.allowance and plan.job_length == outlook.job_length
  }

  // An empty folder with nothing charged to it is always tried.
  claim if charges.is_empty() and outlook.clears_in == 0 and outlook.cost == 0 {
    result is :attempt(_)
  }

  unspent = policy.unspent(charges, now)
  if unspent == 0 { return :wait(:allowance_spent) }
  if charges.any(charge => charge.cost > 0 and charge.ended <= now < charge.ended + rest) {
    return :wait(:queue_passing)
  }

  // One reader who came just as the gate closed would wait until the folder was clear.
  if outlook.slowest is some(reader) and outlook.clears_in * caution.margin > unspent {
    return :wait(:slow_reader(reader))
  }

  if outlook.cost * caution.margin > unspent {
    length = outlook.job_length else return :wait(:crowd(outlook.cost, unspent))
    return :wait(:long_job(length, outlook.cost, unspent))
  }

  limit = max(outlook.clears_in + policy.allowance(), shortest_limit)
  :attempt(Plan {
    allowance: unspent,
    limit,
    expected: outlook.clears_in,
    job_length: outlook.job_length,
  })
}
