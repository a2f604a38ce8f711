// The administrator's command, which makes attempts until one works or its patience runs out.
import sockets
import unix
import ./allowance { Policy }
import ./attempt
import ./children
import ./commands
import ./dead
import ./deputy
import ./forecast
import ./gate
import ./jobs { Job }
import ./ledger { Ledger, Turn }
import ./moment { Caution, Obstacle }
import ./nesting
import ./orphans { Orphans }
import ./reports
import ./supervisor
import ./times

const stop_signals: List<unix.SignalKind> = [:term, :hup, :int, :quit]

const look_interval = 25ms
const first_backoff = 250ms
const longest_backoff = 30s
const reminder_interval = 30s

pub type Outcome =
  | ran(jobs.Finish)
  | gave_up
  | stopped(unix.SignalKind)
  | delegated(commands.Ending)

type Try = attempted(attempt.Outcome) | put_off(Obstacle) | records_replaced

pub fn maintain(folder: Path, job: Job, patience: Duration) -> Outcome {
  claim supervisor.run_maintenance.calls.size <= 1

  // No other process is given an attempt's ticket, so its gate opens when this one dies.
  claim never uses ledger.Held.lend

  // A job is only run by a process to which nobody else's orphans can come.
  claim before supervisor.run_maintenance(_, _, _, _, _, _) {
    any Orphans.adopt() returned adopted { not adopted.may_be_mixed }
  }

  children.check_runnable(job.words)  // So a typo costs the readers nothing.
  if Orphans.adopt().may_be_mixed {
    return match deputy.delegate(stop_signals) {
      :killed(signal) if stop_signals.has(signal) => :stopped(signal)
      ending => :delegated(ending)
    }
  }

  // These are caught throughout, so that an attempt that they end is still charged and reported.
  sockets.receive_signals(stop_signals, stops => keep_trying(folder, job, patience, stops))
}

fn keep_trying(folder: Path, job: Job, patience: Duration, stops: sockets.SignalQueue) -> Outcome {
  claim supervisor.run_maintenance.calls.size <= 1

  var books = Ledger.open(folder)
  if books.live_closure() is some(closure) { nesting.refuse_if_part_of(closure) }
  books.remove_gone_readers()

  began = Clock.monotonic()
  var attempts = 0, backoff = first_backoff, remind_at = began
  loop {
    caution: Caution = if Clock.monotonic() - began < patience / 2 { :careful } else { :hurried }
    tried = try_once(attempts + 1, folder, books, caution, job, stops)
    patience_left = patience - (Clock.monotonic() - began)
    var pause = look_interval
    match tried {
      :attempted(:ran(finish)) => return :ran(finish)
      :attempted(:abandoned(:signal(signal))) => return :stopped(signal)
      :attempted(:abandoned(:gate_opened | :no_room)) => {
        attempts += 1
        pause = backoff
        backoff = min(backoff * 2, longest_backoff)
        remind_at = Clock.monotonic()
      }
      :records_replaced => books = Ledger.open(folder)
      :put_off(obstacle) => if Clock.monotonic() >= remind_at or patience_left <= 0s {
        reports.waiting(obstacle, forecast.Habits.learn(books.history()), times.now())
        remind_at = Clock.monotonic() + reminder_interval
      }
    }

    if stops.next(wait: max(min(pause, patience_left), 0s)) is some(signal) {
      return :stopped(signal)
    }

    if patience_left <= 0s { break }
  }

  reports.gave_up(attempts)
  :gave_up
}

// The turn is held from the reading of the charges until this attempt's own is added, so no two
// administrators can spend the same part of the allowance.
fn try_once(
  number: Int,
  folder: Path,
  books: Ledger,
  caution: Caution,
  job: Job,
  stops: sockets.SignalQueue,
) -> Try {
  claim before attempt.run(_, _, _, _, plan, _, _) {
    last moment.advise returned :attempt(advised) and advised == plan
  }

  claim supervisor.run_maintenance.calls.size <= 1
  claim if succeeds and result is not :attempted(:ran(_)) {
    supervisor.run_maintenance never called
  }

  claim before Ledger.charges(_) { Ledger.try_turn returned some(_) }
  claim before attempt.run(_, _, _, _, _, _, _) { Ledger.try_turn.calls.size == 1 }

  // The plan is made from the folder's policy, and from all the charges as they stand once any dead
  // attempt's has been added.
  claim before moment.advise(policy, charges, _, _, now) {
    settle returned true
      and after settle(_, _, _, _) returned _ { Ledger.charges called }
      and last Ledger.charges returned listed
      and listed == charges
      and last Ledger.policy returned saved
      and saved == policy
      and after Ledger.charges(_) returned _ { times.now called }
      and last times.now returned time
      and time == now
  }

  // It's made for the job's expected length, going by its runs as they stand in this turn.
  claim before moment.advise(_, _, outlook, _, _) {
    last Job.expected_length(asked, runs) returned length
      and asked == job
      and outlook.job_length == length
      and last Ledger.runs returned listed
      and listed == runs
  }

  claim before Ledger.runs(_) { Ledger.try_turn returned some(_) }

  claim before settle(_, _, _, policy) { last Ledger.policy returned saved and saved == policy }

  turn = books.try_turn() else return :put_off(:other_administrator)

  // This waits for the turn, since whoever replaces the records may not have finished.
  if not books.is_current(folder) { return :records_replaced }

  policy = books.policy()
  if not settle(folder, books, turn, policy) { return :put_off(:other_administrator) }

  length = job.expected_length(books.runs())
  outlook = forecast.outlook(books.readers(), books.history(), times.now(), times.date(), length)
  match moment.advise(policy, books.charges(), outlook, caution, times.now()) {
    :wait(obstacle) => :put_off(obstacle)
    :attempt(plan) => :attempted(attempt.run(number, folder, books, turn, plan, job, stops))
  }
}

// An attempt keeps the turn until it's over, so any closure that's found now is a killed one's, or
// a copy that can't be told from that.
// Returns false if one can't be charged yet, because its readers are still waiting.
fn settle(folder: Path, books: Ledger, turn: Turn, policy: Policy) -> Bool {
  // Every one is charged, and reported unless it has been already.
  claim if succeeds and result {
    last Ledger.closures returned found and every closure in found {
      any Ledger.open_gate(_, _, charged, _) returned _ { charged == closure }
        and (any reports.found_dead(reported, _) returned _ { reported == closure }
          or any Ledger.was_reported(_, asked) returned true { asked == closure })
    }
  }

  // It's charged what it owes once its readers have stopped waiting.
  claim before Ledger.open_gate(_, _, opened, charge) {
    last dead.owed(_, asked) returned owed
      and asked == opened
      and charge == owed
      and last dead.is_holding_readers_back(_, _, looked_at) returned false
      and looked_at == opened
      and after dead.is_holding_readers_back(_, _, _) returned _ { dead.owed called }
  }

  // No charge is forgotten while it still counts.
  claim before Ledger.remove_charge(_, _, charge) {
    last times.now returned now
      and not (0 <= now - charge.ended < policy.window_ms * 1000)
      and after Ledger.charges(_) returned _ { times.now called }
  }

  for closure in books.closures() {
    is_news = not books.was_reported(closure)
    is_over = not dead.is_holding_readers_back(folder, books, closure)
    var quitters = 0
    if is_over {
      charge = dead.owed(books, closure)
      quitters = gate.quitters(books.arrivals(closure), charge.ended)
      books.open_gate(turn, closure, charge)
    } else if is_news {
      books.mark_reported(turn, closure)
    }

    if is_news { reports.found_dead(closure, is_over) }
    if not is_over { return false }
    reports.quitters_of_dead(closure, quitters)
  }

  for charge in books.charges() {
    if not policy.counts(charge, times.now()) { books.remove_charge(turn, charge) }
  }

  true
}
