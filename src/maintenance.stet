// The administrator's command, which makes attempts until one works or its patience runs out.
import tasks
import ./allowance { Policy }
import ./attempt
import ./commands
import ./forecast
import ./ledger { Ledger, Turn }
import ./moment { Caution, Obstacle }
import ./reports
import ./times

const look_interval = 25ms
const first_backoff = 250ms
const longest_backoff = 30s
const reminder_interval = 30s

type Outcome = ran(commands.Ending) | abandoned | put_off(Obstacle)

// Returns how the command ended, or none if there was no moment to run it.
pub fn maintain(folder: Path, words: commands.Words, patience: Duration) -> commands.Ending? {
  claim commands.run_maintenance.calls.size <= 1

  commands.check_runnable(words)
  books = Ledger.open(folder)
  if books.live_closure() is some(closure) { commands.refuse_if_part_of(closure.ticket) }
  books.remove_gone_readers()

  began = Clock.monotonic()
  var attempts = 0, backoff = first_backoff, remind_at = began
  loop {
    caution: Caution = if Clock.monotonic() - began < patience / 2 { :careful } else { :hurried }
    outcome = try_once(attempts + 1, folder, books, caution, words)
    patience_left = patience - (Clock.monotonic() - began)
    var pause = look_interval
    match outcome {
      :ran(ending) => return ending
      :abandoned => {
        attempts += 1
        pause = backoff
        backoff = min(backoff * 2, longest_backoff)
        remind_at = Clock.monotonic()
      }
      :put_off(obstacle) => if Clock.monotonic() >= remind_at or patience_left <= 0s {
        reports.waiting(obstacle, forecast.Habits.learn(books.history()), times.now())
        remind_at = Clock.monotonic() + reminder_interval
      }
    }

    if patience_left <= 0s { break }
    _ = tasks.sleep(min(pause, patience_left))
  }

  reports.gave_up(attempts)
  none
}

// The turn is held from the reading of the charges until this attempt's own is added, so no two
// administrators can spend the same part of the allowance.
fn try_once(
  number: Int,
  folder: Path,
  books: Ledger,
  caution: Caution,
  words: commands.Words,
) -> Outcome {
  claim before attempt.run(_, _, _, _, plan, _) {
    last moment.advise returned :attempt(advised) and advised == plan
  }

  claim before Ledger.charges(_) { Ledger.try_turn returned some(_) }

  turn = books.try_turn() else return :put_off(:other_administrator)
  policy = books.policy()
  settle(books, turn, policy)

  outlook = forecast.outlook(books.readers(), books.history(), times.now(), times.date())
  match moment.advise(policy, books.charges(), outlook, caution, times.now()) {
    :wait(obstacle) => :put_off(obstacle)
    :attempt(plan) =>
      :ran(attempt.run(number, folder, books, turn, plan, words) else return :abandoned)
  }
}

// An attempt keeps the turn until it's over, so any closure that's found now was left by the dead.
// Its gate opened at that death, but nobody knows when that was, so it's charged up to now.
fn settle(books: Ledger, turn: Turn, policy: Policy) {
  for closure in books.closures() {
    _ = attempt.reopen(books, turn, closure)
    reports.found_dead(closure)
  }

  for charge in books.charges() {
    if not policy.counts(charge, times.now()) { books.remove_charge(turn, charge) }
  }
}
