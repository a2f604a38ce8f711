// The administrator's command, which makes attempts until one works or its patience runs out.
import ./allowance { Policy }
import ./attempt
import ./commands
import ./ledger { Ledger, Turn }
import ./reports
import ./times { Micros }

const poll_interval: Micros = 250_000

// Returns how the command ended, or none if there was no moment to run it.
pub fn maintain(folder: Path, words: commands.Words, patience: Duration) -> commands.Ending? {
  commands.check_runnable(words)
  books = Ledger.open(folder)
  books.remove_gone_readers()
  give_up_at = Clock.monotonic() + patience
  var attempts = 0
  loop {
    if books.try_turn() is some(turn) {
      policy = books.policy()
      settle(books, turn, policy)
      unspent = policy.unspent(books.charges(), times.now())
      if unspent > 0 {
        attempts += 1
        plan = attempt.Plan { allowance: unspent, limit: policy.allowance() }
        reports.closing(attempts, plan)
        if attempt.run(attempts, folder, books, turn, plan, words) is some(ending) { return ending }
      }
    }

    if Clock.monotonic() >= give_up_at { break }
    times.sleep(poll_interval)
  }

  reports.gave_up(attempts)
  none
}

// An attempt keeps the turn until it's over, so any closure that's found now was left by the dead.
// Its gate opened at that death, but nobody knows when that was, so it's charged up to now.
fn settle(books: Ledger, turn: Turn, policy: Policy) {
  for closure in books.closures() {
    _ = attempt.reopen(books, turn, closure)
    reports.found_dead(closure)
  }

  for charge in books.charges() {
    if not policy.counts(charge, times.now()) { books.remove_charge(turn, charge) }
  }
}
