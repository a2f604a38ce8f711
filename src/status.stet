// Says what's going on in a folder, and changes nothing.
import ./dead
import ./forecast { Habits }
import ./jobs
import ./ledger { Ledger }
import ./reports
import ./times

pub fn print(folder: Path) {
  books = Ledger.open(folder)
  policy = books.policy()
  closures = books.closures()
  live = books.live_closure()

  // A dead attempt counts as it would if an administrator found it now. One that has only just
  // ended is among the charges instead, so those are read last.
  var charges = books.charges()
  cut_short = closures.filter(
    closure => live != closure and not charges.any(charge => charge.ticket == closure.ticket)
  )
  for closure in cut_short { charges.push(dead.owed(books, closure)) }

  unspent = policy.unspent(charges, times.now())
  Console.print(
    "allowance: {reports.describe_policy(policy)}, {times.show(unspent)} left by past attempts"
  )
  for closure in cut_short {
    ending = if books.end_times(closure).is_empty() {
      "its queue counts as waiting until a reader gets in or maintain charges it"
    } else {
      "ended when a reader got in"
    }

    Console.print("attempt: pid {closure.pid} was cut short, and {ending}")
  }

  if live is some(closure) {
    Console.print(
      "attempt: {reports.describe_attempt(closure, books.arrivals(closure), times.now())}"
    )
  }

  habits = Habits.learn(books.history())
  readers = books.readers()
  now = times.now()
  if readers.is_empty() { Console.print("readers: none") }
  for reader in readers {
    Console.print("reader: {reports.describe_reader(reader, habits, now)}")
  }

  for kind in habits.kinds() {
    Console.print("kind: {reports.describe_habit(kind, habits.stays_of(kind), "visit")}")
  }

  runs_by_job = books.runs().group_by(run => run.job)
  for name in runs_by_job.keys().sorted() {
    Console.print(
      "job: {reports.describe_habit(name, jobs.recent_lengths(runs_by_job[name]), "run")}"
    )
  }
}
