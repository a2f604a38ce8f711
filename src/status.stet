// Says what's going on in a folder, and changes nothing.
import ./forecast { Habits }
import ./ledger { Ledger }
import ./reports
import ./times

pub fn print(folder: Path) {
  books = Ledger.open(folder)
  policy = books.policy()
  unspent = policy.unspent(books.charges(), times.now())
  Console.print(
    "allowance: {reports.describe_policy(policy)}, {times.show(unspent)} left by past attempts"
  )
  if books.live_closure() is some(closure) {
    Console.print(
      "attempt: {reports.describe_attempt(closure, books.arrivals(closure), times.now())}"
    )
  }

  habits = Habits.learn(books.history())
  readers = books.readers()
  now = times.now()
  if readers.is_empty() { Console.print("readers: none") }
  for reader in readers {
    Console.print("reader: {reports.describe_reader(reader, habits, now)}")
  }

  for kind in habits.kinds() { Console.print("kind: {reports.describe_kind(kind, habits)}") }
}
