const policy = Policy { allowance_ms: 2000, window_ms: 30_000 }
const report = Reader { kind: "report", ticket: 1, pid: 1, started: 0 }
const second = 1_000_000

fn outlook(clears_in: Micros, cost: Micros = 0) -> Outlook {
  Outlook { slowest: report, clears_in, cost }
}

test "a careful administrator wants twice the room that a hurried one does" {
  expect advise(policy, [], outlook(second), :careful, 0)
    == :attempt(Plan { allowance: 2 * second, limit: 3 * second, expected: second })
  expect advise(policy, [], outlook(second + 1), :careful, 0) == :wait(:slow_reader(report))
  expect advise(policy, [], outlook(2 * second), :hurried, 0) is :attempt(_)
  expect advise(policy, [], outlook(2 * second + 1), :hurried, 0) == :wait(:slow_reader(report))
}

test "quick readers are an obstacle if too many would queue behind them" {
  expect advise(policy, [], outlook(1000, 2 * second), :careful, 0)
    == :wait(:crowd(2 * second, 2 * second))
  expect advise(policy, [], outlook(1000, 2 * second), :hurried, 0) is :attempt(_)
}

test "a job's forecast has to fit like any other, but its length alone is no obstacle" {
  busy = Outlook { slowest: none, clears_in: 0, cost: 2 * second, job_length: second }
  expect advise(policy, [], busy, :careful, 0) == :wait(:long_job(second, 2 * second, 2 * second))
  expect advise(policy, [], busy, :hurried, 0) is :attempt(_)
  quiet = Outlook { ..busy, cost: 0, job_length: times.longest }
  expect advise(policy, [], quiet, :careful, 0) is :attempt(_)
}

test "the last queue gets through before the next attempt, which gets what's left" {
  charges = [Charge { ticket: 1, ended: second, cost: 1_500_000 }]
  expect advise(policy, charges, outlook(0), :careful, second + rest - 1) == :wait(:queue_passing)
  expect advise(policy, charges, outlook(0), :careful, second + rest)
    is :attempt(Plan { allowance: 500_000, .. })
  expect advise(policy, charges[..] + charges, outlook(0), :hurried, 9 * second)
    == :wait(:allowance_spent)
}
