fn visit(kind: Kind, stayed: Micros, left_on: Micros = 0) -> Visit {
  Visit { kind, ticket: 0, left_on, stayed }
}

fn guess(stays: [Micros], elapsed: Micros) -> Micros {
  history = stays.map(stayed => visit("report", stayed)) + [visit("other", 9999)]
  reader = Reader { kind: "report", ticket: 0, pid: 1, started: 500 }
  Habits.learn(history).time_left(reader, 500 + elapsed)
}

test "a reader is expected to stay as long as its kind usually does" {
  expect guess([60, 900, 50], 0) == 60
  expect guess([60, 900, 50], 45) == 15
}

test "a reader who outlasts the quick visits is taken for a slow one" {
  expect guess([10, 10, 10, 600], 9) == 1
  expect guess([10, 10, 10, 600], 10) == 590
}

test "an overdue or unknown reader is expected to overstay by as much again" {
  expect guess([50, 60], 60) == 0
  expect guess([50, 60], 100) == 40
  expect guess([], 100) == 100
}

test "each kind keeps its newest visits" {
  history = List.filled_by(34, i => visit("report", 1, 100 + i)) + [visit("rare", 1, 5)]
  expect outdated(history, "report", 200).map(gone => gone.left_on) == [101, 100]
  expect outdated(history, "rare", 200).is_empty()
}

test "learning goes on after the date is set back" {
  history = List.filled_by(32, i => visit("report", 1, 100 + i)) + [visit("report", 1, 5)]
  expect outdated(history, "report", 5).map(gone => gone.left_on) == [100]
}

test "the outlook goes by the slowest reader, and by how often readers have come of late" {
  second = 1_000_000
  now = 100 * second
  report = Reader { kind: "report", ticket: 1, pid: 1, started: now - 8 * second }
  lookup = Reader { kind: "lookup", ticket: 2, pid: 2, started: now }
  reports = [visit("report", 8 * second)]
  lookups = List.filled_by(31, i => visit("lookup", second / 10, now - i * second / 10))

  // About ten a second, for two seconds, would wait for a second each.
  busy = outlook([lookup, report], reports + lookups, now, now)
  expect busy.slowest == report and busy.clears_in == 2 * second
  expect busy.cost == 19_354_839
  expect outlook([report], reports + lookups, now, now + 60 * second).cost == 0
  expect outlook([], reports + lookups, now, now)
    == Outlook { slowest: none, clears_in: 0, cost: 0 }
}

test "a kind's margin shrinks as its visits add up" {
  report = Reader { kind: "report", ticket: 1, pid: 1, started: 0 }
  clears_in = [1, 2, 20].map(visits => {
    outlook([report], List.filled_by(visits, _ => visit("report", 8000)), 7900, 0).clears_in
  })

  expect clears_in == [2100, 1100, 200]
}

test "the readers who would come before a job ends all wait for the rest of it" {
  second = 1_000_000
  now = 100 * second
  lookups = List.filled_by(21, i => visit("lookup", 0, now - (i * second / 10) - 1))

  // Ten a second come for two seconds, or for three if the folder takes one to clear.
  expect outlook([], lookups, now, now, 2 * second).cost / 1000 == 19_999
  report = Reader { kind: "report", ticket: 1, pid: 1, started: now - second }
  expect outlook([report], lookups, now, now, 2 * second).cost / 1000 == 44_999

  expect outlook([], lookups, now, now, times.longest).cost == times.longest
  expect outlook([], lookups, now, now + 60 * second, times.longest).cost == 0
}
