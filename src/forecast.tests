fn visit(kind: Kind, stayed: Micros, left_on: Micros = 0) -> Visit {
  Visit { kind, ticket: 0, left_on, stayed }
}

fn guess(stays: [Micros], elapsed: Micros) -> Micros {
  history = stays.map(stayed => visit("report", stayed)) + [visit("other", 9999)]
  reader = Reader { kind: "report", ticket: 0, pid: 1, started: 500 }
  Habits.learn(history).time_left(reader, 500 + elapsed)
}

test "a reader is expected to stay as long as its kind usually does" {
  expect guess([60, 900, 50], 0) == 60
  expect guess([60, 900, 50], 45) == 15
}

test "a reader who outlasts the quick visits is taken for a slow one" {
  expect guess([10, 10, 10, 600], 9) == 1
  expect guess([10, 10, 10, 600], 10) == 590
}

test "an overdue or unknown reader is expected to overstay by as much again" {
  expect guess([50, 60], 60) == 0
  expect guess([50, 60], 100) == 40
  expect guess([], 100) == 100
}

test "each kind keeps its newest visits" {
  history = List.filled_by(34, i => visit("report", 1, 100 + i)) + [visit("rare", 1, 5)]
  expect outdated(history, "report", 200).map(gone => gone.left_on) == [101, 100]
  expect outdated(history, "rare", 200).is_empty()
}

test "learning goes on after the date is set back" {
  history = List.filled_by(32, i => visit("report", 1, 100 + i)) + [visit("report", 1, 5)]
  expect outdated(history, "report", 5).map(gone => gone.left_on) == [100]
}
