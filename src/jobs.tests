fn runs_of(name: Kind, lengths: [Micros]) -> List<Visit> {
  lengths.map(stayed => Visit { kind: name, ticket: 0, left_on: 0, stayed })
}

const compact = Job { words: ["true"], name: "compact", limit: none }

test "a job is expected to take the median of its own runs, or its limit if that's shorter" {
  runs = runs_of("compact", [200, 1000, 600, 300]) + runs_of("other", [1, 1, 1])
  expect compact.expected_length(runs) == 600
  expect compact.expected_length(runs[..3]) == 600
  expect Job { ..compact, limit: 599 }.expected_length(runs) == 599
  expect Job { ..compact, limit: 601 }.expected_length(runs) == 600
}

test "a limit alone gives a job no length" {
  expect Job { ..compact, limit: 5 }.expected_length(runs_of("other", [9])) is none
  expect Job { ..compact, name: none, limit: 5 }.expected_length(runs_of("compact", [9])) is none
}
