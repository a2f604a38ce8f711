fn runs_of(job: JobName, lengths: [Micros]) -> List<JobRun> {
  lengths.map(took => JobRun { job, ticket: 0, ended_on: 0, took })
}

const compact = Job { words: ["true"], name: "compact", limit: none }

test "a job is expected to take the median of its own runs, or its limit if that's shorter" {
  runs = runs_of("compact", [200, 1000, 600, 300]) + runs_of("other", [1, 1, 1])
  expect compact.expected_length(runs) == 600
  expect compact.expected_length(runs[..3]) == 600
  expect Job { ..compact, limit: 599 }.expected_length(runs) == 599
  expect Job { ..compact, limit: 601 }.expected_length(runs) == 600
}

test "a limit alone gives a job no length" {
  expect Job { ..compact, limit: 5 }.expected_length(runs_of("other", [9])) is none
  expect Job { ..compact, name: none, limit: 5 }.expected_length(runs_of("compact", [9])) is none
}

test "a job goes on learning after the date is set back" {
  runs = List.filled_by(33, i => {
    JobRun { job: "compact", ticket: i, ended_on: if i < 32 { 100 + i } else { 5 }, took: 1 }
  })

  expect outdated(runs, 5).map(gone => gone.ended_on) == [100]
}
