// The folder remembers how long a named job's runs took.
import server/scenarios { run_command, start_command }
import ../main { with_folder }
import ./helpers { habits_shown, run_job }

with scenarios

test "a job's runs are remembered if they exit 0 or reach a limit" {
  with_folder(() => {
    for length in [200ms, 1s, 600ms] { expect run_job("compact", length) == 0 }
    expect run_command("maintain db --job compact fail").exit_code == 3
    stopped = start_command("maintain db --job compact vacuum")
    scenarios.wait(2s)
    stopped.signal(:term)
    expect stopped.wait_for_exit(1s) == 143
    expect run_command("maintain db vacuum").exit_code == 0
    expect habits_shown() == ["job: compact (3 runs, usually 600ms, at most 1s)"]

    expect run_job("compact", 5s, "--limit 300ms") == 124
    expect habits_shown() == ["job: compact (4 runs, usually 600ms, at most 1s)"]
    expect run_command("maintain db --job 'a b' peek").stderr.contains("has to be 1 to 100 letters")
    expect run_command("maintain db --job 'a b' peek").exit_code == 2
    expect run_command("maintain db --job= peek").exit_code == 2
  })
}

test "jobs are listed after the kinds, by name, and a run leaves out the wait for the lock" {
  with_folder(() => {
    _ = start_command("read db -k zip vacuum")
    scenarios.wait(100ms)
    expect run_job("zip", 200ms) == 0 and run_job("7", 1s) == 0
    expect habits_shown() == [
      "kind: zip (1 visit, usually 3s, at most 3s)",
      "job: 7 (1 run, usually 1s, at most 1s)",
      "job: zip (1 run, usually 200ms, at most 200ms)",
    ]
  })
}

test "each job keeps its last 32 runs, for longer than any window" {
  with_folder(() => {
    expect run_job("rare", 1s) == 0
    for seconds in reverse 1..=34 { expect run_job("compact", 1s * seconds) == 0 }
    expect habits_shown() == [
      "job: compact (32 runs, usually 17s, at most 32s)",
      "job: rare (1 run, usually 1s, at most 1s)",
    ]
  })
}

test "administrators who come together all add to a job's runs" {
  with_folder(() => {
    admins = List.filled_by(3, _ => start_command("maintain db --job compact vacuum"))
    for admin in admins { expect admin.wait_for_exit(1m) == 0 }
    expect habits_shown() == ["job: compact (3 runs, usually 3s, at most 3s)"]
  })
}

test "a run that can't be recorded gets a warning, and keeps its exit code" {
  with_folder(() => {
    (limit, code) = each(("5s", 0), ("2s", 124))
    admin = start_command("maintain db --job compact --limit {limit} vacuum")
    scenarios.wait(1s)
    if each(false, true) {
      scenarios.remove_file("db/.polite/tickets")
    } else {
      scenarios.main_host().edit_disk(disk => disk.denied.push("db/.polite/charges"))
    }

    expect admin.wait_for_exit(3s) == code
    expect admin.stderr().count("polite: can't record this run of compact: ") == 1
  })
}

test "a run that isn't among the last 32 to end is kept if it's among the last 32 to begin" {
  with_folder(() => {
    scenarios.write_file("db/.polite/charges/compact,99,1000,1", "")
    for ticket in 1..=32 {
      scenarios.write_file("db/.polite/charges/compact,{ticket},{1000 + ticket},500", "")
    }

    expect run_job("compact", 1s) == 0
    expect scenarios.read_file("db/.polite/charges/compact,99,1000,1") is not none
    expect scenarios.read_file("db/.polite/charges/compact,1,1001,500") is none
    expect scenarios.read_file("db/.polite/charges/compact,2,1002,500") is not none
    expect habits_shown() == ["job: compact (32 runs, usually 1ms, at most 1s)"]
  })
}
