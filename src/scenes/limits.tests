// A job is stopped at its limit.
import exec { Script }
import server/scenarios { run_command, start_command }
import ../main { with_folder }
import ./helpers { commands_run, time_readers }

with scenarios

test "a job is stopped at its limit, and its reader gets in and is charged" {
  with_folder(() => {
    admin = start_command("maintain db --limit 1s report")
    scenarios.wait(200ms)
    expect 800 <= time_readers(1) <= 850
    expect admin.exit_code() == 124
    expect admin.stderr() == """
      polite: attempt 1: closing the gate (2s of waiting to spend, expected to clear in 0s)
      polite: attempt 1: got the lock after 0s
      polite: maintenance is being stopped at its limit of 1s
      polite: attempt 1: maintenance is over, and 1 reader waited 800ms in all

      """
    expect run_command("status db").stdout.contains(", 1.2s left")

    scenarios.wait(250ms)
    expect start_command("maintain db --limit 5s fail").wait_for_exit(1ms) == 3
    expect commands_run() == [["report"], ["peek"], ["fail"]]
  })
}

test "a job that ignores TERM is killed 2s past its limit, whenever its administrator is told to stop" {
  with_folder(() => {
    Exec.register("stuck", Script { steps: [:sleep(1h)], ignores_signals: true })
    admin = start_command("maintain db --limit 500ms stuck")
    told_after = each(200ms, 500ms, 2400ms)
    scenarios.wait(told_after)
    if each(false, true) { admin.signal(:term) }
    scenarios.wait(2499ms - told_after)
    expect admin.exit_code() is none and not Exec.signals.has(:kill)
    expect admin.wait_for_exit(2ms) == 124
    expect admin.stderr().count("stopped at its limit of 500ms") == 1
  })
}

test "the wait for a reader doesn't count toward the limit" {
  with_folder(() => {
    Exec.register("quick", Script { steps: [:sleep(200ms)] })
    expect run_command("read db -k report vacuum").exit_code == 0
    reader = start_command("read db -k report vacuum")
    scenarios.wait(2s)
    expect run_command("maintain db --limit 500ms quick").exit_code == 0
    expect reader.exit_code() == 0 and Exec.signals.is_empty()
  })
}

test "a job that ended while its administrator was frozen keeps its exit code" {
  with_folder(() => {
    admin = start_command("maintain db --limit 4s vacuum")
    scenarios.wait(1s)
    admin.signal(:stop)
    scenarios.wait(10s)
    admin.signal(:cont)
    expect admin.wait_for_exit(1s) == 0 and not admin.stderr().contains("limit")
  })
}

test "a limit is from 1ms to a year" {
  with_folder(() => {
    for limit in ["0s", "999us", "-1s", "8761h", "5", "soon"] {
      expect run_command("maintain db --limit={limit} peek").exit_code == 2
    }

    expect commands_run().is_empty()
    expect run_command("maintain db --limit 1ms vacuum").exit_code == 124
    expect run_command("maintain db --limit 8760h vacuum").exit_code == 0
  })
}
