// `maintain` waits for a promising moment before it closes the gate.
import exec { Script }
import tasks
import server/scenarios { HostProcess, run_command, start_command }
import ../main { with_folder }
import ./helpers { send_readers, set_policy, start_attempt, start_unrecorded_report, time_readers }

with scenarios

test "the gate stays open behind a long report until it's nearly done" {
  with_folder(() => {
    past = List.filled_by(30, _ => {
      scenarios.wait(1ms)  // Thousands of calls at one instant would make the simulated clock tick.
      start_command("read db -k report report")
    })

    for process in past { expect process.wait_for_exit(2m) == 0 }
    _ = start_command("read db -k report report")
    scenarios.wait(1s)
    admin = start_command("maintain db peek")
    for _ in 0..57 {
      scenarios.wait(1s)
      expect time_readers(1) < 10
    }

    expect admin.wait_for_exit(5s) == 0
    expect admin.stderr() == """
      polite: waiting for report (pid 4000091, in for 1s, about 59s to go)
      polite: waiting for report (pid 4000091, in for 31s, about 29s to go)
      polite: attempt 1: closing the gate (2s of waiting to spend, expected to clear in 1s)
      polite: attempt 1: got the lock after 505ms
      polite: attempt 1: maintenance is over, and no reader waited

      """
  })
}

test "readers who always overlap are drained, at a cost within the allowance" {
  with_folder(() => {
    Exec.register("lookup", Script { steps: [:sleep(400ms)] })
    var readers = List<HostProcess>(), admin: HostProcess? = none
    for i in 0..40 {
      readers.push(start_command("read db -k lookup lookup"))
      if i == 20 { admin = start_command("maintain db peek") }
      scenarios.wait(150ms)
    }

    expect admin?.exit_code() == 0
    expect admin?.stderr() == """
      polite: attempt 1: closing the gate (2s of waiting to spend, expected to clear in 406ms)
      polite: attempt 1: got the lock after 405ms
      polite: attempt 1: maintenance is over, and 2 readers waited 360ms in all

      """
    for process in readers { expect process.wait_for_exit(1s) == 0 }
  })
}

test "a crowd that would queue behind a short report is waited out, with no word of a job" {
  with_folder(() => {
    set_policy("2s")
    Exec.register("report", Script { steps: [:sleep(2s)] })
    (_, result) = tasks.all(
      () => send_readers(4s, 50ms, _ => "page"),
      () => {
        _ = tasks.sleep(2s)
        _ = start_command("read db -k report report")
        _ = tasks.sleep(700ms)
        run_command("maintain db --patience 0s peek")
      },
    )

    expect result.exit_code == 75
    expect result.stderr == """
      polite: waiting for a lull (readers would wait about 4.9s in all, with 2s to spend)
      polite: gave up after 0 attempts

      """
  })
}

test "an attempt's queue is given time to pass, and the next attempt gets what it left" {
  with_folder(() => {
    set_policy("2s")
    Exec.register("quick", Script { steps: [:sleep(1s)] })
    admin = start_attempt("quick", :nobody, 500ms)
    _ = start_command("read db -k page peek")
    expect admin.wait_for_exit(1s) == 0

    scenarios.wait(each(0ms, 249ms))
    early = run_command("maintain db --patience 0s peek")
    expect early.exit_code == 75
      and early.stderr.starts_with("polite: waiting for the last attempt's queue to pass\n")

    scenarios.wait(300ms)
    later = run_command("maintain db --patience 0s peek")
    expect later.exit_code == 0 and later.stderr.contains("(1.5s of waiting to spend")
  })
}

test "attempts that an unrecorded holder spoils come less and less often" {
  with_folder(() => {
    start_unrecorded_report()
    result = run_command("maintain db --patience 30s vacuum")
    expect result.exit_code == 75
    expect result.stderr.count("spoiled by no recorded reader") == 8
    expect result.stderr.ends_with("polite: gave up after 8 attempts\n")
  })
}
