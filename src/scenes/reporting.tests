// Every attempt is reported, however it ends, and an abandoned one says who spoiled it.
import exec { Script }
import sim
import unix
import server/scenarios { run_command, start_command }
import ../main { with_folder }
import ./helpers { commands_run, start_attempt, time_readers }

with scenarios

test "the spoilers are all the readers who stayed, and none who left or queued" {
  with_folder(() => {
    Exec.register("lookup", Script { steps: [:sleep(400ms)] })
    _ = start_command("read db -k export report")
    _ = start_command("read db -k lookup lookup")
    scenarios.wait(1ms)
    admin = start_attempt()
    _ = start_command("read db -k late report")
    scenarios.wait(2100ms)
    spoilers = admin.stderr().lines().filter_map(line => line.cut_text("spoiled by ").1?.cut(' ').0)
    expect spoilers == ["export", "report"]
  })
}

test "an attempt that's told to stop says so, names its spoiler, and is charged just what it cost" {
  with_folder(() => {
    stop = each(unix.SignalKind.term, :int, :hup, :quit)
    admin = start_attempt()
    queued = start_command("read db -k peek peek")
    scenarios.wait(99ms)
    admin.signal(stop)
    expect admin.wait_for_exit(5ms) == Int(stop.exit_code())
    expect queued.wait_for_exit(11ms) == 0  // At this allowance, it looks every 10ms.
    expect admin.stderr() == """
      polite: attempt 1: closing the gate (2s of waiting to spend, expected to clear in 100ms)
      polite: attempt 1: abandoned because of SIG{stop.name.upper_ascii()}, and 1 reader waited 100ms in all
      polite: attempt 1: spoiled by report (pid 4000001, in for 300ms, first of its kind)

      """

    expect run_command("init db --window 1h").exit_code == 0
    scenarios.wait(1m)
    expect run_command("status db").stdout.contains(", 1.9s left")
    next = run_command("maintain db --patience 0s peek")
    expect next.exit_code == 0
      and next.stderr.starts_with("polite: attempt 1: closing the gate (1.9s of")
    expect not commands_run().has(["vacuum"])
  })
}

test "an administrator who is told to stop between attempts does so at once" {
  with_folder(() => {
    admin = start_attempt()
    scenarios.wait(each(2100ms, 10s))  // These are in its pause, and among its later looks.
    admin.signal(:term)
    expect admin.wait_for_exit(1ms) == 143
    expect admin.stderr().count("closing the gate") == 1 and admin.stderr().count("abandoned") == 1
  })
}

test "wherever an administrator is told to stop, its attempt is reported and left settled" {
  with_folder(() => {
    if each(false, true) { _ = start_command("read db -k report report") }
    scenarios.wait(100ms)
    operation = each(1..=80)
    admin = start_command("maintain db vacuum")
    (_, told) = sim.pause_at_file_operation(
      operation,
      10s,
      () => admin.wait_for_exit(1s),
      _ => admin.signal(:term),
    )

    if told is none { admin.signal(:term) }  // Its command is running by now.
    expect admin.wait_for_exit(5ms) == 143
    report = admin.stderr()
    outcomes = report.count("abandoned because") + report.count("maintenance is over")
    expect outcomes == report.count("closing the gate")
    if operation == 80 { expect report.contains("closing the gate") }
    expect not run_command("status db").stdout.contains("attempt:")
  })
}

test "an attempt whose command won't start is reported, and charged just what it cost" {
  with_folder(() => {
    Exec.register("lookup", Script { steps: [:sleep(402ms)] })
    _ = start_command("read db -k lookup lookup")
    scenarios.wait(100ms)
    admin = start_command("maintain db vacuum")
    scenarios.wait(205ms)
    Exec.register_once("vacuum", Script { runnable: false })
    expect time_readers(1) <= 110
    expect admin.exit_code() == 126
    expect admin.stderr().lines()[2] == "polite: attempt 1: abandoned because of an error"

    scenarios.wait(10s)
    next = run_command("maintain db --patience 0s peek")
    expect next.stderr.starts_with("polite: attempt 1: closing the gate (1.9s of")
  })
}

test "whatever the disk does, an attempt that's announced has an outcome" {
  set_time_limit(120s)
  with_folder(() => {
    expect run_command("init db --allowance 20ms").exit_code == 0
    if each(false, true) { _ = start_command("read db -k report report") }
    scenarios.wait(5ms)
    admin = simulate(only: [:error], () => {
      started = start_command("maintain db --patience 0s peek")
      scenarios.wait(1ms)
      _ = run_command("read db -k peek peek")
      expect started.wait_for_exit(1m) is not none
      started
    })

    report = admin.stderr()
    outcomes = report.count("abandoned because") + report.count("maintenance is over")
    if Stderr.write never returned :failed(_) {  // Otherwise one of the lines was lost.
      expect outcomes == report.count("closing the gate")
    }

    expect time_readers(1) < 10
  })
}
