// A reader with patience gets in or gives up within that time.
import exec { Script }
import tasks
import server/scenarios { CommandResult, run_command, start_command }
import ../main { with_folder }
import ./helpers { commands_run, time_quitters }

with scenarios

test "patience has no effect on a reader who is in" {
  with_folder(() => {
    Exec.register("slow", Script { steps: [:sleep(1s)], code: 7 })
    patience = each("0s", "1us", "200ms", "9000h", "2000000h")
    began = scenarios.now()
    expect run_command("read db -k page --patience {patience} slow")
      == CommandResult { exit_code: 7 }
    expect scenarios.now() - began == 1000 and Exec.signals.is_empty()
  })
}

test "patience is a time that isn't negative" {
  with_folder(() => {
    for patience in ["-1s", "soon", "5"] {
      expect run_command("read db -k page --patience {patience} peek").exit_code == 2
    }

    expect commands_run().is_empty()
  })
}

test "a reader with enough patience gets in, and may stay past it" {
  with_folder(() => {
    admin = start_command("maintain db vacuum")
    scenarios.wait(2100ms)
    reader = start_command("read db -k page --patience {each("901ms", "5s")} report")
    scenarios.wait(950ms)
    expect commands_run() == [["vacuum"], ["report"]] and admin.exit_code() == 0
    expect reader.wait_for_exit(1m) == 0 and reader.stderr() == "" and Exec.signals.is_empty()
    expect not admin.stderr().contains("gave up")
  })
}

test "one patience covers the gate and the job, whatever becomes of the administrator" {
  with_folder(() => {
    _ = start_command("read db -k report vacuum")
    scenarios.wait(100ms)
    expect run_command("init db --allowance 1m").exit_code == 0
    admin = start_command("maintain db report")
    scenarios.wait(2700ms)
    (waited, _) = tasks.all(
      () => time_quitters(1, "333ms"),
      () => {
        _ = tasks.sleep(each(100ms, 300ms))
        if each(false, true) { admin.signal(:stop) }
      },
    )

    expect waited == 333
  })
}

test "a reader who can't be recorded gives up too, with what's left of its patience" {
  with_folder(() => {
    _ = start_command("maintain db vacuum")
    scenarios.wait(100ms)
    is_early = each(false, true)
    if is_early { scenarios.remove_file("db/.polite/tickets") }
    reader = start_command("read db -k page --patience 300ms fail")
    scenarios.wait(120ms)
    scenarios.main_host().edit_disk(disk => disk.denied.push("db/.polite/gate"))
    scenarios.wait(179ms)
    expect reader.exit_code() is none and reader.wait_for_exit(2ms) == 75
    expect reader.stderr().contains("isn't recorded")
      and reader.stderr().ends_with("gave up waiting\n")
    expect commands_run() == [["vacuum"]]
  })
}

test "a reader who can't record leaving the queue gives up all the same" {
  with_folder(() => {
    _ = start_command("maintain db vacuum")
    scenarios.wait(2100ms)  // The gate's time is up, so the reader won't look at the queue.
    reader = start_command("read db -k page --patience 300ms fail")
    scenarios.wait(100ms)
    scenarios.main_host().edit_disk(disk => disk.denied.push("db/.polite/queue"))
    expect reader.wait_for_exit(201ms) == 75 and reader.stderr().contains("can't record that")
    expect commands_run() == [["vacuum"]]
  })
}
