// An administrator who is frozen at the gate holds nobody past the allowance, and is charged what
// its readers waited.
import exec { Script }
import sim
import tasks
import server/scenarios { run_command, start_command }
import ../main { with_folder }
import ../records
import ./helpers { Fate, ms_left, set_policy, start_unrecorded_report, time_readers }

with scenarios

// The cost of all the folder's charges, in milliseconds.
fn ms_charged() -> Int {
  var total = 0
  scenarios.main_host().edit_disk(disk => {
    for path, _ in disk.files {
      if records.Charge.parse(path.cut_text("charges/").1 else "") is some(charge) {
        total += charge.cost
      }
    }
  })

  total / 1000
}

test "wherever an administrator is frozen, a reader waits no longer than the allowance" {
  with_folder(() => {
    _ = start_command("read db -k report report")
    scenarios.wait(100ms)
    operation = each(1..=60)
    (_, waited) = sim.pause_at_file_operation(
      operation,
      10s,
      () => run_command("maintain db --patience 0s vacuum"),
      _ => time_readers(1),
    )

    expect waited is some(ms) and ms <= 2000
    if operation == 60 { expect waited == 2000 }  // So these reach as far as the closed gate.
  })
}

test "a frozen administrator is charged what its reader waited, and status agrees meanwhile" {
  with_folder(() => {
    set_policy("1s")
    Exec.register("report", Script { steps: [:sleep(5s)] })
    _ = start_command("read db -k report report")
    scenarios.wait(1ms)
    admin = start_command("maintain db --patience 0s peek")
    scenarios.wait(1ms)
    admin.signal(:stop)
    scenarios.wait(800ms)
    expect time_readers(1) == 200
    scenarios.wait(3s)
    expect run_command("status db").stdout.contains("1 reader waited 200ms in all so far")

    admin.signal(:cont)
    expect admin.wait_for_exit(1s) == 75
    expect admin.stderr().contains("the readers overstayed, and 1 reader waited 200ms in all")
    expect ms_left() == 800 and not admin.stderr().contains("reader gave up")
  })
}

test "wherever an administrator is frozen, and whatever its fate, it costs what its readers waited" {
  set_time_limit(120s)
  with_folder(() => {
    (allowance, is_spoiled, fate) = each(
      ("1s", false, Fate.left_alone),
      ("3s", false, Fate.left_alone),
      ("1s", false, Fate.killed),
      ("1s", true, Fate.left_alone),
      ("3s", true, Fate.told_to_stop),
      ("1s", true, Fate.killed),
    )
    set_policy(allowance)
    if is_spoiled { start_unrecorded_report() }
    operation = each(1..=100)
    admin = start_command("maintain db --patience 0s peek")
    ((_, frozen), waits) = tasks.all(
      () => sim.pause_at_file_operation(
        operation,
        10s,
        () => admin.wait_for_exit(1m),
        _ => {
          _ = tasks.sleep(5s)
          match fate {
            :left_alone => {}
            :told_to_stop => admin.signal(:term)
            :killed => admin.signal(:kill)
          }
        },
      ),
      () => tasks.map([100ms, 800ms], after => {
        _ = tasks.sleep(after)
        time_readers(1)
      }),
    )

    // So these cover its whole run.
    if operation == 100 and not is_spoiled { expect frozen is none }

    // This charges a killed attempt. Each reader can take 50ms to notice that it has ended.
    _ = run_command("maintain db --patience 0s peek")
    expect waits.sum() - 100 <= ms_charged() <= waits.sum()
  })
}
