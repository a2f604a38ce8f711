// An attempt holds readers back for no more than the allowance, which administrators share.
import exec { Script }
import sim
import tasks
import server/scenarios { CommandResult, run_command, start_command }
import ../main { with_folder }
import ./helpers {
  Fate, commands_run, set_policy, start_attempt, start_unrecorded_report, time_readers,
}
import ./room { Room, WatchedRoom, with_watched_folder }

with scenarios
with Room = WatchedRoom.new()

test "an attempt is abandoned when its queue has spent the allowance, and names its spoiler" {
  with_folder(() => {
    admin = start_attempt()
    expect 500 <= time_readers(4) <= 520
    scenarios.wait(10ms)
    expect admin.stderr() == """
      polite: attempt 1: closing the gate (2s of waiting to spend, expected to clear in 100ms)
      polite: attempt 1: abandoned because its allowance is spent, and 4 readers waited 2s in all
      polite: attempt 1: spoiled by report (pid 4000001, in for 700ms, first of its kind)

      """
  })
}

test "an attempt isn't charged for a reader who queued just as the one before it ended" {
  with_folder(() => {
    scenarios.write_file("db/.polite/queue/1,1,0", "")
    admin = start_attempt()
    expect 2000 <= time_readers(1) <= 2010
    scenarios.wait(10ms)
    expect admin.stderr().contains("1 reader waited 2s")
  })
}

test "readers who wait for maintenance itself are charged, even once the gate's time is up" {
  with_folder(() => {
    Exec.register("rebuild", Script { steps: [:sleep(10s)] })
    admin = start_command("maintain db rebuild")
    scenarios.wait(7s)
    expect 3000 <= time_readers(2) <= 3050
    expect admin.stderr().ends_with("maintenance is over, and 2 readers waited 6s in all\n")

    scenarios.wait(29s)
    expect run_command("maintain db --patience 0s peek").exit_code == 75
    scenarios.wait(1s)
    expect run_command("maintain db --patience 0s peek").exit_code == 0
  })
}

test "a second administrator gets no allowance of its own" {
  with_folder(() => {
    _ = start_attempt()
    second = start_command("maintain db vacuum")
    expect 1000 <= time_readers(2) <= 1020
    for _ in 0..28 {
      scenarios.wait(1s)
      expect time_readers(1) < 10
    }

    expect not second.stderr().contains("closing the gate")
  })
}

// Each of these comes `after` milliseconds, and stays for `stay` milliseconds.
data Visitor { after: u8, stay: u8 }

test "however readers and three administrators interleave, they wait one allowance in all" (
  visitors: [Visitor; 12],
  admins_after: [u8; 3],
) {
  sim.set_max_delay(0ms)
  with_watched_folder(() => {
    (waits, codes) = tasks.all(
      () => tasks.map(visitors, visitor => {
        _ = tasks.sleep(1ms * visitor.after * 2)
        began = scenarios.now()
        expect run_command("read db -k any stay {visitor.stay}") == CommandResult {}
        scenarios.now() - began - visitor.stay
      }),
      () => tasks.map(admins_after, after => {
        _ = tasks.sleep(1ms * after)
        run_command("maintain db --patience 1s work 0").exit_code
      }),
    )

    // A reader can take 10ms to notice that the gate has opened.
    expect waits.sum() <= 200 + 10 * waits.count(wait => wait > 0)
    expect codes.all(code => code is 0 | 75)
  })
}

// Each of these comes `after` milliseconds, and meets its fate `lasts` milliseconds later.
data Administrator { after: u8, lasts: u8, fate: Fate }

test "administrators who are stopped or killed leave the next no more than the rest of the allowance" (
  visitors_after: [u8; 8],
  admins: [Administrator; 4],
) {
  with_folder(() => {
    set_policy("200ms")
    start_unrecorded_report()  // It puts nobody off, and spoils every attempt.
    (waits, _) = tasks.all(
      () => tasks.map(visitors_after, after => {
        _ = tasks.sleep(1ms * after * 4)
        time_readers(1)
      }),
      () => tasks.map(admins, admin => {
        _ = tasks.sleep(1ms * admin.after * 4)
        process = start_command("maintain db --patience 1s vacuum")
        _ = tasks.sleep(1ms * admin.lasts)
        match admin.fate {
          :left_alone => {}
          :told_to_stop => process.signal(:term)
          :killed => process.signal(:kill)
        }

        expect process.wait_for_exit(3s) is not none
        report = process.stderr()
        if admin.fate is not :killed {
          expect report.count("closing the gate") == report.count("abandoned because")
        }
      }),
    )

    // A reader can take 10ms to notice that the gate has opened.
    expect waits.sum() <= 200 + 10 * waits.count(wait => wait > 0)
    expect not commands_run().has(["vacuum"])
  })
}
