// Readers who give up are charged what they waited, and are reported.
import exec { Script }
import tasks
import server/scenarios { CommandResult, run_command, start_command }
import ../main { with_folder }
import ./helpers {
  commands_run, habits_shown, ms_left, set_policy, start_attempt, start_planned_attempt,
  time_quitters, time_readers,
}

with scenarios

test "a reader gives up on a job, adds no visit, and is charged what it waited" {
  with_folder(() => {
    admin = start_command("maintain db vacuum")
    scenarios.wait(100ms)
    expect time_quitters(1, "200ms") == 200
    scenarios.wait(1s)
    expect run_command("status db").stdout.contains("for which 1 reader waited 200ms in all so far")
    expect admin.wait_for_exit(3s) == 0 and habits_shown() == []
    expect run_command("status db").stdout.contains(", 1.8s left")
  })
}

test "readers give up at the gate, and leave the rest of the allowance to those who stay" {
  with_folder(() => {
    _ = start_attempt()
    expect time_quitters(1, "0s") == 0 and time_quitters(4, "105ms") == 105
    expect 1580 <= time_readers(1) <= 1590
  })
}

test "readers who give up can spend the whole allowance between them" {
  with_folder(() => {
    admin = start_attempt()
    expect time_quitters(4, "450ms") == 450
    expect run_command("read db -k page --patience 450ms peek") == CommandResult {}
    scenarios.wait(10ms)
    expect admin.stderr().contains("its allowance is spent, and 5 readers waited 2s in all")
  })
}

test "a killed attempt isn't charged for a reader past its giving up" {
  with_folder(() => {
    admin = start_attempt()
    expect time_quitters(1, "300ms") == 300
    admin.signal(:kill)
    scenarios.wait(10s)
    expect run_command("status db").stdout.contains(", 1.7s left")
  })
}

test "an attempt says that a reader gave up on its job, and the next one doesn't" {
  with_folder(() => {
    admin = start_command("maintain db vacuum")
    scenarios.wait(100ms)
    expect time_quitters(1, "200ms") == 200
    expect admin.wait_for_exit(3s) == 0
    expect admin.stderr() == """
      polite: attempt 1: closing the gate (2s of waiting to spend, expected to clear in 0s)
      polite: attempt 1: got the lock after 0s
      polite: attempt 1: maintenance is over, and 1 reader waited 200ms in all
      polite: attempt 1: 1 reader gave up

      """

    scenarios.wait(1s)
    next = run_command("maintain db --patience 0s peek")
    expect next.exit_code == 0 and not next.stderr.contains("gave up")
  })
}

test "an abandoned attempt counts those who gave up at its gate, even at their first look" {
  with_folder(() => {
    admin = start_attempt("--patience 0s peek", :report(4100ms), 1ms)
    expect time_quitters(1, "0s") == 0 and time_quitters(1, "100ms") == 100
    expect admin.wait_for_exit(3s) == 75
    expect admin.stderr() == """
      polite: attempt 1: closing the gate (2s of waiting to spend, expected to clear in 100ms)
      polite: attempt 1: abandoned because the readers overstayed, and 2 readers waited 100ms in all
      polite: attempt 1: spoiled by report (pid 4000001, in for 2.2s, first of its kind)
      polite: attempt 1: 2 readers gave up
      polite: gave up after 1 attempt

      """
  })
}

type Mishap = told_to_stop | no_room | limit | cannot_start | cannot_charge | cannot_read_history

test "an attempt that's stopped, has no room, reaches its limit or fails says who gave up" {
  with_folder(() => {
    mishap = each(Mishap.all)
    admin = start_planned_attempt(500ms, "--patience 0s --limit 700ms")
    expect time_quitters(2, "50ms") == 50
    match mishap {
      :told_to_stop => admin.signal(:term)
      :no_room => _ = time_readers(3)
      :limit => {}
      :cannot_start => Exec.register_once("vacuum", Script { runnable: false })
      :cannot_charge =>
        scenarios.main_host().edit_disk(disk => disk.denied.push("db/.polite/charges"))
      :cannot_read_history => {
        scenarios.main_host().edit_disk(disk => disk.denied.push("db/.polite/history"))
        admin.signal(:term)
      }
    }

    expect admin.wait_for_exit(5s) == match mishap {
      :told_to_stop => 143
      :no_room => 75
      :limit | :cannot_charge => 124
      :cannot_start => 126
      :cannot_read_history => 125
    }

    expect admin.stderr().count("polite: attempt 1: 2 readers gave up\n") == 1
  })
}

test "the readers who gave up on a killed attempt are reported once, by whoever charges it" {
  with_folder(() => {
    admin = start_attempt()
    expect time_quitters(3, "100ms") == 100
    admin.signal(:kill)
    scenarios.wait(1m)
    expect run_command("maintain db --patience 0s peek").stderr.lines().first_items(2) == [
      "polite: an attempt by pid 4000004 was cut short, and is now charged to the allowance",
      "polite: the attempt by pid 4000004: 3 readers gave up",
    ]

    expect not run_command("maintain db --patience 0s peek").stderr.contains("readers gave up")
  })
}

// Each of these comes `after` milliseconds, and waits for `patience` milliseconds at most.
data Caller { after: u8, patience: u8 }

test "however impatient readers interleave, each runs or is counted, and is charged what it waited" (
  callers: [Caller; 6],
  job_takes: u8,
) {
  with_folder(() => {
    set_policy("990ms")

    // Readers only come and go at even times, and the job ends at an odd one.
    job_ends = Int(job_takes) * 2 + 1
    Exec.register("timed", Script { steps: [:sleep(Duration.from_ms(job_ends))] })
    admin = start_command("maintain db timed")
    scenarios.wait(0ms)
    spans = callers.map(caller => (Int(caller.after) * 2, Int(caller.patience) / 2 * 2))
    _ = tasks.map(spans, ((came, patience)) => {
      _ = tasks.sleep(Duration.from_ms(came))
      began = scenarios.now()
      code = run_command("read db -k page --patience {patience}ms peek").exit_code
      took = scenarios.now() - began
      expect if came + patience < job_ends {
        code == 75 and took == patience
      } else {
        code == 0 and took <= patience
      }
    })

    expect admin.wait_for_exit(1s) == 0
    quitters = spans.count(((came, patience)) => came + patience < job_ends)
    expect commands_run().count(words => words == ["peek"]) == spans.size - quitters
    said = admin.stderr()
      .lines()
      .filter(line => line.contains("gave up"))
      .map(line => line.words().get(3)?.to_int())
    expect said == if quitters == 0 { [] } else { [some(quitters)] }
    expect ms_left()
      == max(990 - spans.sum(((came, patience)) => (job_ends - came).clamp(0, patience)), 0)
  })
}
