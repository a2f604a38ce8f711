// A named job only begins when its readers can afford to wait for it.
import exec { Script }
import sim
import tasks
import server/scenarios { run_command, start_command }
import ../main { with_folder }
import ./helpers {
  commands_run, run_job, send_readers, start_planned_attempt, time_quitters, time_readers,
}

with scenarios

test "a job that would keep too many readers waiting is held back, until the allowance is raised" {
  with_folder(() => {
    expect run_job("compact", 1s) == 0
    send_readers(3s, 50ms, _ => "lookup")
    held_back = start_command("maintain db --job compact --patience 1s timed")
    send_readers(1100ms, 50ms, _ => "lookup")
    expect held_back.exit_code() == 75 and not held_back.stderr().contains("closing the gate")
    expect held_back.stderr().starts_with(
      "polite: waiting for a lull (the job takes about 1s, so readers would wait about 9.7s in all, with 2s to spend)\n"
    )

    expect run_command("init db --allowance 1m").exit_code == 0
    admin = start_command("maintain db --job compact --patience 1s timed")
    send_readers(1100ms, 50ms, _ => "lookup")
    expect admin.exit_code() == 0
  })
}

test "heavy traffic doesn't hold back a job with no runs, or one with a short enough limit" {
  with_folder(() => {
    expect run_job("compact", 1s) == 0
    send_readers(3s, 50ms, _ => "lookup")
    (options, code) =
      each(("--job new", 0), ("--job lookup --limit 5s", 0), ("--job compact --limit 300ms", 124))
    expect run_command("maintain db --patience 0s {options} timed").exit_code == code
  })
}

test "a job that's longer than the allowance runs if nobody has read for a minute, and to its end" {
  with_folder(() => {
    expect run_job("compact", 3s) == 0
    if each(false, true) {
      send_readers(1s, 50ms, _ => "lookup")
      expect run_command("maintain db --job compact --patience 0s timed").exit_code == 75
      scenarios.wait(1m)
    }

    admin = start_command("maintain db --job compact --patience 0s timed")
    scenarios.wait(100ms)
    expect 2900 <= time_readers(1) <= 2950
    expect admin.exit_code() == 0 and Exec.signals.is_empty()
  })
}

test "one slow visit doesn't hide the rest of its kind from a named job" {
  with_folder(() => {
    expect run_job("compact", 1s) == 0
    Exec.register("slow", Script { steps: [:sleep(30s)] })
    _ = start_command("read db -k query slow")
    send_readers(30200ms, 100ms, _ => "query")
    admin = start_command("maintain db --job compact --patience 1s timed")
    send_readers(1100ms, 100ms, _ => "query")
    expect admin.exit_code() == 75
      and admin.stderr().starts_with(
        "polite: waiting for a lull (the job takes about 1s, so readers would wait about 4.8s in all"
      )
  })
}

test "a named job doesn't miss readers because each has a kind of its own" {
  with_folder(() => {
    expect run_job("compact", 2s) == 0
    is_spread = each(false, true)
    send_readers(6s, 100ms, number => if is_spread { "page{number}" } else { "page" })
    admin = start_command("maintain db --job compact --patience 1s timed")
    send_readers(1100ms, 100ms, number => if is_spread { "page{number + 60}" } else { "page" })
    expect admin.exit_code() == 75
      and admin.stderr().starts_with(
        "polite: waiting for a lull (the job takes about 2s, so readers would wait about 19.4s in all"
      )
  })
}

test "an attempt is abandoned once its queue couldn't also wait for the job" {
  with_folder(() => {
    admin = start_planned_attempt(2900ms)
    expect 200 <= time_readers(2) <= 215
    expect admin.exit_code() == 75 and not commands_run().has(["vacuum"])
    expect admin.stderr() == """
      polite: attempt 1: closing the gate (2s of waiting to spend, expected to clear in 100ms)
      polite: attempt 1: abandoned because the job wouldn't fit, and 2 readers waited 408ms in all
      polite: attempt 1: spoiled by report (pid 4000003, in for 305ms, first of its kind)
      polite: gave up after 1 attempt

      """
    expect run_command("status db").stdout.contains(", 1.6s left")
  })
}

test "an attempt whose queue has no room for the job is abandoned at once, and made again later" {
  with_folder(() => {
    admin = start_planned_attempt(2900ms, "--patience 2m")
    expect time_readers(3) <= 15
    expect admin.stderr()
      .contains("attempt 1: abandoned because the job wouldn't fit, and 3 readers")
    expect admin.wait_for_exit(2m) == 0 and admin.stderr().contains("attempt 2: got the lock")
  })
}

test "the job runs if the folder clears while there's still room, which a limit makes more of" {
  with_folder(() => {
    (readers, options, code) = each((2, "", 0), (3, "--limit 500ms", 124), (4, "--limit 500ms", 75))
    admin = start_planned_attempt(101ms, "--patience 0s {options}")
    _ = time_readers(readers)
    expect admin.exit_code() == code and commands_run().has(["vacuum"]) == (code != 75)
  })
}

test "a queue that has no room stops the job even if the folder has just cleared" {
  with_folder(() => {
    admin = start_planned_attempt(3ms)  // Both happen before its next look.
    expect time_readers(3) <= 15
    expect admin.exit_code() == 75 and not commands_run().has(["vacuum"])
    expect admin.stderr().contains("wouldn't fit") and admin.stderr().contains("spoiled by report")
  })
}

test "a job's room is judged by what's left of the allowance" {
  with_folder(() => {
    scenarios.write_file("db/.polite/charges/1,0,1300000", "")
    expect run_command("init db --window 8760h").exit_code == 0
    scenarios.wait(1s)
    admin = start_planned_attempt(2900ms)
    expect time_readers(1) <= 15 and admin.stderr().contains("wouldn't fit")
  })
}

test "a job needs no room for readers who have given up" {
  with_folder(() => {
    admin = start_planned_attempt(900ms)
    expect time_quitters(2, "50ms") == 50
    scenarios.wait(749ms)
    expect 3100 <= time_readers(1) <= 3160
    expect admin.exit_code() == 0 and commands_run().last_items(2) == [["vacuum"], ["peek"]]
  })
}

test "a job needs no room, even for a moment, for a reader who only looks once" {
  with_folder(() => {
    admin = start_planned_attempt(150ms)
    for _ in 0..2 { _ = start_command("read db -k peek peek") }
    scenarios.wait(1ms)
    _ = sim.pause_at_file_operation(each(1..=30), 20ms, () => time_quitters(1, "0s"), _ => {})
    expect admin.wait_for_exit(5s) == 0
  })
}

test "whenever readers come, a job only begins if its queue can afford it, and nothing else stops it" (
  visitors_after: [u8; 4],
  report_left: u8,
) {
  with_folder(() => {
    // The administrator looks every 5ms, and nothing else happens at those times.
    won_at = Int(report_left) / 5 * 10 + 10
    admin = start_planned_attempt(Duration.from_ms(won_at - 2))
    arrivals = visitors_after.map(after => Int(after) * 5 + 1)
    _ = tasks.map(arrivals, at => {
      _ = tasks.sleep(Duration.from_ms(at - 1))
      time_readers(1)
    })

    cost = arrivals.filter(at => at < won_at).sum(at => won_at + 800 - at)
    expect admin.wait_for_exit(5s) == if cost <= 2000 { 0 } else { 75 }
    expect commands_run().has(["vacuum"]) == (cost <= 2000)
  })
}
