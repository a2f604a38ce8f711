// These tests run the real main as several processes on a simulated machine.
import exec { Script }
import sim
import tasks
import server/scenarios { CommandResult, run_command, start_command }
import ./scenes/helpers {
  Occupant, commands_run, habits_shown, ms_left, set_policy, start_attempt, start_planned_attempt,
  time_quitters, time_readers,
}

with scenarios

pub const keeper = "/proc/self/exe"

// Runs a scene on a machine that has the folder db. `other_program` stands for any command that has
// no script.
pub fn on_machine(other_program: fn(Str) -> u8, scene: fn()) {
  scenarios.run(
    main,
    autostart: false,
    files: [("db/table", "rows")],
    other_programs: program => if program == keeper { main() } else { other_program(program) },
    scene,
  )
}

// Runs a scene once db is prepared, with a few programs for the wrapper to run.
pub fn with_folder(scene: fn()) {
  sim.set_max_delay(0ms)  // Calls take no time, so the times in reports are exact.
  on_machine(
    _ => panic("every command has a script"),
    () => {
      Exec.only_scripts = true
      Exec.register(keeper, Script { is_main: true })
      Exec.register("fail", Script { code: 3 })
      Exec.register("report", Script { steps: [:sleep(60s)] })
      Exec.register("vacuum", Script { steps: [:sleep(3s)] })
      Exec.register("peek", Script {})
      expect run_command("init db").exit_code == 0
      scene()
    },
  )
}

test "init changes only what it's asked to" {
  with_folder(() => {
    expect run_command("init db --window 2m").stdout
      == "allowance: 2s of reader waiting per 2m00s\n"
    expect run_command("init db --allowance 500ms").stdout
      == "allowance: 500ms of reader waiting per 2m00s\n"
    expect run_command("init db --allowance 0s").exit_code == 2
    expect run_command("init elsewhere").exit_code == 125

    scenarios.write_file("db/.polite/policy.json", `{"allowance_ms": -1}`)
    damaged = run_command("init db")
    expect damaged.exit_code == 125 and damaged.stderr.contains("policy.json is damaged")
  })
}

test "two administrators who change the policy at once both have their way" {
  with_folder(() => {
    scenarios.check_concurrent("init db --allowance 5s", "init db --window 9s", ["status db"])
  })
}

test "maintenance of a folder that isn't prepared says what to do" {
  with_folder(() => {
    scenarios.write_file("new/table", "rows")
    expect run_command("maintain new vacuum") == CommandResult {
      exit_code: 125,
      stderr: "polite: \"new/.polite\": no such file or folder, so run polite init first\n",
    }
  })
}

test "patience has no effect on a reader who is in" {
  with_folder(() => {
    Exec.register("slow", Script { steps: [:sleep(1s)], code: 7 })
    patience = each("0s", "1us", "200ms", "9000h", "2000000h")
    began = scenarios.now()
    expect run_command("read db -k page --patience {patience} slow")
      == CommandResult { exit_code: 7 }
    expect scenarios.now() - began == 1000 and Exec.signals.is_empty()
  })
}

test "patience is a time that isn't negative" {
  with_folder(() => {
    for patience in ["-1s", "soon", "5"] {
      expect run_command("read db -k page --patience {patience} peek").exit_code == 2
    }

    expect commands_run().is_empty()
  })
}

test "a reader gives up on a job, adds no visit, and is charged what it waited" {
  with_folder(() => {
    admin = start_command("maintain db vacuum")
    scenarios.wait(100ms)
    expect time_quitters(1, "200ms") == 200
    scenarios.wait(1s)
    expect run_command("status db").stdout.contains("for which 1 reader waited 200ms in all so far")
    expect admin.wait_for_exit(3s) == 0 and habits_shown() == []
    expect run_command("status db").stdout.contains(", 1.8s left")
  })
}

test "a reader with enough patience gets in, and may stay past it" {
  with_folder(() => {
    admin = start_command("maintain db vacuum")
    scenarios.wait(2100ms)
    reader = start_command("read db -k page --patience {each("901ms", "5s")} report")
    scenarios.wait(950ms)
    expect commands_run() == [["vacuum"], ["report"]] and admin.exit_code() == 0
    expect reader.wait_for_exit(1m) == 0 and reader.stderr() == "" and Exec.signals.is_empty()
    expect not admin.stderr().contains("gave up")
  })
}

test "readers give up at the gate, and leave the rest of the allowance to those who stay" {
  with_folder(() => {
    _ = start_attempt()
    expect time_quitters(1, "0s") == 0 and time_quitters(4, "105ms") == 105
    expect 1580 <= time_readers(1) <= 1590
  })
}

test "readers who give up can spend the whole allowance between them" {
  with_folder(() => {
    admin = start_attempt()
    expect time_quitters(4, "450ms") == 450
    expect run_command("read db -k page --patience 450ms peek") == CommandResult {}
    scenarios.wait(10ms)
    expect admin.stderr().contains("its allowance is spent, and 5 readers waited 2s in all")
  })
}

test "one patience covers the gate and the job, whatever becomes of the administrator" {
  with_folder(() => {
    _ = start_command("read db -k report vacuum")
    scenarios.wait(100ms)
    expect run_command("init db --allowance 1m").exit_code == 0
    admin = start_command("maintain db report")
    scenarios.wait(2700ms)
    (waited, _) = tasks.all(
      () => time_quitters(1, "333ms"),
      () => {
        _ = tasks.sleep(each(100ms, 300ms))
        if each(false, true) { admin.signal(:stop) }
      },
    )

    expect waited == 333
  })
}

test "a reader who can't be recorded gives up too, with what's left of its patience" {
  with_folder(() => {
    _ = start_command("maintain db vacuum")
    scenarios.wait(100ms)
    is_early = each(false, true)
    if is_early { scenarios.remove_file("db/.polite/tickets") }
    reader = start_command("read db -k page --patience 300ms fail")
    scenarios.wait(120ms)
    scenarios.main_host().edit_disk(disk => disk.denied.push("db/.polite/gate"))
    scenarios.wait(179ms)
    expect reader.exit_code() is none and reader.wait_for_exit(2ms) == 75
    expect reader.stderr().contains("isn't recorded")
      and reader.stderr().ends_with("gave up waiting\n")
    expect commands_run() == [["vacuum"]]
  })
}

test "a reader who can't record leaving the queue gives up all the same" {
  with_folder(() => {
    _ = start_command("maintain db vacuum")
    scenarios.wait(2100ms)  // The gate's time is up, so the reader won't look at the queue.
    reader = start_command("read db -k page --patience 300ms fail")
    scenarios.wait(100ms)
    scenarios.main_host().edit_disk(disk => disk.denied.push("db/.polite/queue"))
    expect reader.wait_for_exit(201ms) == 75 and reader.stderr().contains("can't record that")
    expect commands_run() == [["vacuum"]]
  })
}

test "a killed attempt isn't charged for a reader past its giving up" {
  with_folder(() => {
    admin = start_attempt()
    expect time_quitters(1, "300ms") == 300
    admin.signal(:kill)
    scenarios.wait(10s)
    expect run_command("status db").stdout.contains(", 1.7s left")
  })
}

test "an attempt says that a reader gave up on its job, and the next one doesn't" {
  with_folder(() => {
    admin = start_command("maintain db vacuum")
    scenarios.wait(100ms)
    expect time_quitters(1, "200ms") == 200
    expect admin.wait_for_exit(3s) == 0
    expect admin.stderr() == """
      polite: attempt 1: closing the gate (2s of waiting to spend, expected to clear in 0s)
      polite: attempt 1: got the lock after 0s
      polite: attempt 1: maintenance is over, and 1 reader waited 200ms in all
      polite: attempt 1: 1 reader gave up

      """

    scenarios.wait(1s)
    next = run_command("maintain db --patience 0s peek")
    expect next.exit_code == 0 and not next.stderr.contains("gave up")
  })
}

test "an abandoned attempt counts those who gave up at its gate, even at their first look" {
  with_folder(() => {
    admin = start_attempt("--patience 0s peek", :report(4100ms), 1ms)
    expect time_quitters(1, "0s") == 0 and time_quitters(1, "100ms") == 100
    expect admin.wait_for_exit(3s) == 75
    expect admin.stderr() == """
      polite: attempt 1: closing the gate (2s of waiting to spend, expected to clear in 100ms)
      polite: attempt 1: abandoned because the readers overstayed, and 2 readers waited 100ms in all
      polite: attempt 1: spoiled by report (pid 4000001, in for 2.2s, first of its kind)
      polite: attempt 1: 2 readers gave up
      polite: gave up after 1 attempt

      """
  })
}

type Mishap = told_to_stop | no_room | limit | cannot_start | cannot_charge | cannot_read_history

test "an attempt that's stopped, has no room, reaches its limit or fails says who gave up" {
  with_folder(() => {
    mishap = each(Mishap.all)
    admin = start_planned_attempt(500ms, "--patience 0s --limit 700ms")
    expect time_quitters(2, "50ms") == 50
    match mishap {
      :told_to_stop => admin.signal(:term)
      :no_room => _ = time_readers(3)
      :limit => {}
      :cannot_start => Exec.register_once("vacuum", Script { runnable: false })
      :cannot_charge =>
        scenarios.main_host().edit_disk(disk => disk.denied.push("db/.polite/charges"))
      :cannot_read_history => {
        scenarios.main_host().edit_disk(disk => disk.denied.push("db/.polite/history"))
        admin.signal(:term)
      }
    }

    expect admin.wait_for_exit(5s) == match mishap {
      :told_to_stop => 143
      :no_room => 75
      :limit | :cannot_charge => 124
      :cannot_start => 126
      :cannot_read_history => 125
    }

    expect admin.stderr().count("polite: attempt 1: 2 readers gave up\n") == 1
  })
}

test "the readers who gave up on a killed attempt are reported once, by whoever charges it" {
  with_folder(() => {
    admin = start_attempt()
    expect time_quitters(3, "100ms") == 100
    admin.signal(:kill)
    scenarios.wait(1m)
    expect run_command("maintain db --patience 0s peek").stderr.lines().first_items(2) == [
      "polite: an attempt by pid 4000004 was cut short, and is now charged to the allowance",
      "polite: the attempt by pid 4000004: 3 readers gave up",
    ]

    expect not run_command("maintain db --patience 0s peek").stderr.contains("readers gave up")
  })
}

// Each of these comes `after` milliseconds, and waits for `patience` milliseconds at most.
data Caller { after: u8, patience: u8 }

test "however impatient readers interleave, each runs or is counted, and is charged what it waited" (
  callers: [Caller; 6],
  job_takes: u8,
) {
  with_folder(() => {
    set_policy("990ms")

    // Readers only come and go at even times, and the job ends at an odd one.
    job_ends = Int(job_takes) * 2 + 1
    Exec.register("timed", Script { steps: [:sleep(Duration.from_ms(job_ends))] })
    admin = start_command("maintain db timed")
    scenarios.wait(0ms)
    spans = callers.map(caller => (Int(caller.after) * 2, Int(caller.patience) / 2 * 2))
    _ = tasks.map(spans, ((came, patience)) => {
      _ = tasks.sleep(Duration.from_ms(came))
      began = scenarios.now()
      code = run_command("read db -k page --patience {patience}ms peek").exit_code
      took = scenarios.now() - began
      expect if came + patience < job_ends {
        code == 75 and took == patience
      } else {
        code == 0 and took <= patience
      }
    })

    expect admin.wait_for_exit(1s) == 0
    quitters = spans.count(((came, patience)) => came + patience < job_ends)
    expect commands_run().count(words => words == ["peek"]) == spans.size - quitters
    said = admin.stderr()
      .lines()
      .filter(line => line.contains("gave up"))
      .map(line => line.words().get(3)?.to_int())
    expect said == if quitters == 0 { [] } else { [some(quitters)] }
    expect ms_left()
      == max(990 - spans.sum(((came, patience)) => (job_ends - came).clamp(0, patience)), 0)
  })
}

// The work that forty queued readers do in two seconds, and then one who looks once, going by the
// memory that they ask for. That grows with each file operation, and each record that's read.
fn burden(allowance: Str, is_in_job: Bool, past_quitters: Int) -> (Int, Int) {
  set_policy(allowance)
  occupant: Occupant = if is_in_job { :nobody } else { :unrecorded_report }
  admin = start_attempt("--patience 0s report", occupant, 1ms)
  admin.signal(:stop)  // This leaves just the readers' work.
  scenarios.main_host().edit_disk(disk => {
    closure = disk.files.keys().filter_map(path => copy path.cut_text("gate/").1).join("")
    for nonce in 0..past_quitters {
      disk.files["db/.polite/queue/{closure.cut(',').0},{nonce},1,1"] = []
    }
  })

  queue = List.filled_by(40, _ => {
    scenarios.wait(1ms)
    start_command("read db -k peek peek")
  })

  scenarios.wait(200ms)
  work = sim.bytes_allocated(() => scenarios.wait(2s))
  look = sim.bytes_allocated(() => _ = time_quitters(1, "0s"))
  expect queue.all(process => process.exit_code() is none)
  admin.signal(:kill)
  scenarios.wait(1m)
  (work, look)
}

test "a queue is about as little work under any allowance, behind a job or at the gate" {
  set_time_limit(120s)
  with_folder(() => {
    (least_work, least_look) = burden("1ms", true, 0)
    is_in_job = each(false, true)
    (allowance, past_quitters) = each(("5m", 0), ("24h", 0), ("24h", 300))
    (work, look) = burden(allowance, is_in_job, past_quitters)
    expect work <= least_work * 3 / 2

    // At the gate, a newcomer has to add up the queue once.
    if is_in_job { expect look <= least_look * 3 / 2 }
  })
}

// These come together after `after` times 10ms. Any with patience have that many times 10ms.
data Party { after: u8, size: u8, patience: u8?, is_killed: Bool }

test "however a queue grows and shrinks, a large allowance opens the gate on time by itself" (
  parties: [Party; 4],
) {
  with_folder(() => {
    set_policy("12s")
    start_attempt("--patience 0s report", :unrecorded_report, 1ms).signal(:stop)
    (stayed, _) = tasks.all(
      () => time_readers(1),
      () => tasks.map(parties, party => {
        _ = tasks.sleep(10ms * party.after)
        option = if party.patience is some(time) { "--patience {Int(time) * 10}ms" } else { "" }
        readers =
          List.filled_by(party.size % 8, _ => start_command("read db -k peek {option} peek"))
        _ = tasks.sleep(1ms)
        if party.is_killed and party.patience is none {
          for process in readers { process.signal(:kill) }
        }

        for process in readers { expect process.wait_for_exit(1m) is not none }
      }),
    )

    // One who was killed counts as waiting, so the first reader is out when all this reaches 12s.
    opens_at = List.filled_by(12_001, ms => ms).partition_point(time => {
      time + parties.sum(party => {
        Int(party.size % 8) * (time - Int(party.after) * 10).clamp(
          0,
          party.patience.map(most => Int(most) * 10) else 12_000,
        )
      }) < 12_000
    })

    expect opens_at - 1 <= stayed <= opens_at + 50
  })
}
