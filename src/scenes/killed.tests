// A killed administrator leaves the gate open, and its attempt costs what its readers waited.
import sim
import tasks
import server/scenarios { HostProcess, run_command, start_command }
import ../main { with_folder }
import ./helpers { Occupant, ms_left, set_policy, start_attempt, time_readers }

with scenarios

// Returns a reader who has queued for 95ms, and so looks at the gate again in 5ms.
fn queue_reader() -> HostProcess {
  queued = start_command("read db -k peek peek")
  scenarios.wait(95ms)
  queued
}

test "a dead administrator's gate opens at once, and its waiting is still charged" {
  with_folder(() => {
    admin = start_attempt()
    queued = start_command("read db -k peek peek")
    scenarios.wait(500ms)
    expect queued.exit_code() is none
    admin.signal(:kill)
    expect queued.wait_for_exit(20ms) == 0
    expect time_readers(1) < 10

    next = start_command("maintain db --patience 600ms vacuum")
    scenarios.wait(700ms)
    expect next.stderr().contains("was cut short") and next.stderr().contains("(1.5s of")
  })
}

test "wherever an administrator is killed, the gate is open" {
  with_folder(() => {
    _ = start_command("read db -k report report")
    scenarios.wait(100ms)
    expect run_command("init db --allowance 1s").exit_code == 0
    _ = simulate(only: [:process_crash], () => run_command("maintain db --patience 0s vacuum"))
    expect time_readers(1) < 10
  })
}

test "an attempt that's killed at the gate ends when its reader gets in, and is reported once" {
  with_folder(() => {
    (window, later, left) = each(("1h", 3s, "900ms"), ("2s", 6s, "1s"), ("1m", 10m, "1s"))
    set_policy("1s", window)
    admin = start_attempt("peek", :report(3s))
    _ = queue_reader()
    admin.signal(:kill)
    scenarios.wait(later)
    expect run_command("status db").stdout.contains(", {left} left")

    next = run_command("maintain db --patience 0s peek")
    expect next.exit_code == 0 and next.stderr.count("was cut short") == 1
    again = run_command("maintain db --patience 0s peek")
    expect again.exit_code == 0 and not again.stderr.contains("was cut short")
  })
}

test "an attempt that's killed in its job ends when its reader gets in, and counts for a window" {
  with_folder(() => {
    set_policy("1s", "2s")
    admin = start_command("maintain db report")
    scenarios.wait(100ms)
    queued = start_command("read db -k peek peek")
    scenarios.wait(1500ms)
    admin.signal(:kill)
    expect queued.wait_for_exit(3s) == 0

    scenarios.wait(500ms)
    expect run_command("status db").stdout.contains(", 0s left")
    scenarios.wait(5500ms)
    expect run_command("status db").stdout.contains(", 1s left")
    expect run_command("maintain db --patience 0s peek").exit_code == 0
  })
}

test "if no reader gets in, a killed attempt is charged until it's found" {
  with_folder(() => {
    set_policy("1s")
    admin = start_attempt("peek", :report(3s))
    queued = queue_reader()
    queued.signal(:kill)
    admin.signal(:kill)
    scenarios.wait(3s)
    next = run_command("maintain db --patience 0s peek")
    expect next.exit_code == 75 and next.stderr.contains("was cut short")
  })
}

test "if no reader can record getting in, a killed attempt is charged until it's found" {
  with_folder(() => {
    set_policy("1s")
    admin = start_attempt("peek", :report(3s))
    queued = queue_reader()
    scenarios.main_host().edit_disk(disk => disk.denied.push("db/.polite/queue"))
    admin.signal(:kill)
    expect queued.wait_for_exit(10ms) == 0
    expect queued.stderr().contains("can't record that a killed attempt is over")
    scenarios.main_host().edit_disk(disk => disk.denied.clear())
    scenarios.wait(3s)
    expect run_command("maintain db --patience 0s peek").exit_code == 75
  })
}

test "status counts a dead attempt as the next administrator will" {
  with_folder(() => {
    (gets_in, dead_for, left) = each(
      (false, 500ms, "1.4s"),
      (false, 1s, "900ms"),
      (false, 2s, "0s"),
      (true, 500ms, "1.9s"),
      (true, 2s, "1.9s"),
    )
    admin = start_attempt()
    queued = queue_reader()
    if not gets_in { queued.signal(:kill) }
    admin.signal(:kill)
    scenarios.wait(5ms + dead_for)

    before = run_command("status db").stdout
    expect before.contains(", {left} left")
      and before.contains("attempt: pid 4000004 was cut short")
    expect run_command("maintain db --patience 0s vacuum").stderr.contains("was cut short")
    after = run_command("status db").stdout
    expect after.contains(", {left} left") and not after.contains("attempt:")
  })
}

test "wherever a reader is held up, it doesn't take an attempt that has finished for a dead one" {
  with_folder(() => {
    admin = start_attempt()
    admin.signal(:stop)
    scenarios.wait(3s)  // The gate opens by itself, and the attempt is still there.
    (_, stopped) = sim.pause_at_file_operation(
      each(1..=40),
      10s,
      () => run_command("read db -k peek peek"),
      _ => {
        admin.signal(:term)
        admin.signal(:cont)
        admin.wait_for_exit(1s)
      },
    )

    expect stopped == some(143)
    scenarios.main_host().edit_disk(disk => {
      expect not disk.files.keys().any(path => path.contains("queue/"))
    })
  })
}

// When a reader came and when it got in, in milliseconds.
data Passage { came: Int, entered: Int }

test "a killed attempt costs what its readers waited, until a window after the first got in" (
  visitors_after: [u8; 4],
  killed_after: u8,
  is_in_job: Bool,
  found_after: u8,
) {
  with_folder(() => {
    set_policy("900ms", "10s")
    occupant: Occupant = if is_in_job { :nobody } else { :unrecorded_report }
    admin = start_attempt("--patience 0s vacuum", occupant, 1ms)

    // The last reader comes after the kill, so that there's always one who gets in.
    (killed, passages) = tasks.all(
      () => {
        _ = tasks.sleep(1ms * (killed_after / 2))
        admin.signal(:kill)
        scenarios.now()
      },
      () => tasks.map(visitors_after.map(after => Int(after / 2)) + [500], after => {
        _ = tasks.sleep(1ms * after)
        came = scenarios.now()
        Passage { came, entered: came + time_readers(1) }
      }),
    )

    // Those who hadn't noticed when the first got in had 50ms at most to go.
    ended = passages.map(each => each.entered).min() else panic("there are readers")
    cost = passages.sum(each => max(ended - each.came, 0))
    expect ended >= killed and passages.all(each => each.entered <= max(ended + 50, each.came))

    looks = [(ended + 2000, cost), (ended + 9999, cost), (ended + 10_000, 0), (ended + 60_000, 0)]
    for number, (time, spent) in looks {
      scenarios.wait(Duration.from_ms(time - scenarios.now()))
      expect ms_left() == 900 - spent
      if number == found_after % 4 {
        next = start_command("maintain db --patience 0s peek")
        scenarios.wait(0ms)
        expect ms_left() == 900 - spent and next.stderr().count("was cut short") == 1
      }
    }
  })
}
