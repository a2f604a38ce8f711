// What the scenes in this folder share. Each runs the real main as several processes on a simulated
// machine, and each of the other files has the scenes for one rule.
import exec { Script }
import server/scenarios { HostProcess, run_command, start_command }
import ../main { keeper_program }

with scenarios

// The users' commands that have been started.
pub fn commands_run() -> List<List<Text>> { Exec.calls.filter(words => words[0] != keeper_program) }

pub fn set_policy(allowance: Str, window: Str = "1h") {
  expect run_command("init db --allowance {allowance} --window {window}").exit_code == 0
}

// Starts a minute's report whose record is gone, so that no administrator can see it.
pub fn start_unrecorded_report() {
  _ = start_command("read db -k report report")
  scenarios.wait(1s)
  scenarios.main_host()
    .edit_disk(disk => disk.files.retain((path, _) => not path.contains("readers/")))
}

// Who is in the folder when an attempt begins.
pub type Occupant =
  | nobody
  | report(takes: Duration)  // It came 100ms before, and so is expected to end soon.
  | unrecorded_report        // It stays for a minute, and puts no administrator off.

// Returns an administrator who closed the gate `age` ago. By default, a report will spoil its
// attempt.
pub fn start_attempt(
  arguments: Str = "vacuum",
  behind: Occupant = :report(1m),
  age: Duration = 100ms,
) -> HostProcess {
  match behind {
    :nobody => {}
    :report(takes) => {
      Exec.register("report", Script { steps: [:sleep(takes)] })
      _ = start_command("read db -k report report")
      scenarios.wait(100ms)
    }
    :unrecorded_report => start_unrecorded_report()
  }

  admin = start_command("maintain db {arguments}")
  scenarios.wait(age)
  expect admin.stderr().contains("closing the gate")
  admin
}

// Runs a named job that takes this long, and returns its exit code.
pub fn run_job(name: Str, length: Duration, options: Str = "") -> Int {
  Exec.register("timed", Script { steps: [:sleep(length)] })
  run_command("maintain db --job {name} {options} timed").exit_code
}

// Returns an administrator whose job is known to take 800ms, and who has just closed the gate
// behind a report that has this long to go.
pub fn start_planned_attempt(report_left: Duration, options: Str = "--patience 0s") -> HostProcess {
  expect run_job("compact", 800ms) == 0
  start_attempt("--job compact {options} vacuum", :report(100ms + report_left), 1ms)
}

// What becomes of an administrator.
pub type Fate = left_alone | told_to_stop | killed

// Runs copies of a command together, which all have to end in this way. Returns how many
// milliseconds the slowest one took.
fn time_together(count: Int, line: Str, exit_code: Int, stderr: Str) -> Int {
  began = scenarios.now()
  processes = List.filled_by(count, _ => start_command(line))
  for process in processes {
    expect process.wait_for_exit(1m) == exit_code and process.stderr() == stderr
  }

  scenarios.now() - began
}

// Times instant readers, who all have to get in.
pub fn time_readers(count: Int) -> Int { time_together(count, "read db -k peek peek", 0, "") }

// Times readers who all have to give up, and run nothing.
pub fn time_quitters(count: Int, patience: Str) -> Int {
  line = "read db -k page --patience {patience} fail"
  took = time_together(count, line, 75, "polite: gave up waiting\n")
  expect not commands_run().has(["fail"])
  took
}

// Starts an instant reader at each interval for this long, with the kind that's given for its
// number.
pub fn send_readers(time: Duration, interval: Duration, kind_of: fn(Int) -> Text) {
  for number in 0..time.ms() / interval.ms() {
    _ = start_command("read db -k {kind_of(number)} peek")
    scenarios.wait(interval)
  }
}

// What status says is left of the allowance, which has to be under a second.
pub fn ms_left() -> Int {
  shown = run_command("status db").stdout
  if shown.contains(", 0s left") { return 0 }
  shown.cut_text("ms left").0.cut_last(' ').1?.to_int() else panic("status shows what's left")
}

// The lines that status prints about kinds and jobs.
pub fn habits_shown() -> List<Text> {
  shown = run_command("status db").stdout
  shown.lines()
    .filter(line => line.starts_with("kind:") or line.starts_with("job:"))
    .map(line => "{line}")
}
