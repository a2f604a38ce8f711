// These tests run the real main as several processes on a simulated machine.
import exec { Script }
import server/scenarios { CommandResult, run_command, start_command }

with scenarios

// Runs a scene on a machine that has the folder db, and a few programs for the wrapper to run.
fn with_folder(scene: fn()) {
  scenarios.run(main, autostart: false, files: [("db/table", "rows")], () => {
    Exec.only_scripts = true
    Exec.register("fail", Script { code: 3 })
    Exec.register("report", Script { steps: [:sleep(60s)] })
    scene()
  })
}

test "a reader ends as its command does" {
  with_folder(() => {
    expect run_command("read db fail") == CommandResult { exit_code: 3 }
    expect run_command("read db nothing") == CommandResult {
      exit_code: 127,
      stderr: "polite: can't run nothing: no such file or folder\n",
    }

    expect run_command("read elsewhere fail").exit_code == 125
    expect run_command("read db").exit_code == 2
  })
}

test "readers don't wait for each other" {
  with_folder(() => {
    readers = [start_command("read db report"), start_command("read db report")]
    scenarios.wait(61s)
    for process in readers { expect process.exit_code() == 0 }
  })
}
