// A reader runs as it would without its wrapper, whether or not it can be recorded.
import exec { Script }
import server/scenarios { CommandResult, run_command, start_command }
import ../main { keeper_program, with_folder }

with scenarios

test "a reader ends as its command does" {
  with_folder(() => {
    expect run_command("read db -k fail fail") == CommandResult { exit_code: 3 }
    expect run_command("read db -k nothing nothing") == CommandResult {
      exit_code: 127,
      stderr: "polite: can't run nothing: no such file or folder\n",
    }

    expect run_command("read elsewhere -k fail fail").exit_code == 125
    expect run_command("read db -k report").exit_code == 2
  })
}

test "readers don't wait for each other" {
  with_folder(() => {
    readers = [start_command("read db -k report report"), start_command("read db -k report report")]
    scenarios.wait(61s)
    for process in readers { expect process.exit_code() == 0 }
  })
}

test "a reader runs even if it can't be recorded" {
  with_folder(() => {
    scenarios.remove_file("db/.polite/tickets")
    expect run_command("read db -k fail fail") == CommandResult {
      exit_code: 3,
      stderr: "polite: this reader isn't recorded: \"db/.polite/tickets\": no such file or folder\n",
    }
  })
}

test "a reader runs even if its keeper can't, as on a machine with no /proc" {
  with_folder(() => {
    Exec.register_once(keeper_program, Script { runnable: false })
    result = run_command("read db -k fail fail")
    expect result.exit_code == 3 and result.stderr.contains("this reader has no keeper")
  })
}
