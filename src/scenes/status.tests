// `status` shows who is in the folder, how long they usually stay, and any attempt.
import server/scenarios { run_command, start_command }
import ../main { with_folder }
import ./helpers { start_attempt }

with scenarios

test "status lists the readers who are in, and not those who have left or were killed" {
  with_folder(() => {
    first = start_command("read db -k report report")
    scenarios.wait(20s)
    second = start_command("read db -k export report")
    scenarios.wait(1500ms)
    expect run_command("status db").stdout == """
      allowance: 2s of reader waiting per 30s, 2s left by past attempts
      reader: report (pid 4000001, in for 21.5s, first of its kind)
      reader: export (pid 4000004, in for 1.5s, first of its kind)

      """

    // Without its wrapper, a reader goes by its keeper's pid until its command ends.
    second.signal(:kill)
    expect first.wait_for_exit(1m) == 0
    expect run_command("status db").stdout.contains("reader: export (pid 4000005, in for 40s,")
    scenarios.wait(21s)
    expect run_command("status db").stdout
      == "allowance: 2s of reader waiting per 30s, 2s left by past attempts\nreaders: none\nkind: report (1 visit, usually 1m00s, at most 1m00s)\n"
  })
}

test "past visits say how long a reader has to go" {
  with_folder(() => {
    expect run_command("read db -k job vacuum").exit_code == 0
    _ = start_command("read db -k job report")
    scenarios.wait(1500ms)
    expect run_command("status db").stdout.contains("in for 1.5s, about 1.5s to go)")
    scenarios.wait(10s)
    expect run_command("status db").stdout.contains("in for 11.5s, 8.5s overdue)")
  })
}

test "readers who leave together all add to the history, which stays short" {
  with_folder(() => {
    readers = List.filled_by(40, _ => start_command("read db -k job vacuum"))
    for process in readers {
      expect process.wait_for_exit(1m) == 0 and process.stderr() == ""
    }

    expect run_command("status db").stdout.contains("kind: job (32 visits, usually 3s, at most 3s)")
  })
}

test "status shows an attempt while it's alive, and its cost afterward" {
  with_folder(() => {
    _ = start_attempt()
    queued = start_command("read db -k peek peek")
    scenarios.wait(1500ms)
    expect run_command("status db").stdout
      .contains("attempt: pid 4000004, for which 1 reader waited 1.5s")
    expect queued.wait_for_exit(1s) == 0
    scenarios.wait(10ms)
    afterward = run_command("status db").stdout
    expect afterward.contains(", 0s left") and not afterward.contains("attempt:")
  })
}
