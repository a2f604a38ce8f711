// Maintenance never overlaps a reader, and never kills one.
import exec { Script }
import tasks
import server/scenarios { run_command, start_command }
import ../main { with_folder }
import ./helpers { commands_run, time_readers }
import ./room { Room, WatchedRoom, with_watched_folder }

with scenarios
with Room = WatchedRoom.new()

test "maintenance waits for a reader, and a reader for maintenance" {
  with_folder(() => {
    first = start_command("read db -k report report")
    scenarios.wait(59s)
    admin = start_command("maintain db vacuum")
    scenarios.wait(500ms)
    expect commands_run() == [["report"]]
    scenarios.wait(1s)
    expect first.exit_code() == 0 and commands_run() == [["report"], ["vacuum"]]

    second = start_command("read db -k fail fail")
    scenarios.wait(2s)
    expect commands_run().size == 2
    expect admin.wait_for_exit(1s) == 0 and second.wait_for_exit(1s) == 3
  })
}

test "maintenance gives up, and leaves the reader alone" {
  with_folder(() => {
    process = start_command("read db -k report report")
    scenarios.wait(1s)
    expect run_command("maintain db --patience 5s vacuum").exit_code == 75
    expect run_command("maintain db nothing").exit_code == 127
    expect process.wait_for_exit(1m) == 0
    expect commands_run() == [["report"]] and Exec.signals.is_empty()
  })
}

test "a reader who can't be recorded still keeps apart from maintenance" {
  with_folder(() => {
    admin = start_command("maintain db vacuum")
    scenarios.wait(1s)
    scenarios.remove_file("db/.polite/tickets")
    _ = start_command("read db -k report report")
    scenarios.wait(1900ms)
    expect commands_run() == [["vacuum"]]
    expect admin.wait_for_exit(1s) == 0

    scenarios.wait(1s)
    expect run_command("init db").exit_code == 0
    expect run_command("maintain db --patience 0s peek").exit_code == 75
    expect commands_run() == [["vacuum"], ["report"]]
  })
}

test "in any order, and whatever the disk does, maintenance is alone and readers get in" {
  set_time_limit(120s)
  with_watched_folder(() => {
    lines = [
      "read db -k a stay 30",
      "maintain db --patience 100ms work 30",
      "read db -k b stay 30",
      "maintain db --patience 100ms work 30",
    ]

    // A simulated child doesn't inherit the lock, so test/reading.py kills a reader's wrapper.
    _ = simulate(except: [:process_crash], () => tasks.map(lines, line => run_command(line)))
    expect not Room.was_shared_with_maintenance

    // A crash may have ended programs that were in the room, so this one stays out of it.
    Exec.register("peek", Script {})
    expect time_readers(1) < 100
    expect run_command("init db --window 1ms").exit_code == 0
    expect run_command("maintain db --patience 2s peek").exit_code == 0
  })
}
