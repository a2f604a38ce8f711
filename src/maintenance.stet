// The administrator's command.
import io
import tasks
import ./commands
import ./folder_lock
import ./ledger { Ledger }

const poll_interval = 10ms

// Returns how the command ended, or none if there was no moment to run it.
pub fn maintain(folder: Path, words: commands.Words, patience: Duration) -> commands.Ending? {
  commands.check_runnable(words)
  Ledger.open(folder).remove_gone_readers()
  give_up_at = Clock.monotonic() + patience
  loop {
    if folder_lock.try_exclusive(folder) is some(lock) {
      return commands.run_maintenance(words, lock)
    }

    if Clock.monotonic() >= give_up_at { break }
    _ = tasks.sleep(poll_interval)
  }

  io.print_error("polite: gave up after {patience}")
  none
}
