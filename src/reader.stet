// The wrapper that readers use.
import tasks
import ./commands
import ./folder_lock

const poll_interval = 10ms

pub fn read(folder: Path, words: commands.Words) -> commands.Ending {
  lock = enter(folder)
  commands.run_reader(words, lock)
}

fn enter(folder: Path) -> folder_lock.Shared {
  loop {
    if folder_lock.try_shared(folder) is some(lock) { return lock }
    _ = tasks.sleep(poll_interval)
  }
}
