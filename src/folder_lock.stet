// The lock that keeps readers and maintenance apart. It's an flock on the data folder itself, so
// the kernel enforces it, and flock(1) can take it too.
import exec
import io
import net
import ./patience { GaveUp }

// Only this module makes these, so code that takes one has the lock.
pub type Shared { lock: io.Lock }
pub type Exclusive { lock: io.Lock }

// Returns none if maintenance, or another program, has the folder to itself.
pub fn try_shared(folder: Path) -> Shared? {
  lock = io.lock("{folder}/", 0s, shared: true) catch io.Error { reason: :busy, .. } { return none }
  Shared { lock }
}

pub fn wait_for_shared(folder: Path, longest: Duration = forever) -> Shared {
  lock = io.lock("{folder}/", longest, shared: true) catch io.Error { reason: :busy, .. } {
    fail GaveUp {}
  }

  Shared { lock }
}

// Returns none if anyone has the folder.
pub fn try_exclusive(folder: Path) -> Exclusive? {
  lock = io.lock("{folder}/", 0s) catch io.Error { reason: :busy, .. } { return none }
  Exclusive { lock }
}

// These return a descriptor for a child. The lock lasts until every copy of that is closed too.
pub fn Shared.lend(self) -> net.Conn { descriptor_of(@lock) }
pub fn Exclusive.lend(self) -> net.Conn { descriptor_of(@lock) }

fn descriptor_of(lock: io.Lock) -> net.Conn {
  match Exec.from_file(lock.file, 0) {
    :ok(descriptor) => descriptor
    :failed(reason) => fail reason
  }
}
