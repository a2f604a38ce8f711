// The processes that pass to this one when their parents end. Whatever descriptors they keep and
// whatever session they join, a command's descendants are all below this one until they end.
import exec
import sockets
import tasks
import unix

// This is only for when the system can't list them, as when it's out of descriptors.
const retry_interval = 1s

// `strangers` are the children that we had already, which are no part of the command: a shell's
// `> >(gzip)` makes one. `may_be_mixed` says that some orphans may not be the command's either.
pub type Orphans { strangers: List<Int>, is_adopting: Bool, pub readonly may_be_mixed: Bool }

// This has to come before the command starts. Without /proc it fails, and none are ever found.
pub fn Orphans.adopt() -> Orphans {
  is_adopting = Exec.adopt_orphans() is :done
  strangers = Orphans { strangers: [], is_adopting, may_be_mixed: false }.all()

  // A stranger may leave us orphans, and a container's first process gets everyone's.
  may_be_mixed = is_adopting and (not strangers.is_empty() or Process.pid() == 1)
  Orphans { strangers, is_adopting, may_be_mixed }
}

pub fn Orphans.running(self) -> List<Int> {
  while @is_adopting {
    if Exec.adopted() is :ok(pids) { return pids.filter(pid => not @strangers.has(pid)) }
    _ = tasks.sleep(retry_interval)
  }

  []
}

fn Orphans.ended(self) -> List<Int> {
  while @is_adopting {
    if Exec.unreaped() is :ok(pids) { return pids.filter(pid => not @strangers.has(pid)) }
    _ = tasks.sleep(retry_interval)
  }

  []
}

// Includes those that have yet to be reaped, since one that ends as we look may leave a child that
// we've missed. So if there are none, nothing is left.
pub fn Orphans.all(self) -> List<Int> {
  var pids = @running()
  for pid in @ended() { pids.push_unique(pid) }
  pids
}

pub fn reap() {
  while Exec.reap() is :exited(_, _) | :killed(_, _) {}
}

pub fn Orphans.are_gone(self) -> Bool {
  loop {
    reap()
    if not @running().is_empty() { return false }
    if @all().is_empty() { return true }
  }
}

// `signals` has to include SIGCHLD. The others are dropped.
pub fn Orphans.wait_for_all(self, signals: sockets.SignalQueue) {
  while not @are_gone() { _ = signals.next() }
}
