// Says when maintenance has to be signaled, to keep it within its limit.
import unix
import ./times { Micros }

// The time between SIGTERM and SIGKILL.
const grace: Micros = 2_000_000

// `began` is when the lock was won, and `stopped_at` is when SIGTERM was called for.
pub type Timer {
  pub readonly began: Micros,
  pub readonly limit: Micros?,
  pub readonly stopped_at: Micros? = none,
  pub readonly has_killed: Bool = false,
}

pub fn Timer.new(began: Micros, limit: Micros?) -> Timer { Timer { began, limit } }

pub fn Timer.has_run_out(self) -> Bool { @stopped_at is not none }

// The signal that every process should get now. Only ask while some process is still running.
pub fn Timer.take_signal(edit self, now: Micros) -> unix.SignalKind? {
  if now < try @next_step() { return none }
  if @has_run_out() {
    @has_killed = true
    return :kill
  }

  @stopped_at = now
  :term
}

// How long to wait before asking again, which is `longest` unless a new signal is due sooner.
pub fn Timer.pause(self, now: Micros, longest: Duration) -> Duration {
  step = @next_step() else return longest
  if @has_killed { return longest }
  min(max(step - now, 0) * 1us, longest)
}

fn Timer.next_step(self) -> Int? {
  if @stopped_at is some(time) { time + grace } else { @began + try @limit }
}
