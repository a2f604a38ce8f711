// Says when maintenance has to be signaled, to keep it within its limit.
import unix
import ./times { Micros }

// The time between SIGTERM and SIGKILL.
const grace: Micros = 2_000_000

// `began` is when the lock was won, and `stopped_at` is when SIGTERM was called for.
pub type Timer {
  pub readonly began: Micros,
  pub readonly limit: Micros?,
  pub readonly stopped_at: Micros? = none,
  pub readonly has_killed: Bool = false,
}
  claim if @stopped_at is some(time) { @limit is some(limit) and time >= @began + limit }
  claim if @has_killed { @stopped_at is not none }

pub fn Timer.new(began: Micros, limit: Micros?) -> Timer { Timer { began, limit } }

pub fn Timer.has_run_out(self) -> Bool { @stopped_at is not none }

// The signal that every process should get now. Only ask while some process is still running.
pub fn Timer.take_signal(edit self, now: Micros) -> unix.SignalKind? {
  claim @began == old @began and @limit == old @limit

  // Nothing is signaled before its limit, or without one.
  claim if result is not none { @limit is some(limit) and now >= @began + limit }

  // TERM comes as soon as the limit has, and KILL whenever 2s have passed since.
  claim match old @stopped_at {
    none => if @limit is some(limit) and now >= @began + limit {
      result == some(:term) and @stopped_at == now
    } else {
      result is none and @stopped_at is none
    }
    some(time) => @stopped_at == time
      and if now >= time + 2_000_000 { result == some(:kill) } else { result is none }
  }

  claim @has_killed == (old @has_killed or result == some(:kill))

  if now < try @next_step() { return none }
  if @has_run_out() {
    @has_killed = true
    return :kill
  }

  @stopped_at = now
  :term
}

// How long to wait before asking again, which is `longest` unless a new signal is due sooner.
pub fn Timer.pause(self, now: Micros, longest: Duration) -> Duration {
  // Whoever waits this long misses neither signal.
  claim if @stopped_at is none and @limit is some(limit) {
    result.micros() <= max(@began + limit - now, 0)
  }

  claim if @stopped_at is some(time) and not @has_killed {
    result.micros() <= max(time + 2_000_000 - now, 0)
  }

  step = @next_step() else return longest
  if @has_killed { return longest }
  min(max(step - now, 0) * 1us, longest)
}

// How long it is until KILL, if TERM is sent at the limit.
pub fn Timer.time_to_kill(self, now: Micros) -> Duration {
  limit = @limit else return forever
  max(@began + limit + grace - now, 0) * 1us
}

fn Timer.next_step(self) -> Int? {
  if @stopped_at is some(time) { time + grace } else { @began + try @limit }
}
