// How long a reader is willing to wait to get in.
import ./times { Micros }

pub data GaveUp {}

// `began` is when the reader started. With no `limit`, it waits for good.
pub data Patience { began: Micros, limit: Duration? }

pub fn Patience.time_left(self, now: Micros) -> Duration {
  claim match @limit {
    none => result == forever
    some(limit) => result.micros() == max(limit.micros() - max(now - @began, 0), 0)
  }

  limit = @limit else return forever
  max(limit - times.between(@began, now) * 1us, 0s)
}

// How long to wait before looking again, which is `longest` unless that's too late. Is none if it's
// time to give up.
pub fn Patience.pause(self, now: Micros, longest: Micros) -> Micros? {
  claim (result is none) == (@limit is some(limit) and max(now - @began, 0) >= limit.micros())
  claim if result is some(time) { time <= longest }

  // Whoever sleeps this long isn't late.
  claim if result is some(time) and @limit is some(limit) { now + time - @began <= limit.micros() }

  left = @time_left(now).micros()
  if left == 0 { return none }
  min(left, longest)
}

expect [0, 160, 200].map(now => Patience { began: 0, limit: 200us }.pause(now, 50))
  == [50, 40, none]

expect Patience { began: 7, limit: 0s }.pause(7, 50) is none
expect Patience { began: 0, limit: none }.pause(times.longest, 50) == 50
