// Times and lengths of time, as the whole numbers that records hold.
import tasks
import unix

pub const longest = 1 << 53  // This is about 285 years.
pub type Micros = Int where 0 <= it <= longest

// The time since the machine started, which all its processes agree on, and which never jumps.
pub fn now() -> Micros { Process.read_clock(:since_boot) / 1000 }

// The time since 1970. It can jump, so it's only for history, which has to outlast a reboot.
pub fn date() -> Micros { Clock.now().micros() }

// Is 0 if `end` isn't after `start`.
pub fn between(start: Micros, end: Micros) -> Micros { max(end - start, 0) }

// The middle one of some sorted lengths, or the longer of two middle ones.
pub fn median(sorted: [Micros]) -> Micros? { sorted.get(sorted.size / 2) }

pub fn sleep(time: Micros) { _ = tasks.sleep(time * 1us) }

// Rounds to what a person wants to read, such as 12ms, 1.3s, 1m00s or 1h02m.
pub fn show(micros: Int) -> Text {
  ms = (micros + 500) / 1000
  if ms < 1000 {
    return if ms == 0 { "0s" } else { "{ms}ms" }
  }

  tenths = (ms + 50) / 100
  if tenths < 600 { return "{Duration.from_ms(tenths * 100)}" }

  seconds = (ms + 500) / 1000
  if seconds >= 3600 { return "{seconds / 3600}h{(seconds / 60 % 60).zero_pad(2)}m" }
  "{seconds / 60}m{(seconds % 60).zero_pad(2)}s"
}

expect [0, 12_345, 999_999, 1_250_000, 59_990_000, 3_725_000_000].map(micros => show(micros))
  == ["0s", "12ms", "1s", "1.3s", "1m00s", "1h02m"]
