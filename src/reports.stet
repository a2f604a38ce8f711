// The words that administrators read.
import ./allowance { Policy }
import ./forecast { Habits }
import ./records { Reader }
import ./times { Micros, show }

pub fn describe_policy(policy: Policy) -> Text {
  "{show(policy.allowance())} of reader waiting per {show(policy.window())}"
}

pub fn describe_reader(reader: Reader, habits: Habits, now: Micros) -> Text {
  elapsed = times.between(reader.started, now)
  outlook = match habits.stays_of(reader.kind).last() {
    none => "first of its kind"
    some(longest) if elapsed >= longest => "{show(elapsed - longest)} overdue"
    some(_) => "about {show(habits.time_left(reader, now))} to go"
  }

  "{reader.kind} (pid {reader.pid}, in for {show(elapsed)}, {outlook})"
}

// The kind has to be one of `habits.kinds()`.
pub fn describe_kind(kind: Str, habits: Habits) -> Text {
  stays = habits.stays_of(kind)
  usual = show(stays[stays.size / 2])
  longest = show(stays[stays.size - 1])
  "{kind} ({stays.size.with_noun("visit", "visits")}, usually {usual}, at most {longest})"
}
