// The words that administrators read.
import io
import ./allowance { Policy }
import ./attempt { Cause }
import ./forecast { Habits }
import ./gate
import ./moment { Obstacle, Plan }
import ./notices { Notices }
import ./processes
import ./records { Arrival, Closure, Reader }
import ./times { Micros, show }

pub fn describe_policy(policy: Policy) -> Text {
  "{show(policy.allowance())} of reader waiting per {show(policy.window())}"
}

pub fn describe_attempt(closure: Closure, arrivals: [Arrival], now: Micros) -> Text {
  "pid {closure.pid}, for which {describe_queue(arrivals, now)} so far"
}

pub fn describe_reader(reader: Reader, habits: Habits, now: Micros) -> Text {
  elapsed = times.between(reader.started, now)
  outlook = match habits.stays_of(reader.kind).last() {
    none => "first of its kind"
    some(longest) if elapsed >= longest => "{show(elapsed - longest)} overdue"
    some(_) => "about {show(habits.time_left(reader, now))} to go"
  }

  "{reader.kind} (pid {processes.pid_of(reader)}, in for {show(elapsed)}, {outlook})"
}

// Describes a kind's visits or a job's runs by their lengths, shortest first.
pub fn describe_habit(name: Str, lengths: [Micros], noun: Str) -> Text {
  usual = show(times.median(lengths) else panic("it has been seen"))
  longest = show(lengths[lengths.size - 1])
  "{name} ({lengths.size.with_noun(noun, "{noun}s")}, usually {usual}, at most {longest})"
}

// Standard output belongs to the user's command.
pub fn say(message: Str) { io.print_error("polite: {message}") }

pub fn waiting(obstacle: Obstacle, habits: Habits, now: Micros) {
  cause: Text = match obstacle {
    :other_administrator => "another administrator's attempt"
    :allowance_spent => "the spent allowance to come back"
    :queue_passing => "the last attempt's queue to pass"
    :slow_reader(reader) => describe_reader(reader, habits, now)
    :crowd(cost, unspent) => "a lull ({describe_forecast(cost, unspent)})"
    :long_job(length, cost, unspent) =>
      "a lull (the job takes about {show(length)}, so {describe_forecast(cost, unspent)})"
  }

  say("waiting for {cause}")
}

fn describe_forecast(cost: Micros, unspent: Micros) -> Text {
  "readers would wait about {show(cost)} in all, with {show(unspent)} to spend"
}

pub fn closing(number: Int, plan: Plan) {
  terms = "{show(plan.allowance)} of waiting to spend, expected to clear in {show(plan.expected)}"
  say("attempt {number}: closing the gate ({terms})")
}

pub fn got_lock(edit notices: Notices, number: Int, took: Int) {
  notices.say("attempt {number}: got the lock after {show(took)}")
}

pub fn finished(number: Int, arrivals: [Arrival], now: Micros) {
  say("attempt {number}: maintenance is over, and {describe_queue(arrivals, now)}")
}

pub fn finished_uncharged(number: Int, why: io.Error) {
  say("attempt {number}: maintenance is over, but couldn't be charged yet: {why}")
}

pub fn not_handed_over(edit notices: Notices, number: Int, why: io.Error) {
  notices.say("attempt {number}: the folder that's there now couldn't be charged: {why}")
}

// The reason comes next, as the program's last line.
pub fn failed(number: Int) { say("attempt {number}: abandoned because of an error") }

pub fn abandoned(
  number: Int,
  closure: Closure,
  cause: Cause,
  arrivals: [Arrival],
  spoilers: [Reader],
  habits: Habits,
  now: Micros,
) {
  // The administrator may have been frozen until long after the gate opened.
  was_spent = gate.waited(arrivals, min(now, closure.reopens_by)) >= closure.allowance
  why: Text = match cause {
    :signal(kind) => "of SIG{kind.name.upper_ascii()}"
    :no_room => "the job wouldn't fit"
    :gate_opened if was_spent => "its allowance is spent"
    :gate_opened => "the readers overstayed"
  }

  say("attempt {number}: abandoned because {why}, and {describe_queue(arrivals, now)}")
  if spoilers.is_empty() {
    say("attempt {number}: spoiled by no recorded reader, so something else may hold the lock")
  }

  for reader in spoilers {
    say("attempt {number}: spoiled by {describe_reader(reader, habits, now)}")
  }
}

pub fn found_dead(closure: Closure, is_charged: Bool) {
  charge = if is_charged {
    "is now charged to the allowance"
  } else {
    "will be charged once its command has ended"
  }

  say("an attempt by pid {closure.pid} was cut short, and {charge}")
}

pub fn quitters(number: Int, count: Int) { say_quitters("attempt {number}", count) }

pub fn quitters_of_dead(closure: Closure, count: Int) {
  say_quitters("the attempt by pid {closure.pid}", count)
}

fn say_quitters(subject: Str, count: Int) {
  if count > 0 {
    say("{subject}: {count.with_noun("reader", "readers")} gave up")
  }
}

pub fn gave_up(attempts: Int) {
  say("gave up after {attempts.with_noun("attempt", "attempts")}")
}

fn describe_queue(arrivals: [Arrival], now: Micros) -> Text {
  if arrivals.is_empty() { return "no reader waited" }
  "{arrivals.size.with_noun("reader", "readers")} waited {show(gate.waited(arrivals, now))} in all"
}
