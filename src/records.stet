// What's kept beside the lock. Each record is the name of an empty file, with commas between its
// fields. So it's written in one step or not at all, and nobody has to wait to read or add one.
//
// A time whose name ends in `_on` is a times.date, and every other one is a times.now.
import ./times { Micros }

const kind_characters = ascii_set_where(c => c.is_letter() or c.is_digit() or c is '-' | '_' | '.')

pub type Kind = Text
  where 1 <= it.size <= 100 and it.skip(0, kind_characters) == it.size,
    "has to be 1 to 100 letters, digits, dots, dashes or underscores"

// It's spelled like a kind, but a job and a kind of the same name have nothing to do with each
// other.
pub type JobName = Kind

// Stands for one wrapper, keeper or attempt, and shows whether it's still alive (see ledger.Held).
pub type Ticket = Int where 0 <= it <= 1 << 53

// A reader who is in the folder. Its wrapper and its keeper each have a record, with their own
// ticket and process ID, and in the keeper's, `wrapper` is the wrapper's ticket.
pub data Reader { kind: Kind, ticket: Ticket, pid: Int, started: Micros, wrapper: Ticket? = none }

pub fn Reader.name(self) -> Text {
  name = "{@kind},{@ticket},{@pid},{@started}"
  if @wrapper is some(ticket) { "{name},{ticket}" } else { name }
}

pub fn Reader.parse(name: Str) -> Reader? {
  (kind, some(rest)) = name.cut(',') else return none
  numbers = try numbers_in(rest)
  ([ticket, pid, started] | [ticket, pid, started, _]) = numbers else return none
  Reader { kind: try Kind.of(kind), ticket, pid, started, wrapper: numbers.get(3) }
}

// A reader who has left.
pub data Visit { kind: Kind, ticket: Ticket, left_on: Micros, stayed: Micros }

pub fn Visit.name(self) -> Text { "{@kind},{@ticket},{@left_on},{@stayed}" }

pub fn Visit.parse(name: Str) -> Visit? {
  (kind, some(rest)) = name.cut(',') else return none
  [ticket, left_on, stayed] = try numbers_in(rest) else return none
  Visit { kind: try Kind.of(kind), ticket, left_on, stayed }
}

// A past run of a named job. `ticket` is its attempt's, and `took` is how long it had the lock.
pub data JobRun { job: JobName, ticket: Ticket, ended_on: Micros, took: Micros }

pub fn JobRun.name(self) -> Text { "{@job},{@ticket},{@ended_on},{@took}" }

pub fn JobRun.parse(name: Str) -> JobRun? {
  (job, some(rest)) = name.cut(',') else return none
  [ticket, ended_on, took] = try numbers_in(rest) else return none
  JobRun { job: try JobName.of(job), ticket, ended_on, took }
}

// An attempt that has closed the gate. `allowance` is the reader waiting that it may cause. `pid`
// is the process that the administrator started, and `runner` is that one or its deputy, whichever
// runs the job. `stamp` is that of the records that it was made in. Earlier versions had neither of
// those.
pub data Closure {
  ticket: Ticket,
  pid: Int,
  allowance: Micros,
  reopens_by: Micros,
  runner: Int? = none,
  stamp: Int? = none,
} where stamp is none or runner is not none

pub fn Closure.name(self) -> Text {
  var name = "{@ticket},{@pid},{@allowance},{@reopens_by}"
  if @runner is some(pid) { name.add(",{pid}") }
  if @stamp is some(stamp) { name.add(",{stamp}") }
  name
}

pub fn Closure.parse(name: Str) -> Closure? {
  numbers = try numbers_in(name)
  if numbers.size > 6 { return none }
  [ticket, pid, allowance, reopens_by, ..] = numbers else return none
  Closure { ticket, pid, allowance, reopens_by, runner: numbers.get(4), stamp: numbers.get(5) }
}

// A reader who was held back by an attempt. `nonce` tells apart those who came at the same time.
pub data Arrival { attempt_ticket: Ticket, nonce: Int, at: Micros, departure: Departure? = none }

// When one reader stopped waiting, and why. The rest of the queue waits on.
pub data Departure { at: Micros, reason: Reason }

pub type Reason =
  | gave_up
  | got_in  // The attempt was still alive. After a killed one, the reader adds a Sequel instead.

pub fn Arrival.name(self) -> Text {
  name = "{@attempt_ticket},{@nonce},{@at}"
  departure = @departure else return name
  match departure.reason {
    :gave_up => "{name},{departure.at}"
    :got_in => "{name},{departure.at},1"
  }
}

pub fn Arrival.parse(name: Str) -> Arrival? {
  numbers = try numbers_in(name)
  [attempt_ticket, nonce, at, ..] = numbers else return none
  departure: Departure? = match numbers[3..] {
    [] => none
    [left] => Departure { at: left, reason: :gave_up }
    [left, 1] => Departure { at: left, reason: :got_in }
    else => return none
  }

  Arrival { attempt_ticket, nonce, at, departure }
}

// Something that happened after an attempt's administrator died.
pub data Sequel { event: Event, attempt_ticket: Ticket, at: Micros }

// `word` is how the event is spelled on disk.
pub table Event | word: Str {
  // A reader got in, whether or not it had queued, so the attempt is over for its whole queue.
  // Getting in past a live attempt is only that one reader's Departure.
  ended         | "entered"

  // An administrator reported it, but it was too soon to charge it.
  reported      | "reported"
}

pub fn Sequel.name(self) -> Text { "{@event.word},{@attempt_ticket},{@at}" }

pub fn Sequel.parse(name: Str) -> Sequel? {
  (word, some(rest)) = name.cut(',') else return none
  [attempt_ticket, at] = try numbers_in(rest) else return none
  Sequel { event: try Event.all.first_where(event => event.word == word), attempt_ticket, at }
}

// The reader waiting that an attempt caused, once it's over.
pub data Charge { ticket: Ticket, ended: Micros, cost: Micros }

pub fn Charge.name(self) -> Text { "{@ticket},{@ended},{@cost}" }

pub fn Charge.parse(name: Str) -> Charge? {
  [ticket, ended, cost] = try numbers_in(name) else return none
  Charge { ticket, ended, cost }
}

// Takes only what `name` would write, so that a record can be removed by its `name`.
fn numbers_in(fields: Str) -> List<Micros>? {
  var numbers = List<Micros>()
  for field in fields.split(',') {
    number = try Micros.of(try field.to_int())
    if field != "{number}" { return none }
    numbers.push(number)
  }

  numbers
}
