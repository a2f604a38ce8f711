test "a record reads back from its name" (ticket: Ticket, first: Micros, second: Micros) {
  reader = Reader { kind: "daily-report_2.sql", ticket, pid: first, started: second }
  expect Reader.parse(reader.name()) == reader
  kept = Reader { ..reader, wrapper: first }
  expect Reader.parse(kept.name()) == kept
  visit = Visit { kind: "report", ticket, left_on: first, stayed: second }
  expect Visit.parse(visit.name()) == visit
  run = JobRun { job: "compact", ticket, ended_on: first, took: second }
  expect JobRun.parse(run.name()) == run
  closure = Closure { ticket, pid: 7, allowance: first, reopens_by: second }
  expect Closure.parse(closure.name()) == closure
  delegated = Closure { ..closure, runner: 8, stamp: each(none, some(Int(second))) }
  expect Closure.parse(delegated.name()) == delegated
  arrival = Arrival { attempt_ticket: ticket, nonce: first, at: second }
  expect Arrival.parse(arrival.name()) == arrival
  departed = Arrival { ..arrival, departure: Departure { at: first, reason: each(Reason.all) } }
  expect Arrival.parse(departed.name()) == departed and Sequel.parse(departed.name()) is none
  sequel = Sequel { event: each(Event.all), attempt_ticket: ticket, at: first }
  expect Sequel.parse(sequel.name()) == sequel and Arrival.parse(sequel.name()) is none
  charge = Charge { ticket, ended: first, cost: second }
  expect Charge.parse(charge.name()) == charge
}

test "records have the names that earlier versions wrote" {
  arrival = Arrival { attempt_ticket: 1, nonce: 2, at: 3 }
  expect arrival.name() == "1,2,3"
  expect Arrival { ..arrival, departure: Departure { at: 4, reason: :gave_up } }.name() == "1,2,3,4"
  expect Arrival { ..arrival, departure: Departure { at: 4, reason: :got_in } }.name()
    == "1,2,3,4,1"
  expect Sequel { event: :ended, attempt_ticket: 1, at: 2 }.name() == "entered,1,2"
  expect Sequel { event: :reported, attempt_ticket: 1, at: 2 }.name() == "reported,1,2"
  expect Visit { kind: "page", ticket: 1, left_on: 2, stayed: 3 }.name() == "page,1,2,3"
  expect JobRun { job: "compact", ticket: 1, ended_on: 2, took: 3 }.name() == "compact,1,2,3"
  expect Charge { ticket: 1, ended: 2, cost: 3 }.name() == "1,2,3"
}

test "other files aren't records" {
  name =
    each("", "notes.txt", "a,1,2", "a,1,2,3,4,5", "a b,1,2,3", ",1,2,3", "a,1,2,-3", "a,01,2,3")
  expect Reader.parse(name) is none
}

test "a run and a charge, which share a shelf, aren't taken for each other" {
  expect Charge.parse(JobRun { job: "1", ticket: 2, ended_on: 3, took: 4 }.name()) is none
  expect JobRun.parse(Charge { ticket: 1, ended: 2, cost: 3 }.name()) is none
}
