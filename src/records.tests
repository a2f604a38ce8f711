test "a record reads back from its name" (ticket: Ticket, first: Micros, second: Micros) {
  reader = Reader { kind: "daily-report_2.sql", ticket, pid: first, started: second }
  expect Reader.parse(reader.name()) == reader
  visit = Visit { kind: "report", ticket, left_on: first, stayed: second }
  expect Visit.parse(visit.name()) == visit
}

test "other files aren't records" {
  name = each("", "notes.txt", "a,1,2", "a,1,2,3,4", "a b,1,2,3", ",1,2,3", "a,1,2,-3", "a,01,2,3")
  expect Reader.parse(name) is none
}
