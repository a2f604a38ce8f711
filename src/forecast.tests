fn visit(kind: Kind, stayed: Micros, left_on: Micros = 0) -> Visit {
  Visit { kind, ticket: 0, left_on, stayed }
}

fn guess(stays: [Micros], elapsed: Micros) -> Micros {
  history = stays.map(stayed => visit("report", stayed)) + [visit("other", 9999)]
  reader = Reader { kind: "report", ticket: 0, pid: 1, started: 500 }
  Habits.learn(history).time_left(reader, 500 + elapsed)
}

test "a reader is expected to stay as long as its kind usually does" {
  expect guess([60, 900, 50], 0) == 60
  expect guess([60, 900, 50], 45) == 15
}

test "a reader who outlasts the quick visits is taken for a slow one" {
  expect guess([10, 10, 10, 600], 9) == 1
  expect guess([10, 10, 10, 600], 10) == 590
}

test "an overdue or unknown reader is expected to overstay by as much again" {
  expect guess([50, 60], 60) == 0
  expect guess([50, 60], 100) == 40
  expect guess([], 100) == 100
}

test "each kind keeps its newest visits" {
  history = List.filled_by(34, i => visit("report", 1, 100 + i)) + [visit("rare", 1, 5)]
  expect outdated(history, "report", 200).map(gone => gone.left_on) == [101, 100]
  expect outdated(history, "rare", 200).is_empty()
}

test "learning goes on after the date is set back" {
  history = List.filled_by(32, i => visit("report", 1, 100 + i)) + [visit("report", 1, 5)]
  expect outdated(history, "report", 5).map(gone => gone.left_on) == [100]
}

test "the outlook goes by the slowest reader, and by how often readers have come of late" {
  second = 1_000_000
  now = 100 * second
  report = Reader { kind: "report", ticket: 1, pid: 1, started: now - 8 * second }
  lookup = Reader { kind: "lookup", ticket: 2, pid: 2, started: now }
  reports = [visit("report", 8 * second)]
  lookups = List.filled_by(31, i => visit("lookup", second / 10, now - i * second / 10))

  // About ten a second, for two seconds, would wait for a second each.
  busy = outlook([lookup, report], reports + lookups, now, now)
  expect busy.slowest == report and busy.clears_in == 2 * second
  expect busy.cost == 19_354_839
  expect outlook([report], reports + lookups, now, now + 60 * second).cost == 0
  expect outlook([], reports + lookups, now, now)
    == Outlook { slowest: none, clears_in: 0, cost: 0 }
}

test "a kind's margin shrinks as its visits add up" {
  report = Reader { kind: "report", ticket: 1, pid: 1, started: 0 }
  clears_in = [1, 2, 20].map(visits => {
    outlook([report], List.filled_by(visits, _ => visit("report", 8000)), 7900, 0).clears_in
  })

  expect clears_in == [2100, 1100, 200]
}

test "the readers who would come before a job ends all wait for the rest of it" {
  second = 1_000_000
  now = 100 * second
  lookups = List.filled_by(21, i => visit("lookup", 0, now - (i * second / 10) - 1))

  // Ten a second come for two seconds. With the report, eleven came in the last second, and they go
  // on for three, since the folder takes one to clear.
  expect outlook([], lookups, now, now, 2 * second).cost / 1000 == 19_999
  report = Reader { kind: "report", ticket: 1, pid: 1, started: now - second }
  expect outlook([report], lookups, now, now, 2 * second).cost / 1000 == 49_499

  expect outlook([], lookups, now, now, times.longest).cost == times.longest
  expect outlook([], lookups, now, now + 60 * second, times.longest).cost == 0
}

// Each of these comes `gap` times 4ms after the one before, and stays for `stay` times 100ms.
data Comer { gap: u8, stay: u8, kind: u8 }

// What the traffic would cost a job of 1s just as the last of them has come, going by the records
// that they'd have left.
fn forecast_after(comers: [Comer]) -> Micros {
  var visits = List<Visit>(), now = 1
  for ticket, comer in comers {
    now += Int(comer.gap) * 4000 + 1
    stayed = Int(comer.stay) * 100_000
    visits.push(Visit { kind: "kind{comer.kind}", ticket, left_on: now + stayed, stayed })
  }

  now += 1
  var history = List<Visit>(), readers = List<Reader>()
  for past in visits.sorted_by(past => past.left_on) {
    if past.left_on > now {
      readers.push(Reader {
        kind: past.kind,
        ticket: past.ticket,
        pid: 1,
        started: past.left_on - past.stayed,
      })

      continue
    }

    history.push(past)
    gone = outdated(history, past.kind, past.left_on)
    history.retain(each => not gone.has(each))
  }

  (arrival_rate(readers, history, now, now) * 5.0e11).round().to_int_clamped(0, times.longest)
}

test "the forecast goes by when readers came, whatever their kinds and however long they stayed" (
  comers: [Comer; 80],
) {
  kinds = each(1, 3, 256)
  mixed = comers.map(comer => Comer { ..comer, kind: u8(Int(comer.kind) % kinds) })
  expect forecast_after(mixed)
    == forecast_after(comers.map(comer => Comer { ..comer, stay: 0, kind: 0 }))
}

test "traffic is seen even if a kind's last 32 visits are all slow ones that ended together" {
  slow = List.filled(40, Comer { gap: 0, stay: 100, kind: 0 })
  quick = List.filled(100, Comer { gap: 25, stay: 0, kind: 0 })
  expect 4_900_000 <= forecast_after(slow + quick) <= 5_000_000
}

test "a reader who came long before doesn't water down a busy spell" (earlier: [u8; 20]) {
  busy = List.filled(each(8, 20), Comer { gap: 25, stay: 0, kind: 0 })
  expect forecast_after(earlier.map(gap => Comer { gap, stay: 0, kind: 1 }) + busy)
    >= forecast_after(busy)
}

test "a visit that's only kept for the traffic isn't among its kind's last 32" {
  history = List.filled_by(32, i => visit("report", 90, 100 + i)) + [visit("report", 1, 99)]
  expect outdated(history, "report", 200).is_empty()
  expect Habits.learn(history).stays_of("report") == List.filled(32, Micros(90))
}

test "a reader whose keeper is still there only came once" {
  keeper = Reader { kind: "report", ticket: 2, pid: 1, started: 100, wrapper: 1 }
  history = [Visit { kind: "report", ticket: 1, left_on: 150, stayed: 50 }]
  expect arrival_rate([keeper], history, 200, 200) == 0.0
}
