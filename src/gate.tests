const closure = Closure { ticket: 1, pid: 1, allowance: 100, reopens_by: 1000 }

fn came_at(moments: [Micros]) -> List<Arrival> {
  moments.map(at => Arrival { attempt_ticket: 1, nonce: 0, at })
}

fn gave_up(at: Micros, left: Micros) -> Arrival {
  Arrival { attempt_ticket: 1, nonce: 0, at, departure: Departure { at: left, reason: :gave_up } }
}

test "a longer queue spends the allowance sooner" {
  expect closed_for(closure, came_at([0]), 0) == 100
  expect closed_for(closure, came_at([0, 0, 0, 0]), 0) == 25
  expect closed_for(closure, came_at([20, 0]), 59) == 1
  expect closed_for(closure, came_at([20, 0]), 60) is none
}

test "a gate with nobody behind it opens at its time limit" {
  expect closed_for(closure, [], 999) == 1
  expect closed_for(closure, [], 1000) is none
}

test "an arrival in the future earns no credit" {
  expect closed_for(closure, came_at([0, 1 << 53]), 100) is none
}

test "a job has room while each queued reader could also wait for it" {
  expect has_room(closure, came_at([0, 0]), 40, 10)
    and not has_room(closure, came_at([0, 0]), 40, 11)
  expect not has_room(closure, came_at([0, 0, 0]), 40, 0)
  expect has_room(closure, [], times.longest, 999)
  expect not has_room(closure, came_at(List.filled(5000, Micros(0))), times.longest, 0)
}

test "the gate matches a count of each tick that each reader waits" (arrivals: List<u8>, now: u8) {
  var ticks = 0
  for tick in 0..Int(now) { ticks += arrivals.count(arrival => arrival <= tick) }
  expect (closed_for(closure, came_at(arrivals.map(arrival => Micros(arrival))), now) is none)
    == (ticks >= 100)
}

test "a reader who gave up has spent what it waited, and spends no more" {
  expect closed_for(closure, [gave_up(0, 30)], 500) == 500
  expect closed_for(closure, came_at([40]) + [gave_up(0, 30)], 50) == 60
  expect closed_for(closure, [gave_up(0, 50), gave_up(10, 60)], 60) is none
  expect charge(closure, [gave_up(0, 30), gave_up(7, 7)], 900).cost == 30
}

test "a job needs no room for a reader who gave up" {
  queue = came_at([40]) + [gave_up(0, 30), gave_up(50, 50)]
  expect has_room(closure, queue, 60, 50) and not has_room(closure, queue, 61, 50)
  expect has_room(closure, [gave_up(0, 30)], times.longest, 50)
}

test "the gate matches a count of ticks when readers leave, even at odd times" (
  stays: List<(u8, u8?)>,
  now: u8,
  length: u8,
) {
  queue = stays.map(((at, left)) => Arrival {
    attempt_ticket: 1,
    nonce: 0,
    at,
    departure: left.map(time => Departure { at: time, reason: :gave_up }),
  })

  queued = List.filled_by(
    256,
    tick => stays.count(((at, left)) => at <= tick and not (left is some(time) and time <= tick)),
  )
  ticks = queued[..Int(now)].sum()
  expect waited(queue, now) == ticks
  expect (closed_for(closure, queue, now) is none) == (ticks >= 100)

  // A reader whose arrival is in the future is in the queue all the same.
  remaining = stays.count(((_, left)) => not (left is some(time) and time <= now))
  expect has_room(closure, queue, length, now) == (ticks + remaining * length <= 100)
}

test "a reader who came after an attempt ended didn't give up on it" {
  expect quitters(
    came_at([0]) + [gave_up(0, 30), gave_up(40, 60), gave_up(50, 50), gave_up(51, 52)],
    50,
  ) == 3
}
