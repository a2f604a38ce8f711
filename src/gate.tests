const closure = Closure { ticket: 1, pid: 1, allowance: 100, reopens_by: 1000 }

test "a longer queue spends the allowance sooner" {
  expect closed_for(closure, [0], 0) == 100
  expect closed_for(closure, [0, 0, 0, 0], 0) == 25
  expect closed_for(closure, [20, 0], 59) == 1
  expect closed_for(closure, [20, 0], 60) is none
}

test "a gate with nobody behind it opens at its time limit" {
  expect closed_for(closure, [], 999) == 1
  expect closed_for(closure, [], 1000) is none
}

test "an arrival in the future earns no credit" {
  expect closed_for(closure, [0, 1 << 53], 100) is none
}

test "a job has room while each queued reader could also wait for it" {
  expect has_room(closure, [0, 0], 40, 10) and not has_room(closure, [0, 0], 40, 11)
  expect not has_room(closure, [0, 0, 0], 40, 0)
  expect has_room(closure, [], times.longest, 999)
  expect not has_room(closure, List.filled(5000, Micros(0)), times.longest, 0)
}

test "matches a count of each tick that each reader waits" (arrivals: List<u8>, now: u8) {
  var ticks = 0
  for tick in 0..Int(now) { ticks += arrivals.count(arrival => arrival <= tick) }
  expect (closed_for(closure, arrivals.map(arrival => Micros(arrival)), now) is none)
    == (ticks >= 100)
}
