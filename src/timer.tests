const second = 1_000_000

test "TERM is due once at the limit, and KILL from two seconds later" {
  var timer = Timer.new(5 * second, second)
  expect timer.take_signal(6 * second - 1) is none and not timer.has_run_out()
  expect timer.pause(6 * second - 1, 1s) == 1us and timer.time_to_kill(5 * second) == 3s
  expect timer.take_signal(6 * second) == some(:term) and timer.has_run_out()
  expect timer.take_signal(8 * second - 1) is none
  expect timer.pause(8 * second + 1, 1s) == 0s
  expect timer.take_signal(8 * second) == some(:kill)
  expect timer.pause(8 * second, 1s) == 1s
  expect timer.take_signal(9 * second) == some(:kill)
}

test "a TERM that's late still has its two seconds" {
  var timer = Timer.new(0, second)
  expect timer.take_signal(60 * second) == some(:term)
  expect timer.pause(60 * second, 1h) == 2s
}

test "with no limit, nothing is ever due" {
  var timer = Timer.new(0, none)
  expect timer.take_signal(times.longest) is none and timer.pause(times.longest, 1s) == 1s
}
