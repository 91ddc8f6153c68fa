// Returns the order in which channels are served if each asks again at once.
fn turns(priorities: [u8], count: Size) -> List<Int> {
  var arbiter = Arbiter(priorities), order = List<Int>()
  for tick in 0..count {
    if not arbiter.is_anyone_waiting() { break }
    arbiter.serve_next(tick)
    chosen = arbiter.owner
    arbiter.begin_wait(chosen, tick + 1)
    order.push(chosen)
  }

  order
}

test "the highest priority is served, and its equals take turns" {
  expect turns([1, 9, 5], 3) == [1, 1, 1]
  expect turns([4, 1, 4, 4], 7) == [0, 2, 3, 0, 2, 3, 0]
  expect turns([], 1) == []
}

test "a channel that isn't waiting is passed over" {
  var arbiter = Arbiter([9, 1])
  arbiter.end_wait(0)
  expect arbiter.choose() == 1
  arbiter.end_wait(1)
  expect not arbiter.is_anyone_waiting()
}

test "no wait is long enough to make up for a lower priority" {
  var arbiter = Arbiter([254, 255])
  arbiter.serve_next(units.max_tick - 1)
  arbiter.begin_wait(1, units.max_tick)
  expect arbiter.choose() == 1
}

test "a turn that was given at once counts like any other" {
  var arbiter = Arbiter([4, 4])
  for tick in 0..2 { arbiter.serve_next(tick) }
  arbiter.serve_at_once(0, 5)
  for channel in 0..2 { arbiter.begin_wait(channel, 9) }
  arbiter.serve_next(9)
  expect arbiter.owner == 1
}
