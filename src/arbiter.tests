import ./program { Routine }

fn waiting_channels(priorities: [u8]) -> List<Channel> {
  priorities.map(priority => Channel(Routine { priority, code: [] }, 0))
}

// Returns the order in which channels are served if each asks again at once.
fn turns(priorities: [u8], count: Size) -> List<Int> {
  var channels = waiting_channels(priorities), order = List<Int>()
  for tick in 0..count {
    chosen = choose(channels) else break
    channels[chosen].begin_service(tick)
    channels[chosen].suspend(tick + 1)
    order.push(chosen)
  }

  order
}

test "the highest priority is served, and its equals take turns" {
  expect turns([1, 9, 5], 3) == [1, 1, 1]
  expect turns([4, 1, 4, 4], 7) == [0, 2, 3, 0, 2, 3, 0]
  expect turns([], 1) == []
}

test "a channel that isn't waiting is passed over" {
  var channels = waiting_channels([9, 1])
  channels[0].begin_service(0)
  expect choose(channels) == 1
  channels[1].begin_service(1)
  expect choose(channels) is none
}
