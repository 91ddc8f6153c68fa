// Decides which waiting channel gets the execution unit.
import ./channel { Channel }

pub fn choose(channels: [Channel]) -> Size? {
  // The unit isn't left idle while a channel waits.
  claim (result is not none) == channels.any(channel => channel.state is :waiting(_))
  claim if result is some(chosen) {
    chosen < channels.size and channels[chosen].state is :waiting(_)
  }

  // No waiting channel has a higher priority.
  claim if result is some(chosen) {
    every other in channels {
      if other.state is :waiting(_) { other.priority <= channels[chosen].priority }
    }
  }

  // A channel that has had a turn waits until each waiting equal has had one since.
  claim if result is some(chosen) and channels[chosen].last_served is some(last_turn) {
    every other in channels {
      if other.state is :waiting(_) and other.priority == channels[chosen].priority {
        other.last_served is some(other_turn) and other_turn >= last_turn
      }
    }
  }

  var best: Size? = none
  for index, channel in channels {
    if channel.state is not :waiting(_) { continue }
    if best is some(leader) and not goes_before(channel, channels[leader]) { continue }
    best = index
  }

  best
}

// Equals tie only if neither has been served yet, and then the lower-numbered one goes first.
fn goes_before(a: Channel, b: Channel) -> Bool {
  if a.priority != b.priority { return a.priority > b.priority }
  (a.last_served else -1) < (b.last_served else -1)
}
