// Keeps track of the channels that are waiting, and decides which gets the execution unit.
import masks
import ./program { ChannelNumber, max_channels }
import ./units { Tick, max_tick }

pub type Arbiter {
  pub readonly priorities: [u8; max_channels] = [0; max_channels],
  pub readonly last_served: [Turn; max_channels] = [never_served; max_channels],
  pub readonly since: [Tick; max_channels] = [0; max_channels],
  waiting: u16 = 0,                       // This has a bit for each channel.
  pub readonly owner: ChannelNumber = 0,  // This is the channel that was given the unit last.
}
  claim every method { @priorities == old @priorities }
  claim every pub method except [serve_next, serve_at_once] { @owner == old @owner }

  // A wait begins after the channel's last turn did.
  claim every channel: ChannelNumber {
    if ((@waiting >> channel) & 1) == 1 { @last_served[channel] < @since[channel] }
  }

const never_served = -1

// The tick on which a channel's last turn began.
pub type Turn = Int where never_served <= it <= max_tick

// Every channel waits at the start.
pub fn Arbiter.new(priorities: [u8]) -> Arbiter {
  require priorities.size <= max_channels

  claim every channel, priority in priorities { result.priorities[channel] == priority }
  claim every channel: ChannelNumber {
    result.is_waiting(channel) == (channel < priorities.size)
      and result.since[channel] == 0
      and result.last_served[channel] < 0
  }

  var arbiter = Arbiter {}
  for channel, priority in priorities {
    invariant every other: ChannelNumber {
      arbiter.is_waiting(other) == (other < channel)
        and arbiter.since[other] == 0
        and arbiter.last_served[other] < 0
    }

    arbiter.priorities[channel] = priority
    arbiter.begin_wait(channel, 0)
  }

  arbiter
}

pub inline fn Arbiter.is_anyone_waiting(self) -> Bool {
  claim result == any channel: ChannelNumber { @is_waiting(channel) }

  @waiting != 0
}

pub inline fn Arbiter.is_waiting(self, channel: ChannelNumber) -> Bool {
  ((@waiting >> channel) & 1) == 1
}

pub inline fn Arbiter.delay(self, channel: ChannelNumber, now: Tick) -> Int {
  now - @since[channel]
}

pub inline fn Arbiter.begin_wait(edit self, channel: ChannelNumber, now: Tick) {
  proved require not @is_waiting(channel) and @last_served[channel] < now

  // The wait is recorded, and nothing else changes.
  claim @is_waiting(channel) and @since[channel] == now and @last_served == old @last_served
  claim @agrees_apart_from(channel, old self)

  @waiting |= u16(1) << channel
  @since[channel] = now
}

// Gives the unit to the waiting channel whose turn it is.
pub inline fn Arbiter.serve_next(edit self, now: Tick) {
  require @is_anyone_waiting()
  proved require @is_anyone_waiting()

  claim @owner == (old self).choose() and (old self).is_waiting(@owner)

  // No channel that's left waiting has a higher priority, and none of the same priority was already
  // waiting when this one last had a turn.
  claim every other: ChannelNumber {
    if @is_waiting(other) {
      @priorities[other] <= @priorities[@owner]
        and if @priorities[other] == @priorities[@owner] {
          (old @last_served)[@owner] < @since[other]
        }
    }
  }

  // Its wait is over and its turn is recorded, and nothing else changes.
  claim not @is_waiting(@owner) and @last_served[@owner] == now and @since == old @since
  claim @agrees_apart_from(@owner, old self)

  chosen = @choose()
  @end_wait(chosen)
  @record_turn(chosen, now)
}

// Gives the unit to a channel that has only just come to need it.
pub inline fn Arbiter.serve_at_once(edit self, channel: ChannelNumber, now: Tick) {
  proved require not @is_anyone_waiting()

  claim @owner == channel and @last_served[channel] == now and not @is_anyone_waiting()
  claim @agrees_apart_from(channel, old self)

  @record_turn(channel, now)
}

pub spec fn Arbiter.agrees_apart_from(self, channel: ChannelNumber, before: Arbiter) -> Bool {
  every other: ChannelNumber {
    if other != channel {
      @is_waiting(other) == before.is_waiting(other)
        and @since[other] == before.since[other]
        and @last_served[other] == before.last_served[other]
    }
  }
}

inline fn Arbiter.end_wait(edit self, channel: ChannelNumber) { @waiting &= ~(u16(1) << channel) }

inline fn Arbiter.record_turn(edit self, channel: ChannelNumber, now: Tick) {
  proved require not @is_waiting(channel)

  @last_served[channel] = now
  @owner = channel
}

inline fn Arbiter.choose(self) -> ChannelNumber {
  require @is_anyone_waiting()

  claim @is_waiting(result)

  // No waiting channel has a higher priority.
  claim every other: ChannelNumber {
    if @is_waiting(other) { @priorities[other] <= @priorities[result] }
  }

  // A channel that has had a turn waits until each waiting equal has had one since.
  claim every other: ChannelNumber {
    if @is_waiting(other) and @priorities[other] == @priorities[result] {
      @last_served[other] >= @last_served[result]
    }
  }

  var best: ChannelNumber = masks.first_set_bit(@waiting)
  var rest = masks.clear_first_set_bit(@waiting)
  while rest != 0 {
    // The best so far ranks at least as high as every waiting channel that has been looked at.
    invariant every other: ChannelNumber {
      if ((rest >> other) & 1) == 1 {
        @is_waiting(other)
      } else if @is_waiting(other) {
        @rank(other) <= @rank(best)
      } else {
        true
      }
    }

    rival = masks.first_set_bit(rest)
    best = if @rank(rival) > @rank(best) { rival } else { best }
    rest = masks.clear_first_set_bit(rest)
  }

  best
}

// A step in priority outweighs any time. Equals tie only if neither has been served yet, and then
// the lower-numbered one goes first.
inline fn Arbiter.rank(self, channel: ChannelNumber) -> Int {
  (Int(@priorities[channel]) << 52) - @last_served[channel]
}
