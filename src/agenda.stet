// A summary of what the channels are waiting for, so that an idle tick or tooth needs no look at
// each of them.
import ./channel { Channel, Instant, State, is_due }
import ./ramp { Ramp }
import ./units { Tick }

// No run reaches this tick or angle.
pub const out_of_reach = Int.max_value()

// The earliest targets that are armed, and whether any channel wants the execution unit.
pub data Agenda { tick: Int = out_of_reach, angle: Int = out_of_reach, wants_unit: Bool = false }

pub fn Agenda.of(channels: [Channel]) -> Agenda {
  claim every channel in channels { result.covers(channel.state) }

  var agenda = Agenda {}
  for channel in channels {
    match channel.state {
      :armed(armed) => match armed.target {
        :angle(angle) => agenda.angle = min(agenda.angle, angle)
        :tick(tick) => agenda.tick = min(agenda.tick, tick)
      }
      :waiting(_) | :running => agenda.wants_unit = true
      :halted => {}
    }
  }

  agenda
}

pub fn Agenda.has_match_due(self, now: Instant) -> Bool { now.tick >= @tick or now.angle >= @angle }

// Returns the first tick at which anything is due, unless a tooth comes first. It may be past.
pub fn Agenda.first_due(self, ramp: Ramp, unit_free_at: Int) -> Int {
  next_match = min(@tick, ramp.first_tick_at(@angle) else out_of_reach)
  if @wants_unit { min(next_match, unit_free_at) } else { next_match }
}

spec fn Agenda.covers(self, state: State) -> Bool {
  match state {
    :armed(armed) => match armed.target {
      :angle(angle) => @angle <= angle
      :tick(tick) => @tick <= tick
    }
    :waiting(_) | :running => @wants_unit
    :halted => true
  }
}

pub proof fn no_due_match_is_overlooked(channels: [Channel], now: Instant) {
  require channels.any(channel => is_due(channel.state, now.tick, now.angle))

  claim Agenda.of(channels).has_match_due(now)
}

// On a tick that's jumped over, no match is due, and the unit is busy or nobody wants it.
pub proof fn skipped_ticks_are_idle(
  channels: [Channel],
  ramp: Ramp,
  unit_free_at: Int,
  tick: Tick,
) {
  require ramp.start_tick <= tick < Agenda.of(channels).first_due(ramp, unit_free_at)

  claim every channel in channels { not is_due(channel.state, tick, ramp.angle_at(tick)) }
  claim every channel in channels {
    if channel.state is :waiting(_) | :running { tick < unit_free_at }
  }
}
