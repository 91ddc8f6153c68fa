// A summary of what the channels are waiting for, so that an idle tick or tooth needs no look at
// each of them.
import ./channel { Channel, Instant }
import ./ramp { Ramp }

// No run reaches this tick or angle.
pub const out_of_reach = Int.max_value()

// The earliest targets that are armed, and whether any channel wants the execution unit.
pub data Agenda { tick: Int = out_of_reach, angle: Int = out_of_reach, wants_unit: Bool = false }

pub fn Agenda.of(channels: [Channel]) -> Agenda {
  var agenda = Agenda {}
  for channel in channels {
    match channel.state {
      :armed(armed) => match armed.target {
        :angle(angle) => agenda.angle = min(agenda.angle, angle)
        :tick(tick) => agenda.tick = min(agenda.tick, tick)
      }
      :waiting(_) | :running => agenda.wants_unit = true
      :halted => {}
    }
  }

  agenda
}

pub fn Agenda.has_match_due(self, now: Instant) -> Bool { now.tick >= @tick or now.angle >= @angle }

// Returns the first tick at which anything is due, unless a tooth comes first. It may be past.
pub fn Agenda.first_due(self, ramp: Ramp, unit_free_at: Int) -> Int {
  next_match = min(@tick, ramp.first_tick_at(@angle) else out_of_reach)
  if @wants_unit { min(next_match, unit_free_at) } else { next_match }
}
