// The whole coprocessor. On each tick, in this order:
//
//   1. a tooth arrives, if one is due
//   2. every match whose target has been reached fires, and its channel starts to wait
//   3. the execution unit, unless it's busy, runs an instruction of the channel that it's serving,
//      or of the one that the arbiter chooses
//
// It jumps over the ticks on which none of these has anything to do.
//
// Teeth are handed over one at a time, so nothing here can depend on one that hasn't arrived.
import ./agenda { Agenda }
import ./arbiter
import ./channel { Channel, Instant }
import ./crank { Crank }
import ./entry { Entry, Kind, no_angle }
import ./program { Routine }
import ./units { Tick }
import ./wheel { Wheel }

// After this many instructions a channel has to wait its turn again, so a loop can't keep the unit.
const instructions_per_service = 64

data Service { channel: Size, instructions_left: Size }

pub type Machine {
  crank: Crank,
  channels: List<Channel>,
  agenda: Agenda,
  now: Size = 0,  // This is the first tick that hasn't been run.
  service: Service? = none,
  unit_free_at: Size = 0,
}

pub fn Machine.new(wheel: Wheel, routines: [Routine]) -> Machine {
  crank = Crank(wheel)
  channels = routines.map(routine => Channel(routine, crank.ramp.start_angle))
  agenda = Agenda.of(channels)
  Machine { crank, channels, agenda }
}

// Runs up to the tooth's arrival, which has to be later than the last one's.
pub fn Machine.add_tooth<E>(edit self, tick: Tick, emit: fn(Entry) fails E) fails E {
  require tick >= @now

  @run_before(tick, emit)
  kind: Kind = match @crank.add_tooth(tick) else return {
    :found => :gap_found
    :missed => :gap_missed
    :lost => :gap_lost
  }

  emit(@entry(tick, kind, 0))
}

// Runs to the end of `last_tick`, with no more teeth.
pub fn Machine.finish<E>(edit self, last_tick: Tick, emit: fn(Entry) fails E) fails E {
  require last_tick >= @now

  @run_before(last_tick + 1, emit)
  for index, channel in @channels {
    if channel.state is :waiting(since) {
      emit(Entry { ..@entry(last_tick, :still_waiting, index), number: last_tick - since })
    }
  }

  emit(@entry(last_tick, :end, 0))
}

fn Machine.run_before<E>(edit self, end: Size, emit: fn(Entry) fails E) fails E {
  loop {
    tick = max(@now, @agenda.first_due(@crank.ramp, @unit_free_at))
    if tick >= end { break }
    @fire_matches(tick, emit)
    if tick >= @unit_free_at { @run_unit(tick, emit) }
    @agenda = Agenda.of(@channels)
    @now = tick + 1
  }

  @now = end
}

fn Machine.fire_matches<E>(edit self, tick: Tick, emit: fn(Entry) fails E) fails E {
  now = Instant { tick, angle: @crank.ramp.angle_at(tick) }
  if not @agenda.has_match_due(now) { return }
  for index in 0..@channels.size {
    was_high = @channels[index].is_high
    (kind, number) = match @channels[index].compare(now) else continue {
      :angle(angle) => (Kind.pin_at_angle, angle)
      :tick(target) => (Kind.pin_at_tick, target)
    }

    if @channels[index].is_high != was_high {
      emit(Entry { ..@entry(tick, kind, index), number, is_high: not was_high })
    }
  }
}

fn Machine.run_unit<E>(edit self, tick: Tick, emit: fn(Entry) fails E) fails E {
  if @service is some(Service { channel, instructions_left: 0 }) {
    @channels[channel].suspend(tick)
    @service = none
  }

  service = @service else (@begin_service(tick, emit) else return)
  edit channel = @channels[service.channel]
  was_high = channel.is_high
  @unit_free_at = tick + channel.execute(() => @crank.ramp.rpm)
  @service = if channel.state == :running {
    Service { ..service, instructions_left: service.instructions_left - 1 }
  } else {
    none
  }

  if channel.is_high != was_high {
    emit(Entry { ..@entry(tick, :pin_by_instruction, service.channel), is_high: not was_high })
  }
}

// Returns none if no channel is waiting.
fn Machine.begin_service<E>(edit self, tick: Tick, emit: fn(Entry) fails E) -> Service? fails E {
  chosen = try arbiter.choose(@channels)
  :waiting(since) = @channels[chosen].state else panic("the arbiter chooses a waiting channel")
  emit(Entry { ..@entry(tick, :served, chosen), number: tick - since })
  @channels[chosen].begin_service(tick)
  Service { channel: chosen, instructions_left: instructions_per_service }
}

fn Machine.entry(self, tick: Tick, kind: Kind, channel: Size) -> Entry {
  angle = if @crank.sync == :searching { no_angle } else { @crank.ramp.angle_at(tick) }
  Entry { tick, angle, kind, channel: u8(channel) }
}
