// The whole coprocessor. On each tick, in this order:
//
//   1. a tooth arrives, if one is due
//   2. every match whose target has been reached fires, and its channel starts to wait
//   3. the execution unit, unless it's busy, runs an instruction of the channel that it's serving,
//      or of the one that the arbiter chooses
//
// It goes straight from one match or block of instructions to the next. To know when those are, it
// looks ahead at teeth, but what it reports is the same however many it's given at a time.
import ./agenda { Agenda }
import ./arbiter { Arbiter }
import ./block { Block, instructions_per_service }
import ./channel { Channel, Instant }
import ./crank { Finding, Motion }
import ./entry { Entry, Kind, no_angle }
import ./program { ChannelNumber, Routine, max_channels }
import ./ramp { Ramp }
import ./stretch { Dial, Stretch }
import ./units { DueTick, Tick, out_of_reach }
import ./wheel { Wheel }

// The two blocks that begin at an instruction. The single one is for when the longest would outlast
// the channel's turn, or would read the rpm of a tooth that hasn't been read.
data Blocks { longest: Block, single: Block }

pub type Machine {
  channels: [Channel; max_channels],
  code: List<Blocks> = [],
  code_start: [u16; max_channels] = [0; max_channels],
  agenda: Agenda,
  arbiter: Arbiter,
  dial: Dial,
  last_ramp: Ramp,
  is_searching: Bool = true,
  batch_size: Size,

  // The channel that had the unit last, and how many more instructions it may run if it still has.
  owner: ChannelNumber = 0,
  instructions_left: u8? = none,
  unit_free_at: DueTick = 0,
}

// The methods below add to a list of entries, and call `flush` to empty it when it has
// `batch_size`.
pub fn Machine.new(wheel: Wheel, routines: [Routine], batch_size: Size) -> Machine {
  require routines.size <= max_channels, batch_size >= 2

  at_rest = crank.ramp_at_rest(wheel)
  var machine = Machine {
    channels: [Channel(at_rest.start_angle); max_channels],
    agenda: Agenda(),
    arbiter: Arbiter(routines.map(routine => routine.priority)),
    dial: Dial(wheel),
    last_ramp: at_rest,
    batch_size,
  }

  for number, routine in routines {
    machine.code_start[number] = u16(machine.code.size)
    for start in 0..=routine.code.size {
      machine.code.push(Blocks {
        longest: Block.of(routine.code, u16(start), instructions_per_service),
        single: Block.of(routine.code, u16(start), 1),
      })
    }
  }

  machine
}

// Runs up to the arrival of the motion's last tooth.
pub fn Machine.follow<E>(
  edit self,
  motion: Motion,
  edit entries: List<Entry>,
  flush: fn(edit List<Entry>) fails E,
) fails E {
  require motion.ramps.first() == @last_ramp

  var first = 0
  for (index, finding) in motion.findings {
    @run(motion.ramps[first..index], motion.ramps[index].start_tick, edit entries, flush)
    first = index
    @last_ramp = motion.ramps[index]
    @is_searching = finding == :lost
    entries.push(@entry_at(@last_ramp.start_tick, kind_of(finding)))
  }

  last = motion.ramps.size - 1
  @last_ramp = motion.ramps[last]
  if first < last {
    @run(motion.ramps[first..last], @last_ramp.start_tick, edit entries, flush)
  }
}

// Runs to the end of `last_tick`, with no more teeth.
pub fn Machine.finish<E>(
  edit self,
  last_tick: Tick,
  edit entries: List<Entry>,
  flush: fn(edit List<Entry>) fails E,
) fails E {
  require last_tick >= @last_ramp.start_tick

  @run([@last_ramp], last_tick + 1, edit entries, flush)
  for number in 0..max_channels {
    if not @arbiter.is_waiting(number) { continue }
    delay = @arbiter.delay(number, last_tick)
    entries.push(Entry {
      ..@entry_at(last_tick, :still_waiting),
      channel: u8(number),
      number: delay,
    })
  }

  entries.push(@entry_at(last_tick, :end))
}

table kind_of(finding: Finding) -> Kind {
  :found  => :gap_found
  :missed => :gap_missed
  :lost   => :gap_lost
}

fn Machine.entry_at(self, tick: Tick, kind: Kind) -> Entry {
  Entry { tick, angle: if @is_searching { no_angle } else { @last_ramp.angle_at(tick) }, kind }
}

// Runs from the first ramp's start until just before `end`.
fn Machine.run<E>(
  edit self,
  ramps: [Ramp],
  end: Size,
  edit entries: List<Entry>,
  flush: fn(edit List<Entry>) fails E,
) fails E {
  stretch = Stretch(ramps, end, @dial)

  // The earlier stretch couldn't tell when the angles that it didn't reach would be. Only the match
  // that was armed last can be so late that it has to wait for its own instruction to end.
  for number in 0..max_channels {
    if @channels[number].comparator != :at_angle { continue }
    earliest = max(ramps[0].start_tick, if number == @owner { @unit_free_at } else { 0 })
    @agenda.set(number, max(stretch.first_tick_at(@channels[number].target, @dial), earliest))
  }

  var ramp: Size = 0
  while @run_until_full(stretch, ramp, edit entries) is some(reached) {
    ramp = reached
    flush(edit entries)
  }
}

// Returns the index of the ramp that it had come to if the entries are full, or none at the end.
simd fn Machine.run_until_full(
  edit self,
  stretch: Stretch,
  from: Size,
  edit entries: List<Entry>,
) -> Size? {
  var ramp = from
  while entries.size + 2 <= @batch_size {
    first = @agenda.first()
    is_unit_wanted = @instructions_left is not none or @arbiter.is_anyone_waiting()
    is_match_next = not is_unit_wanted or agenda.tick_of(first) <= @unit_free_at
    tick = if is_match_next { agenda.tick_of(first) } else { @unit_free_at }
    if tick >= stretch.end { return none }

    ramp = stretch.ramp_at(ramp, tick)
    now = Instant { tick, angle: stretch.ramps[ramp].angle_at(tick) }
    angle = if @is_searching { no_angle } else { now.angle }
    var number: ChannelNumber = @owner, left = u8(instructions_per_service)
    if is_match_next {
      number = agenda.channel_of(first)
      is_served_now = not is_unit_wanted
        and @unit_free_at <= tick
        and agenda.tick_of(@agenda.first_apart_from(number)) > tick
      edit channel = @channels[number]
      was_high = channel.is_high
      kind: Kind = if channel.comparator == :at_angle { :pin_at_angle } else { :pin_at_tick }
      channel.fire(now)
      if channel.is_high != was_high {
        entries.push(Entry {
          tick,
          angle,
          kind,
          channel: u8(number),
          number: channel.target,
          is_high: not was_high,
          is_served_now,
        })
      } else if is_served_now {
        entries.push(Entry { tick, angle, kind: :served, channel: u8(number) })
      }

      if not is_served_now {
        @agenda.set(number, out_of_reach)
        @arbiter.begin_wait(number, tick)
        @unit_free_at = max(@unit_free_at, tick)
        continue
      }

      @arbiter.record_turn(number, tick)
    } else if @instructions_left is some(count) and count > 0 {
      left = count
    } else {
      if @instructions_left is not none { @arbiter.begin_wait(number, tick) }
      number = @arbiter.choose()
      @arbiter.end_wait(number)
      @arbiter.record_turn(number, tick)
      entries.push(Entry {
        tick,
        angle,
        kind: :served,
        channel: u8(number),
        number: @arbiter.delay(number, tick),
      })
    }

    edit channel = @channels[number]
    blocks = @code[@code_start[number] + channel.next]
    does_fit = blocks.longest.instructions <= left and tick + blocks.longest.rpm_delay < stretch.end
    block = if does_fit { blocks.longest } else { blocks.single }
    var rpm_ramp = ramp
    while rpm_ramp + 1 < stretch.ramps.size
        and stretch.ramps[rpm_ramp + 1].start_tick <= tick + block.rpm_delay {
      rpm_ramp += 1
    }

    was_high = channel.is_high
    channel.execute(block, stretch.ramps[rpm_ramp].rpm)
    free_at = tick + block.ticks
    (@owner, @unit_free_at) = (number, free_at)
    var due: DueTick = out_of_reach
    @instructions_left = none
    if channel.comparator == :at_angle {
      due = max(stretch.first_tick_at(channel.target, @dial), free_at)
    } else if channel.comparator == :at_tick {
      due = max(channel.target, free_at)
    } else if block.ending != :halt {
      @instructions_left = left - block.instructions
      if channel.is_high != was_high {
        entries.push(Entry {
          tick,
          angle,
          kind: :pin_by_instruction,
          channel: u8(number),
          is_high: not was_high,
        })
      }
    }

    @agenda.set(number, due)
  }

  ramp
}
