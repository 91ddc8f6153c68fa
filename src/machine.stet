// The whole coprocessor. On each tick, in this order:
//
//   1. a tooth arrives, if one is due
//   2. every match whose target has been reached fires, and its channel starts to wait
//   3. the execution unit, unless it's busy, runs an instruction of the channel that it's serving,
//      or of the one that the arbiter chooses
//
// It goes straight from one match or block of instructions to the next. To know when those are, it
// looks ahead at teeth, but what it reports is the same however many it's given at a time.
import ./agenda { Agenda }
import ./arbiter { Arbiter }
import ./block { Block, instructions_per_service }
import ./channel { Channel, Instant }
import ./crank
import ./entry { Entry, Kind, no_angle }
import ./motion { Finding, Motion }
import ./position { Position }
import ./program { ChannelNumber, Routine, max_channels }
import ./ramp { Ramp }
import ./stretch { Stretch }
import ./units { DueTick, Tick, out_of_reach }
import ./wheel { Wheel }

// The two blocks that begin at an instruction. The single one is for when the longest would outlast
// the channel's turn, or would read the rpm of a tooth that hasn't been read.
data Blocks { longest: Block, single: Block }

pub type Machine {
  channels: [Channel; max_channels],
  code: List<Blocks> = [],  // This has each channel's in turn.
  agenda: Agenda,
  arbiter: Arbiter,
  wheel: Wheel,
  last_ramp: Ramp,
  is_searching: Bool = true,
  batch_size: Size,

  // The channel that had the unit last, and how many more instructions it may run if it still has.
  owner: ChannelNumber = 0,
  instructions_left: u8? = none,
  unit_free_at: DueTick = 0,
}

// The methods below add to a list of entries, and call `flush` to empty it when it has
// `batch_size`.
pub fn Machine.new(wheel: Wheel, routines: [Routine], batch_size: Size) -> Machine {
  require routines.size <= max_channels, batch_size >= 2

  at_rest = crank.ramp_at_rest(wheel)
  var machine = Machine {
    channels: [Channel(0, at_rest.start_angle); max_channels],
    agenda: Agenda(),
    arbiter: Arbiter(routines.map(routine => routine.priority)),
    wheel,
    last_ramp: at_rest,
    batch_size,
  }

  for number, routine in routines {
    base = u16(machine.code.size)
    machine.channels[number] = Channel(base, at_rest.start_angle)
    for start in 0..=routine.code.size {
      machine.code.push(Blocks {
        longest: Block.of(routine.code, u16(start), instructions_per_service).moved_to(base),
        single: Block.of(routine.code, u16(start), 1).moved_to(base),
      })
    }
  }

  machine
}

// Runs up to the arrival of the motion's last tooth.
pub fn Machine.follow<E>(
  edit self,
  motion: Motion,
  edit entries: List<Entry>,
  flush: fn(edit List<Entry>) fails E,
) fails E {
  // Each motion takes up where the one before it ended.
  require motion.ramps.first() == @last_ramp, motion.starts_held == @is_searching

  var first = 0
  for leg, (index, finding) in motion.findings {
    invariant first == motion.start_of(leg) and @is_searching == motion.is_held_in(leg)

    @run(Stretch.between(motion, first, index, @is_searching), edit entries, flush)
    first = index
    @last_ramp = motion.ramps[index]
    @is_searching = finding == :lost
    entries.push(@entry(Instant.on(@last_ramp, @last_ramp.start_tick), kind_of(finding)))
  }

  last = motion.ramps.size - 1
  @last_ramp = motion.ramps[last]
  if first < last {
    @run(Stretch.between(motion, first, last, @is_searching), edit entries, flush)
  }
}

// Runs to the end of `last_tick`, with no more teeth.
pub fn Machine.finish<E>(
  edit self,
  last_tick: Tick,
  edit entries: List<Entry>,
  flush: fn(edit List<Entry>) fails E,
) fails E {
  require last_tick >= @last_ramp.start_tick

  ramps = [@last_ramp]
  @run(Stretch(ramps, last_tick + 1, @wheel), edit entries, flush)
  now = Instant.on(@last_ramp, last_tick)
  for number in 0..max_channels {
    if @arbiter.is_waiting(number) {
      delay = @arbiter.delay(number, last_tick)
      entries.push(Entry { ..@entry(now, :still_waiting, number), number: delay })
    }
  }

  entries.push(@entry(now, :end))
}

table kind_of(finding: Finding) -> Kind {
  :found  => :gap_found
  :missed => :gap_missed
  :lost   => :gap_lost
}

inline fn Machine.shown(self, angle: Int) -> Int {
  if @is_searching { no_angle } else { angle }
}

inline fn Machine.entry(self, now: Instant, kind: Kind, channel: ChannelNumber = 0) -> Entry {
  Entry { tick: now.tick, angle: @shown(now.angle), kind, channel: u8(channel) }
}

fn Machine.run<E>(
  edit self,
  stretch: Stretch,
  edit entries: List<Entry>,
  flush: fn(edit List<Entry>) fails E,
) fails E {
  // The earlier stretch couldn't tell when the angles that it didn't reach would be. Only the match
  // that was armed last can be so late that it has to wait for its own instruction to end.
  @agenda = Agenda()
  for number in 0..max_channels {
    earliest = max(stretch.ramps[0].start_tick, if number == @owner { @unit_free_at } else { 0 })
    @add_to_agenda(number, stretch, earliest)
  }

  var ramp: Size = 0
  while @run_until_full(stretch, ramp, edit entries) is some(reached) {
    ramp = reached
    flush(edit entries)
  }
}

inline fn Machine.add_to_agenda(
  edit self,
  number: ChannelNumber,
  stretch: Stretch,
  earliest: DueTick,
) {
  due = match @channels[number].comparator {
    :at_angle => stretch.first_tick_at(Position.of(@channels[number].mark_angle))
    :at_tick => @channels[number].mark_tick
    :disarmed => return
  }

  @agenda.add(agenda.key_of(max(due, earliest), number))
}

// Returns the index of the ramp that it had come to if the entries are full, or none at the end.
simd fn Machine.run_until_full(
  edit self,
  stretch: Stretch,
  from: Size,
  edit entries: List<Entry>,
) -> Size? {
  var ramp = from
  loop {
    is_unit_wanted = @instructions_left is not none or @arbiter.is_anyone_waiting()
    if not is_unit_wanted { ramp = @serve_lone_matches(stretch, ramp, edit entries) }

    // A block can report both a service and a pin's change.
    if entries.size + 2 > @batch_size { return ramp }
    match_tick = agenda.tick_of(@agenda.first())
    is_match_next = not is_unit_wanted or match_tick <= @unit_free_at
    tick = if is_match_next { match_tick } else { @unit_free_at }
    if tick >= stretch.end { return none }

    ramp = stretch.ramp_at(ramp, tick)
    now = Instant.on(stretch.ramps[ramp], tick)
    if is_match_next {
      number = agenda.channel_of(@agenda.first())
      @agenda.remove_first()
      @fire(number, now, @shown(now.angle), is_served_now: false, edit entries)
      @arbiter.begin_wait(number, tick)
      @unit_free_at = max(@unit_free_at, tick)
    } else {
      @run_block(stretch, ramp, now, edit entries)
    }
  }
}

// Most matches find the unit free, are alone on their tick, and are followed by one block that arms
// the next. This runs those until it comes to any other, and returns the index of its last ramp.
// Nobody may be waiting for the unit, or have it. It leaves alone a stretch's last few ramps, and
// so all of a search, whose stretch has only one.
inline fn Machine.serve_lone_matches(
  edit self,
  stretch: Stretch,
  from: Size,
  edit entries: List<Entry>,
) -> Size {
  var ramp = from, upcoming = @agenda, free_at = @unit_free_at
  var first = @agenda.first(), second = @agenda.second()
  ramps = stretch.ramps
  while entries.size < @batch_size and ramp + 4 < ramps.size {
    (tick, number) = (agenda.tick_of(first), agenda.channel_of(first))
    if tick < free_at or agenda.tick_of(second) == tick { break }
    block = @code[@channels[number].next].longest
    if block.ending is not :at_angle | :after_ticks { break }
    stretch.prefetch_after(ramp)
    index = stretch.ramp_near(ramp, tick)
    if ramps[index + 1].start_tick <= tick + block.rpm_delay {
      // Either a tooth arrives just before the rpm is read, or the match is more teeth away.
      if ramps[index + 1].start_tick > tick { break }
      ramp = index + 1
      continue
    }

    ramp = index
    now = Instant.on(ramps[ramp], tick)
    @fire(number, now, now.angle, is_served_now: true, edit entries)
    @arbiter.serve_at_once(number, tick)
    edit channel = @channels[number]
    operand = channel.compute(block, ramps[ramp].rpm)
    due = if block.ending == :at_angle {
      stretch.first_tick_at(channel.arm_at_angle(block.action, operand))
    } else {
      channel.arm_after(block.action, operand)
    }

    free_at = tick + block.ticks
    @owner = number
    key = agenda.key_of(max(due, free_at), number)

    // As a branch, this lets the CPU start on the next match while it's still working out this key.
    if key < second { first = key } else { (first, second) = (second, min(upcoming.third(), key)) }

    upcoming.replace_first(key)
  }

  (@agenda, @unit_free_at) = (upcoming, free_at)
  ramp
}

inline fn Machine.fire(
  edit self,
  number: ChannelNumber,
  now: Instant,
  shown_angle: Int,
  is_served_now: Bool,
  edit entries: List<Entry>,
) {
  edit channel = @channels[number]
  was_high = channel.is_high
  kind: Kind = if channel.comparator == :at_angle { :pin_at_angle } else { :pin_at_tick }
  target = channel.fire(now)
  if channel.is_high != was_high {
    entries.push(Entry {
      tick: now.tick,
      angle: shown_angle,
      kind,
      channel: u8(number),
      number: target,
      is_high: not was_high,
      is_served_now,
    })
  } else if is_served_now {
    entries.push(Entry { tick: now.tick, angle: shown_angle, kind: :served, channel: u8(number) })
  }
}

// Runs the next block of the channel that has the unit, or else of the one that's chosen for it.
inline fn Machine.run_block(
  edit self,
  stretch: Stretch,
  ramp: Size,
  now: Instant,
  edit entries: List<Entry>,
) {
  if @instructions_left == 0 { @arbiter.begin_wait(@owner, now.tick) }
  var left = @instructions_left else 0
  if left == 0 {
    (@owner, left) = (@arbiter.serve_next(now.tick), instructions_per_service)
    entries.push(Entry { ..@entry(now, :served, @owner), number: @arbiter.delay(@owner, now.tick) })
  }

  edit channel = @channels[@owner]
  blocks = @code[channel.next]
  does_fit =
    blocks.longest.instructions <= left and now.tick + blocks.longest.rpm_delay < stretch.end
  block = if does_fit { blocks.longest } else { blocks.single }
  was_high = channel.is_high
  channel.execute(block, stretch.ramps[stretch.ramp_at(ramp, now.tick + block.rpm_delay)].rpm)
  @unit_free_at = now.tick + block.ticks
  if block.ending is :at_angle | :after_ticks | :halt {
    @instructions_left = none
    @add_to_agenda(@owner, stretch, @unit_free_at)
  } else {
    @instructions_left = left - block.instructions
    if channel.is_high != was_high {
      entries.push(Entry { ..@entry(now, :pin_by_instruction, @owner), is_high: not was_high })
    }
  }
}
