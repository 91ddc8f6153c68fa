// The whole coprocessor. On each tick, in this order:
//
//   1. a tooth arrives, if one is due
//   2. so does a cam pulse
//   3. every match whose target has been reached fires, and its channel starts to wait
//   4. the execution unit, unless it's busy, runs an instruction of the channel that it's serving,
//      or of the one that the arbiter chooses
//
// It goes straight from one match or block of instructions to the next. To know when those are, it
// looks ahead at teeth, but what it reports is the same however many it's given at a time.
//
// The rules are the conditions on the four steps at the end of this file, which each caller proves.
// machine_rules.stet defines their terms.
part machine_rules

import ./agenda { Agenda, Key, no_match }
import ./arbiter { Arbiter }
import ./block { Block, instructions_per_service }
import ./cam { Cam, Sign }
import ./channel { Channel, Instant }
import ./crank
import ./entry { Entry, Kind, no_angle }
import ./motion { Finding, Motion }
import ./position { Position }
import ./program { ChannelNumber, Routine, max_channels }
import ./ramp { Ramp }
import ./stretch { Stretch }
import ./units { DueTick, Tick, full_turn, out_of_reach }
import ./wheel { Wheel }

// The two blocks that begin at an instruction. The single one is for when the longest would outlast
// the channel's turn, would look past the end of the stretch, might skip a revolution, or would arm
// the channel's first match by angle.
type Blocks { longest: Block, single: Block }
  claim @longest.read_delay < @longest.ticks and @single.ticks >= 1
  claim @single.read_delay == 0 and @single.last_read() == 0
  claim 1 <= @longest.instructions <= instructions_per_service and @single.instructions == 1

pub type Machine {
  channels: [Channel; max_channels],
  code: List<Blocks> = [],  // This has each channel's in turn.
  agenda: Agenda,
  arbiter: Arbiter,
  wheel: Wheel,
  last_ramp: Ramp,
  is_searching: Bool = true,
  cam: Cam,
  last_arrival: Tick = 0,  // This is the tick of the last tooth or cam pulse.
  batch_size: Size,

  // How many more instructions the unit's owner may run, if it still has the unit.
  instructions_left: u8? = none,
  unit_free_at: DueTick = 0,

  // The tick that it has come to. Only `skip_to` moves this.
  clock: ProofOnly<Int> = proof_only(0),

  // The tick after each channel's last instruction, which is the first that its match can fire on.
  ran_until: [ProofOnly<Int>; max_channels] = [proof_only(0); max_channels],

  // This includes the channels that the program doesn't use.
  has_halted: [ProofOnly<Bool>; max_channels] = [proof_only(true); max_channels],
}

// The methods below add to a list of entries, and call `flush` to empty it when it has
// `batch_size`.
pub fn Machine.new(wheel: Wheel, routines: [Routine], batch_size: Size) -> Machine {
  require routines.size <= max_channels, batch_size >= 2

  claim result.is_ready() and every channel in result.channels { not channel.has_fired }
  claim every number, routine in routines {
    result.arbiter.is_waiting(number) and result.arbiter.priorities[number] == routine.priority
  }

  var machine = Machine {
    channels: [Channel(0); max_channels],
    agenda: Agenda(),
    arbiter: Arbiter(routines.map(routine => routine.priority)),
    wheel,
    last_ramp: crank.ramp_at_rest(wheel),
    cam: Cam(),
    batch_size,
  }

  for number, routine in routines {
    base = u16(machine.code.size)
    machine.channels[number] = Channel(base)
    machine.has_halted[number] = proof_only(false)
    for start in 0..=routine.code.size {
      machine.code.push(Blocks {
        longest: Block.of(routine.code, u16(start), instructions_per_service).moved_to(base),
        single: Block.of(routine.code, u16(start), 1).moved_to(base),
      })
    }
  }

  machine
}

// Runs up to the last arrival of the motion's teeth and the cam's pulses, which are in order.
pub fn Machine.follow<E>(
  edit self,
  motion: Motion,
  pulses: [Tick],
  edit entries: List<Entry>,
  flush: fn(edit List<Entry>) fails E,
) fails E {
  // Each motion takes up where the one before it ended.
  require motion.ramps.first() == @last_ramp, motion.starts_held == @is_searching
  proved require @is_ready()

  // Every tick before the last arrival's has been run, or was idle.
  spec last_ramp = motion.ramps[motion.ramps.size - 1]
  spec after_teeth = if motion.ramps.size > 1 { last_ramp.start_tick } else { old @clock }
  claim if succeeds {
    @is_ready() and @clock == max(after_teeth, pulses.last() else 0)
  }

  claim if succeeds {
    motion.ramps.last() == @last_ramp and @is_searching == motion.ends_held()
  }

  // Only a pulse or a lost gap can change the phase, so a correction never does.
  claim if pulses.is_empty() and not motion.findings.any(finding => finding.1 == :lost) {
    @cam.has_phase_of(old @cam)
  }

  // The angles that it fires on and reports are the motion's own.
  claim never uses Machine.run_until_full except [Machine.run_with_cam]
  claim before Machine.run_with_cam(_, stretch) {
    Stretch.between(motion) returned stretch or stretch.ramps == [last_ramp]
  }

  var first = 0, rest = pulses
  for leg, (index, finding) in motion.findings {
    invariant first == motion.start_of(leg) and @is_searching == motion.is_held_in(leg)
    invariant @clock == if leg == 0 { old @clock } else { motion.ramps[first].start_tick }

    stretch = Stretch.between(motion, first, index, @is_searching)

    // A pulse on a tooth's tick comes after that tooth's lines.
    count = rest.partition_point(pulse => pulse < stretch.end)
    @run_with_cam(stretch, rest[..count], edit entries, flush)
    rest = rest[count..]
    first = index
    @last_ramp = motion.ramps[index]
    @is_searching = finding == :lost
    now = Instant.on(@last_ramp, @last_ramp.start_tick)
    entries.push(@entry(now, kind_of(finding)))
    if finding == :lost and @cam.is_known() {
      @cam = Cam()
      entries.push(@entry(now, :cam_lost))
    }
  }

  last = motion.ramps.size - 1
  @last_ramp = motion.ramps[last]
  if first < last {
    stretch = Stretch.between(motion, first, last, @is_searching)
    count = rest.partition_point(pulse => pulse < stretch.end)
    @run_with_cam(stretch, rest[..count], edit entries, flush)
    rest = rest[count..]
  }

  // The last tooth may show that a pulse was missed, and pulses may come after it.
  ramps = [@last_ramp]
  end = max(@last_arrival, pulses.last() else 0)
  @run_with_cam(Stretch(ramps, end, @wheel), rest, edit entries, flush)
}

// Runs to the end of `last_tick`, with no more teeth or pulses.
pub fn Machine.finish<E>(
  edit self,
  last_tick: Tick,
  edit entries: List<Entry>,
  flush: fn(edit List<Entry>) fails E,
) fails E {
  require last_tick >= @last_arrival
  proved require @is_ready()

  claim if succeeds { @clock == last_tick + 1 }

  // The estimate stays on the last tooth's ramp, so it neither falls nor comes to another tooth.
  claim before Machine.run_until_full(_, stretch) { stretch.ramps == [old @last_ramp] }

  ramps = [@last_ramp]
  @run(Stretch(ramps, last_tick + 1, @wheel).split(@last_arrival).1, edit entries, flush)
  now = Instant.on(@last_ramp, last_tick)
  for number in 0..max_channels {
    if @arbiter.is_waiting(number) {
      delay = @arbiter.delay(number, last_tick)
      entries.push(Entry { ..@entry(now, :still_waiting, number), number: delay })
    }
  }

  entries.push(@entry(now, :end))
}

table kind_of(finding: Finding) -> Kind {
  :found     => :gap_found
  :missed    => :gap_missed
  :lost      => :gap_lost
  :corrected => :gap_corrected
}

table kind_of_sign(sign: Sign) -> Kind {
  :pulse  => :cam_pulse
  :found  => :cam_found
  :missed => :cam_missed
  :lost   => :cam_lost
}

inline fn Machine.shown(self, angle: Int) -> Int {
  if @is_searching { no_angle } else { angle }
}

inline fn Machine.entry(self, now: Instant, kind: Kind, channel: ChannelNumber = 0) -> Entry {
  Entry { tick: now.tick, angle: @shown(now.angle), kind, channel: u8(channel) }
}

// Runs what's left of a stretch, stopping for each of the pulses.
fn Machine.run_with_cam<E>(
  edit self,
  stretch: Stretch,
  pulses: [Tick],
  edit entries: List<Entry>,
  flush: fn(edit List<Entry>) fails E,
) fails E {
  proved require @is_sound() and @clock == @last_arrival
  proved require if @is_searching { stretch.ramps.size == 1 }

  claim if succeeds { @is_sound() and @clock == @last_arrival == stretch.end }
  claim (@last_ramp, @is_searching) == old (@last_ramp, @is_searching)

  claim if pulses.is_empty() { @cam.has_phase_of(old @cam) }

  // A pulse never moves the estimate: every part that's run has the whole stretch's angles.
  claim never uses Machine.run_until_full except [Machine.run_up_to]
  claim before Machine.run_up_to(_, piece) { piece.is_part_of(stretch) }

  var rest = stretch.split(@last_arrival).1
  for pulse in pulses {
    invariant @is_sound() and @clock == rest.start and rest.is_part_of(stretch)

    rest = @run_up_to(rest, pulse, edit entries, flush)
    @see_pulse(stretch, rest.instant(0, pulse), edit entries)
  }

  @last_arrival = @run_up_to(rest, stretch.end, edit entries, flush).start
}

inline fn Machine.see_pulse(edit self, stretch: Stretch, now: Instant, edit entries: List<Entry>) {
  // Every earlier tick has been run, and the pulse is placed by the estimate on its own.
  proved require now.tick == @clock and now.angle == stretch.angle_at(now.tick)

  // Unless the angle is held or the phase is lost, this revolution is now a first.
  spec revolution = now.angle.floor_div(3600)
  claim if @is_searching {
    @cam == old @cam
  } else if (old @cam).is_known() and not (old @cam).is_first(revolution) {
    not @cam.is_known()
  } else {
    @cam.is_first(revolution)
  }

  sign = @cam.see_pulse(if @is_searching { none } else { now.angle / full_turn })
  entries.push(@entry(now, kind_of_sign(sign)))
}

// Runs the ticks before `tick`, which have no pulse, and returns the rest of the stretch.
fn Machine.run_up_to<E>(
  edit self,
  stretch: Stretch,
  tick: Tick,
  edit entries: List<Entry>,
  flush: fn(edit List<Entry>) fails E,
) -> Stretch fails E {
  proved require @is_sound() and @clock == stretch.start
  proved require if @is_searching { stretch.ramps.size == 1 }

  claim if succeeds {
    @is_sound() and @clock == result.start == tick and result.end == stretch.end
  }

  claim if succeeds { result.is_part_of(stretch) and result.is_on(0, tick) }
  claim (@last_ramp, @is_searching) == old (@last_ramp, @is_searching)

  // With no pulse, the phase stays as it is.
  claim @cam.has_phase_of(old @cam)
  claim before Machine.run_until_full(_, piece) { piece.is_part_of(stretch) }

  var rest = stretch
  loop {
    invariant @is_sound() and @clock == rest.start and rest.is_part_of(stretch)

    // The estimate comes to the start of a revolution just as that one's tooth arrives.
    missed_at = match @cam.missed_by() {
      some(revolution) => max(rest.first_tick_at(Position { revolution, bearing: 0 }), rest.start)
      none => out_of_reach
    }

    (piece, after) = rest.split(min(missed_at, tick))
    @run(piece, edit entries, flush)
    rest = after
    if missed_at > tick { return rest }
    @cam.miss_pulse()
    entries.push(@entry(rest.instant(0, missed_at), kind_of_sign(:missed)))
  }
}

// Runs a stretch in which the phase doesn't change.
fn Machine.run<E>(
  edit self,
  stretch: Stretch,
  edit entries: List<Entry>,
  flush: fn(edit List<Entry>) fails E,
) fails E {
  proved require @is_sound() and @clock == stretch.start and @is_at(stretch, 0)

  claim if succeeds { @is_sound() and @clock == stretch.end }
  claim @has_angle_of(old self)

  // Nothing goes around the rules on arming and firing a match, and on giving out the unit.
  claim never uses Channel.arm_at_angle except [Machine.run_block, Machine.serve_lone_match]
  claim never uses Channel.fire except [Machine.fire]
  claim never uses Arbiter.serve_next except [Machine.serve_next]
  claim never uses Arbiter.serve_at_once except [Machine.serve_lone_match]
  claim never uses Channel.compute except [Machine.run_block, Machine.serve_lone_match]

  @make_agenda(stretch)
  var ramp: Size = 0
  loop {
    ramp = @run_until_full(stretch, ramp, edit entries) else return
    flush(edit entries)
  }
}

// The earlier stretch couldn't tell when the angles that it didn't reach would be.
inline fn Machine.make_agenda(edit self, stretch: Stretch) {
  proved require @is_sound() and @clock == stretch.start

  claim @are_all_on(@agenda, stretch)
  claim identical(self, Machine { ..old self, agenda: @agenda })

  @agenda = Agenda()
  for number in 0..max_channels {
    invariant every other: ChannelNumber {
      key = @agenda.by_channel[other]
      if other < number { @is_key_for(other, stretch, key) } else { key == no_match }
    }

    // Only the match that was armed last can be so late that it has to wait for its own instruction
    // to end.
    earliest = max(stretch.start, if number == @arbiter.owner { @unit_free_at } else { 0 })
    @add_to_agenda(number, stretch, earliest)
  }
}

inline fn Machine.add_to_agenda(
  edit self,
  number: ChannelNumber,
  stretch: Stretch,
  earliest: DueTick,
) {
  proved require @agenda.by_channel[number] == no_match
  proved require @clock <= earliest and earliest == max(stretch.start, @ran_until[number])

  claim @is_key_for(number, stretch, @agenda.by_channel[number])
  claim every other: ChannelNumber {
    other == number or @agenda.by_channel[other] == old @agenda.by_channel[other]
  }

  claim identical(self, Machine { ..old self, agenda: @agenda })

  due = match @channels[number].comparator {
    :at_angle => stretch.first_tick_at(Position.of(@channels[number].mark_angle))
    :at_tick => @channels[number].mark_tick
    :disarmed => return
  }

  @agenda.add(agenda.key_of(max(due, earliest), number))
}

// Returns the index of the ramp that it had come to if the entries are full, or none at the end.
simd fn Machine.run_until_full(
  edit self,
  stretch: Stretch,
  from: Size,
  edit entries: List<Entry>,
) -> Size? {
  proved require @is_running(stretch, from)

  claim if result is some(ramp) {
    @is_running(stretch, ramp)
  } else {
    @is_sound() and @clock == stretch.end
  }

  claim @has_angle_of(old self) and @has_reported(stretch, old @clock, old entries, entries)

  var ramp = from
  loop {
    invariant @is_running(stretch, ramp) and @has_angle_of(old self)

    is_unit_wanted = @is_unit_wanted()
    if not is_unit_wanted { ramp = @serve_lone_matches(stretch, ramp, edit entries) }

    // A block can report both a service and either a pin's change or skipped revolutions.
    if entries.size + 2 > @batch_size { return ramp }
    match_tick = agenda.tick_of(@agenda.first())
    is_match_next = not is_unit_wanted or match_tick <= @unit_free_at
    tick = if is_match_next { match_tick } else { @unit_free_at }
    @skip_to(stretch, proof_only(min(tick, stretch.end)))
    if tick >= stretch.end { return none }

    ramp = stretch.ramp_at(ramp, tick)
    now = stretch.instant(ramp, tick)
    if is_match_next {
      @fire_first(stretch, now, edit entries)
    } else {
      @run_block(stretch, ramp, now, edit entries)
    }
  }
}

inline fn Machine.is_unit_wanted(self) -> Bool {
  @instructions_left is not none or @arbiter.is_anyone_waiting()
}

// Most matches find the unit free, are alone on their tick, and are followed by one block that arms
// the next. This runs those until it comes to any other, and returns the index of its last ramp.
// It leaves alone a stretch's last few ramps, and so all of a search, whose stretch has only one.
inline fn Machine.serve_lone_matches(
  edit self,
  stretch: Stretch,
  from: Size,
  edit entries: List<Entry>,
) -> Size {
  proved require @is_running(stretch, from) and not @is_unit_wanted()

  claim @is_running(stretch, result) and not @is_unit_wanted() and @has_angle_of(old self)
  claim @has_reported(stretch, old @clock, old entries, entries)

  var ramp = from, upcoming = @agenda
  var first = @agenda.first(), second = @agenda.second()
  ramps = stretch.ramps
  while entries.size < @batch_size and ramp + 4 < ramps.size {
    invariant first == upcoming.first() and second == upcoming.second()
    invariant @is_sound() and @is_at(stretch, ramp) and @are_all_on(upcoming, stretch)
    invariant not @is_unit_wanted() and @has_angle_of(old self)

    (tick, number) = (agenda.tick_of(first), agenda.channel_of(first))
    if tick < @unit_free_at or agenda.tick_of(second) == tick { break }
    block = @code[@channels[number].next].longest
    if block.ending is not :at_angle | :after_ticks { break }
    stretch.prefetch_after(ramp)
    index = stretch.ramp_near(ramp, tick)
    if ramps[index + 1].start_tick <= tick + block.last_read() {
      // Either a tooth arrives before the block's last reading, or the match is more teeth away.
      if ramps[index + 1].start_tick > tick { break }
      ramp = index + 1
      @skip_to(stretch, proof_only(max(@clock, ramps[ramp].start_tick)))
      continue
    }

    next_tooth = ramps[index + 1].start_angle
    if @channels[number].may_fall_behind(next_tooth) and block.ending == :at_angle { break }
    ramp = index
    @skip_to(stretch, proof_only(tick))
    key = @serve_lone_match(number, block, stretch, ramp, tick, edit entries)

    // As a branch, this lets the CPU start on the next match while it's still working out this key.
    if key < second { first = key } else { (first, second) = (second, min(upcoming.third(), key)) }

    upcoming.replace_first(key)
  }

  @agenda = upcoming
  ramp
}

// Fires a channel's match, runs the block that arms its next one, and returns that one's key.
inline fn Machine.serve_lone_match(
  edit self,
  number: ChannelNumber,
  block: Block,
  stretch: Stretch,
  ramp: Size,
  tick: Tick,
  edit entries: List<Entry>,
) -> Key {
  proved require @is_sound() and not @is_unit_wanted() and @unit_free_at <= tick
  proved require tick == @clock and stretch.is_on(ramp, tick) and not @is_searching
  proved require @is_first_due_on(number, stretch, tick)
  proved require every other: ChannelNumber { other == number or not @is_due(other, stretch, tick) }
  proved require block.read_delay < block.ticks and block.ending is :at_angle | :after_ticks

  // No tooth arrives before the block's last reading, and it has no revolution to skip.
  proved require stretch.has(tick + block.last_read())
  proved require stretch.is_on(ramp, tick + block.last_read())
  proved require if block.ending == :at_angle {
    not @channels[number].may_fall_behind(stretch.ramps[ramp].top())
  }

  claim @arbiter.owner == number and @arbiter.last_served[number] == tick
  claim @is_key_for(number, stretch, result) and @is_fresh(number, stretch) and @is_in_phase(number)
  claim @is_ahead_if_first(number, stretch)
  claim before Channel.arm_at_angle(_, _, _, phase) { phase == old @cam }
  claim before Channel.compute(_, ran, read) { read == stretch.rpm_on(tick + ran.read_delay) }
  claim agenda.tick_of(result) > tick and agenda.channel_of(result) == number
  claim @is_sound() and not @is_unit_wanted() and @differs_only_in(number, old self)
  claim @has_reported(stretch, tick, old entries, entries)

  spec fired = old @channels[number]
  spec last_match = if fired.comparator == :at_angle {
    fired.mark_angle
  } else {
    stretch.angle_at(tick)
  }

  claim @are_skips_reported(last_match, stretch, old entries, entries)

  now = stretch.instant(ramp, tick)
  @fire(number, stretch, now, now.angle, is_served_now: true, edit entries)
  @arbiter.serve_at_once(number, tick)
  @occupy_unit(block, stretch, tick)
  edit channel = @channels[number]
  operand = channel.compute(block, stretch.rpm(ramp, tick + block.read_delay), @cam)
  due = if block.ending == :at_angle {
    stretch.first_tick_at(channel.arm_at_angle(block, operand, @cam))
  } else {
    channel.arm_after(block.action, operand)
  }

  agenda.key_of(max(due, @unit_free_at), number)
}

// Fires the agenda's first match, whose channel then waits for the unit.
inline fn Machine.fire_first(edit self, stretch: Stretch, now: Instant, edit entries: List<Entry>) {
  proved require @is_sound() and @are_all_on(@agenda, stretch) and @is_now(stretch, now)
  proved require now.tick == agenda.tick_of(@agenda.first())

  spec fired = agenda.channel_of((old @agenda).first())
  claim @arbiter.is_waiting(fired) and @arbiter.since[fired] == now.tick
  claim @is_sound() and @are_all_on(@agenda, stretch) and @differs_only_in(fired, old self)
  claim @has_reported(stretch, now.tick, old entries, entries)

  number = agenda.channel_of(@agenda.first())
  @agenda.remove_first()
  @fire(number, stretch, now, @shown(now.angle), is_served_now: false, edit entries)
  @arbiter.begin_wait(number, now.tick)
  @unit_free_at = max(@unit_free_at, now.tick)
}

// Runs the next block of the channel that has the unit, or else of the one that's chosen for it.
inline fn Machine.run_block(
  edit self,
  stretch: Stretch,
  ramp: Size,
  now: Instant,
  edit entries: List<Entry>,
) {
  proved require @is_running(stretch, ramp) and @is_now(stretch, now)
  proved require now.tick == @unit_free_at and now.tick < agenda.tick_of(@agenda.first())
  proved require @is_unit_wanted()

  claim @is_sound() and @are_all_on(@agenda, stretch) and @differs_only_in(@arbiter.owner, old self)
  claim @has_reported(stretch, now.tick, old entries, entries)

  // No match is armed for an angle that's a revolution or more behind the estimate, and every
  // revolution that's skipped is reported. A cycle match is for the right revolution of the cycle.
  claim @is_fresh(@arbiter.owner, stretch) and @is_in_phase(@arbiter.owner)
  claim @are_skips_reported(
    (old @channels)[@arbiter.owner].origin(now.angle),
    stretch,
    old entries,
    entries,
  )

  // A first match is never armed for an angle that the estimate has already reached.
  claim @is_ahead_if_first(@arbiter.owner, stretch)

  // A match is armed by the phase as it is in this stretch, which has the arming tick.
  claim before Channel.arm_at_angle(_, _, _, phase) { phase == old @cam }

  // A block is given the rpm of the tick that it reads it on, which is 0 in a stall.
  claim before Channel.compute(_, ran, read) { read == stretch.rpm_on(now.tick + ran.read_delay) }

  // A channel keeps the unit only for the rest of its turn, and then the arbiter gives a new one.
  spec had_left = (old @instructions_left) else 0
  claim if had_left > 0 {
    @arbiter == old @arbiter and (@instructions_left else 0) < had_left
  } else {
    @arbiter.last_served[@arbiter.owner] == now.tick and (@instructions_left else 0) < 64
  }

  // A channel whose turn has run out waits from this tick.
  claim if old @instructions_left == 0 { @arbiter.since[(old @arbiter).owner] == now.tick }

  if @instructions_left == 0 {
    @arbiter.begin_wait(@arbiter.owner, now.tick)
    @instructions_left = none
  }

  var left = @instructions_left else 0
  if left == 0 {
    @serve_next(stretch, now, edit entries)
    left = instructions_per_service
  }

  owner = @arbiter.owner
  blocks = @code[@channels[owner].next]
  does_fit =
    blocks.longest.instructions <= left and @can_run_ahead(blocks.longest, stretch, ramp, now.tick)
  block = if does_fit { blocks.longest } else { blocks.single }
  @occupy_unit(block, stretch, now.tick)
  edit channel = @channels[owner]
  was_high = channel.is_high
  rpm = stretch.rpm_at(ramp, now.tick + block.read_delay)
  skipped = channel.execute(block, rpm, @cam, now.angle)
  if block.ending is :at_angle | :after_ticks | :halt {
    @instructions_left = none
    @add_to_agenda(owner, stretch, @unit_free_at)
    if skipped > 0 {
      entries.push(Entry { ..@entry(now, :fell_behind, owner), number: skipped })
    }
  } else {
    @instructions_left = left - block.instructions
    if channel.is_high != was_high {
      entries.push(Entry { ..@entry(now, :pin_by_instruction, owner), is_high: not was_high })
    }
  }
}

// Whether all of a block of the unit's owner can be run on its first tick. One that skips a
// revolution can't, since that's reported on its last, after any match that fires before then. Nor
// can one that arms a first match by angle, which is measured from the estimate on its last.
inline fn Machine.can_run_ahead(
  self,
  block: Block,
  stretch: Stretch,
  ramp: Size,
  tick: Tick,
) -> Bool {
  proved require stretch.has_begun(ramp, tick) and stretch.start <= tick and block.ticks >= 1

  // Its match is then measured from the last one, and the estimate has no say in the target.
  claim if result and block.ending == :at_angle {
    @channels[@arbiter.owner].has_fired
      and not @channels[@arbiter.owner].may_fall_behind(stretch.angle_at(tick))
  }

  last_read = tick + block.last_read()
  if last_read >= stretch.end { return false }
  if block.ending != :at_angle { return true }
  then = stretch.instant(stretch.ramp_at(ramp, last_read), last_read)
  channel = @channels[@arbiter.owner]
  channel.has_fired and not channel.may_fall_behind(then.angle)
}

// Moves the clock on to `tick`.
inline fn Machine.skip_to(edit self, stretch: Stretch, tick: ProofOnly<Int>) {
  proved require stretch.start <= @clock <= tick <= stretch.end

  // The ticks that are jumped over are idle, so no due match is overlooked.
  proved require every skipped: Tick {
    if @clock <= skipped < tick {
      @is_none_due(stretch, skipped) and (skipped < @unit_free_at or not @is_unit_wanted())
    }
  }

  @clock = tick
}

inline fn Machine.fire(
  edit self,
  number: ChannelNumber,
  stretch: Stretch,
  now: Instant,
  shown_angle: Int,
  is_served_now: Bool,
  edit entries: List<Entry>,
) {
  // A match fires on the first tick that it's due.
  proved require @is_now(stretch, now) and @is_first_due_on(number, stretch, now.tick)

  // The next match is measured from this one's target, or from now if it's of the other kind.
  spec armed = old @channels[number]
  spec armed_for = if armed.comparator == :at_angle { armed.mark_angle } else { armed.mark_tick }
  claim (@channels[number].mark_tick, @channels[number].mark_angle)
    == if armed.comparator == :at_angle { (now.tick, armed_for) } else { (armed_for, now.angle) }

  // If that changes the pin, it's reported once, with its target. So is a service with no delay.
  claim if @channels[number].is_high == armed.is_high {
    entries.size == old entries.size + Int(is_served_now)
      and if is_served_now {
        entries.last()
          == Entry { tick: now.tick, angle: shown_angle, kind: :served, channel: u8(number) }
      }
  } else {
    entries.size == old entries.size + 1
      and entries.last() is some(last)
      and last.kind == (if armed.comparator == :at_angle { :pin_at_angle } else { :pin_at_tick })
      and last.number == armed_for
      and last.cycle_angle == armed.cycle_angle
      and last.channel == number
      and last.is_high == @channels[number].is_high
      and last.is_served_now == is_served_now
  }

  edit channel = @channels[number]
  was_high = channel.is_high
  kind: Kind = if channel.comparator == :at_angle { :pin_at_angle } else { :pin_at_tick }
  target = channel.fire(now)
  if channel.is_high != was_high {
    entries.push(Entry {
      tick: now.tick,
      angle: shown_angle,
      kind,
      channel: u8(number),
      number: target,
      is_high: not was_high,
      is_served_now,
      cycle_angle: channel.cycle_angle,
    })
  } else if is_served_now {
    entries.push(Entry { tick: now.tick, angle: shown_angle, kind: :served, channel: u8(number) })
  }
}

// Gives the free unit to the arbiter's choice.
inline fn Machine.serve_next(edit self, stretch: Stretch, now: Instant, edit entries: List<Entry>) {
  // The arbiter knows of every channel that needs the unit, including any that's due on this tick.
  proved require @is_now(stretch, now) and @is_none_due(stretch, now.tick)
  proved require @instructions_left is none and @are_waits_recorded()
  proved require @arbiter.is_anyone_waiting()

  // The service is reported, with the time that the channel waited.
  claim entries.size == old entries.size + 1
    and entries.last() is some(last)
    and last.kind == :served
    and last.channel == @arbiter.owner
    and last.number == now.tick - (old @arbiter).since[@arbiter.owner]

  @arbiter.serve_next(now.tick)
  owner = @arbiter.owner
  entries.push(Entry { ..@entry(now, :served, owner), number: @arbiter.delay(owner, now.tick) })
}

// Takes up the unit for as long as a block of its owner's takes.
inline fn Machine.occupy_unit(edit self, block: Block, stretch: Stretch, tick: Tick) {
  // The unit is free, and each match that's due on this tick has fired.
  proved require tick == @clock and @unit_free_at <= tick and @is_none_due(stretch, tick)
  proved require not @channels[@arbiter.owner].is_armed() and not @has_halted[@arbiter.owner]

  @unit_free_at = tick + block.ticks
  @ran_until[@arbiter.owner] = proof_only(tick + block.ticks)
  @has_halted[@arbiter.owner] = proof_only(block.ending == :halt)
}
