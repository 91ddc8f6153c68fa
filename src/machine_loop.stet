// The general loop, which can run any match or block.
part of machine

// Runs a stretch in which the phase doesn't change.
fn Machine.run_piece<E>(
  edit self,
  stretch: Stretch,
  edit entries: List<Entry>,
  flush: fn(edit List<Entry>) fails E,
) fails E {
  proved require @is_sound() and @clock == stretch.start and @is_at(stretch, 0)

  claim if succeeds { @is_sound() and @clock == stretch.end }
  claim @has_angle_and_cam_of(old self)

  // Nothing goes around the rules on arming and firing a match, and on giving out the unit.
  claim never uses Channel.arm_at_angle except [Machine.run_block, Machine.serve_lone_match]
  claim never uses Channel.fire except [Machine.fire]
  claim never uses Arbiter.serve_next except [Machine.serve_next]
  claim never uses Arbiter.serve_at_once except [Machine.serve_lone_match]
  claim never uses Channel.compute except [Machine.run_block, Machine.serve_lone_match]

  @make_agenda(stretch)
  var ramp: Size = 0
  loop {
    ramp = @run_piece_until_full(stretch, ramp, edit entries) else return
    flush(edit entries)
  }
}

// The earlier stretch couldn't tell when the angles that it didn't reach would be.
inline fn Machine.make_agenda(edit self, stretch: Stretch) {
  proved require @is_sound() and @clock == stretch.start

  claim @are_all_on(@agenda, stretch)
  claim identical(self, Machine { ..old self, agenda: @agenda })

  @agenda = Agenda()
  for number in 0..max_channels {
    invariant every other: ChannelNumber {
      key = @agenda.by_channel[other]
      if other < number { @is_key_for(other, stretch, key) } else { key == no_match }
    }

    // Only the match that was armed last can be so late that it has to wait for its own instruction
    // to end.
    earliest = max(stretch.start, if number == @arbiter.owner { @unit_free_at } else { 0 })
    @add_to_agenda(number, stretch, earliest)
  }
}

inline fn Machine.add_to_agenda(
  edit self,
  number: ChannelNumber,
  stretch: Stretch,
  earliest: DueTick,
) {
  proved require @agenda.by_channel[number] == no_match
  proved require @clock <= earliest and earliest == max(stretch.start, @ran_until[number])

  claim @is_key_for(number, stretch, @agenda.by_channel[number])
  claim every other: ChannelNumber {
    other == number or @agenda.by_channel[other] == old @agenda.by_channel[other]
  }

  claim identical(self, Machine { ..old self, agenda: @agenda })

  due = match @channels[number].comparator {
    :at_angle(target) => stretch.first_tick_at(Position.of(target))
    :at_tick(target) => target
    :disarmed => return
  }

  @agenda.add(agenda.key_of(max(due, earliest), number))
}

// Returns the index of the ramp that it had come to if the entries are full, or none at the end.
simd fn Machine.run_piece_until_full(
  edit self,
  stretch: Stretch,
  from: Size,
  edit entries: List<Entry>,
) -> Size? {
  proved require @is_running(stretch, from)

  claim if result is some(ramp) {
    @is_running(stretch, ramp)
  } else {
    @is_sound() and @clock == stretch.end
  }

  claim @has_angle_and_cam_of(old self) and @has_reported(stretch, old @clock, old entries, entries)

  var ramp = from
  loop {
    invariant @is_running(stretch, ramp) and @has_angle_and_cam_of(old self)

    is_unit_wanted = @is_unit_wanted()
    if not is_unit_wanted { ramp = @serve_lone_matches(stretch, ramp, edit entries) }

    // A block can report both a service and either a pin's change or skipped revolutions.
    if entries.size + 2 > @batch_size { return ramp }
    match_tick = agenda.tick_of(@agenda.first())
    is_match_next = not is_unit_wanted or match_tick <= @unit_free_at
    tick = if is_match_next { match_tick } else { @unit_free_at }
    @skip_to(stretch, proof_only(min(tick, stretch.end)))
    if tick >= stretch.end { return none }

    ramp = stretch.ramp_at(ramp, tick)
    now = stretch.instant(ramp, tick)
    if is_match_next {
      @fire_first(stretch, now, edit entries)
    } else {
      @run_block(stretch, ramp, now, edit entries)
    }
  }
}

inline fn Machine.is_unit_wanted(self) -> Bool {
  @instructions_left is not none or @arbiter.is_anyone_waiting()
}

// Fires the agenda's first match, whose channel then waits for the unit.
inline fn Machine.fire_first(edit self, stretch: Stretch, now: Instant, edit entries: List<Entry>) {
  proved require @is_sound() and @are_all_on(@agenda, stretch) and @is_now(stretch, now)
  proved require now.tick == agenda.tick_of(@agenda.first())

  spec fired = agenda.channel_of((old @agenda).first())
  claim @arbiter.is_waiting(fired) and @arbiter.since[fired] == now.tick
  claim @is_sound() and @are_all_on(@agenda, stretch) and @differs_only_in(fired, old self)
  claim @has_reported(stretch, now.tick, old entries, entries)

  number = agenda.channel_of(@agenda.first())
  @agenda.remove_first()
  @fire(number, stretch, now, @shown(now.angle), is_served_now: false, edit entries)
  @arbiter.begin_wait(number, now.tick)
  @unit_free_at = max(@unit_free_at, now.tick)
}

// Runs the next block of the channel that has the unit, or else of the one that's chosen for it.
inline fn Machine.run_block(
  edit self,
  stretch: Stretch,
  ramp: Size,
  now: Instant,
  edit entries: List<Entry>,
) {
  proved require @is_running(stretch, ramp) and @is_now(stretch, now)
  proved require now.tick == @unit_free_at and now.tick < agenda.tick_of(@agenda.first())
  proved require @is_unit_wanted()

  claim @is_sound() and @are_all_on(@agenda, stretch) and @differs_only_in(@arbiter.owner, old self)
  claim @has_reported(stretch, now.tick, old entries, entries)

  // No match is armed for an angle that's a revolution or more behind the estimate, and every
  // revolution that's skipped is reported. A cycle match is for the right revolution of the cycle.
  claim @is_fresh(@arbiter.owner, stretch) and @is_in_phase(@arbiter.owner)
  claim @are_skips_reported(
    (old @channels)[@arbiter.owner].origin(now.angle),
    stretch,
    old entries,
    entries,
  )

  // A first match is never armed for an angle that the estimate has already reached.
  claim @is_ahead_if_first(@arbiter.owner, stretch)

  // A match is armed by the phase as it is in this stretch, which has the arming tick.
  claim before Channel.arm_at_angle(_, _, _, phase, _) { phase == old @cam }

  // A block is given the rpm of the tick that it reads it on, which is 0 in a stall.
  claim before Channel.compute(_, ran, read) {
    read == stretch.specified_rpm(now.tick + ran.read_delay)
  }

  // A channel keeps the unit only for the rest of its turn, and then the arbiter gives a new one.
  spec had_left = (old @instructions_left) else 0
  claim if had_left > 0 {
    @arbiter == old @arbiter and (@instructions_left else 0) < had_left
  } else {
    @arbiter.last_served[@arbiter.owner] == now.tick and (@instructions_left else 0) < 64
  }

  // A channel whose turn has run out waits from this tick.
  claim if old @instructions_left == 0 { @arbiter.since[(old @arbiter).owner] == now.tick }

  if @instructions_left == 0 {
    @arbiter.begin_wait(@arbiter.owner, now.tick)
    @instructions_left = none
  }

  var left = @instructions_left else 0
  if left == 0 {
    @serve_next(stretch, now, edit entries)
    left = instructions_per_service
  }

  owner = @arbiter.owner
  blocks = @code[@channels[owner].next]
  does_fit =
    blocks.longest.instructions <= left and @can_run_ahead(blocks.longest, stretch, ramp, now.tick)
  block = if does_fit { blocks.longest } else { blocks.single }
  @occupy_unit(block, stretch, now.tick)
  edit channel = @channels[owner]
  was_high = channel.is_high
  read_at = now.tick + block.read_delay
  rpm = stretch.read_rpm(stretch.ramp_at(ramp, read_at), read_at)
  skipped = channel.execute(block, rpm, @cam, now.angle)
  if block.ending is :at_angle | :after_ticks | :halt {
    @instructions_left = none
    @add_to_agenda(owner, stretch, @unit_free_at)
    if skipped > 0 {
      entries.push(Entry { ..@entry(now, :fell_behind, owner), number: skipped })
    }
  } else {
    @instructions_left = left - block.instructions
    if channel.is_high != was_high {
      entries.push(Entry { ..@entry(now, :pin_by_instruction, owner), is_high: not was_high })
    }
  }
}

// Whether all of a block of the unit's owner can be run on its first tick. It can't if the estimate
// on its last tick has a say in its target. That includes a skip, which is reported on that tick,
// after any match that fires before then.
inline fn Machine.can_run_ahead(
  self,
  block: Block,
  stretch: Stretch,
  ramp: Size,
  tick: Tick,
) -> Bool {
  proved require stretch.has_begun(ramp, tick) and stretch.start <= tick and block.ticks >= 1

  // Its match is then measured from the last one, and the estimate has no say in the target.
  claim if result and block.ending == :at_angle {
    @channels[@arbiter.owner].last_angle is some(last) and stretch.angle_at(tick) <= last + 3600
  }

  last_read = tick + block.last_read()
  if last_read >= stretch.end { return false }
  if block.ending != :at_angle { return true }
  then = stretch.instant(stretch.ramp_at(ramp, last_read), last_read)
  @channels[@arbiter.owner].can_arm_early(then.angle)
}
