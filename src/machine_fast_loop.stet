// The fast loop, which the general one tries whenever the execution unit isn't wanted.
part of machine

// Most matches find the unit free, are alone on their tick, and are followed by one block that arms
// the next. This runs those until it comes to any other, and returns the index of its last ramp.
// It leaves alone a stretch's last few ramps, and so all of a held one, which has only one ramp.
inline fn Machine.serve_lone_matches(
  edit self,
  stretch: Stretch,
  from: Size,
  edit entries: List<Entry>,
) -> Size {
  proved require @is_running(stretch, from) and not @is_unit_wanted()

  claim @is_running(stretch, result) and not @is_unit_wanted() and @has_angle_and_cam_of(old self)
  claim @has_reported(stretch, old @clock, old entries, entries)

  var ramp = from, upcoming = @agenda
  var first = @agenda.first(), second = @agenda.second()
  ramps = stretch.ramps
  while entries.size < @batch_size and ramp + 4 < ramps.size {
    invariant first == upcoming.first() and second == upcoming.second()
    invariant @is_sound() and @is_at(stretch, ramp) and @are_all_on(upcoming, stretch)
    invariant not @is_unit_wanted() and @has_angle_and_cam_of(old self)

    (tick, number) = (agenda.tick_of(first), agenda.channel_of(first))
    if tick < @unit_free_at or agenda.tick_of(second) == tick { break }
    block = @code[@channels[number].next].longest
    if block.ending is not :at_angle | :after_ticks { break }
    stretch.prefetch_after(ramp)
    index = stretch.ramp_near(ramp, tick)
    if ramps[index + 1].start_tick <= tick + block.last_read() {
      // Either a tooth arrives before the block's last reading, or the match is more teeth away.
      if ramps[index + 1].start_tick > tick { break }
      ramp = index + 1
      @skip_to(stretch, proof_only(max(@clock, ramps[ramp].start_tick)))
      continue
    }

    next_tooth = ramps[index + 1].start_angle
    if @channels[number].is_left_behind(next_tooth) and block.ending == :at_angle { break }
    ramp = index
    @skip_to(stretch, proof_only(tick))
    key = @serve_lone_match(number, block, stretch, ramp, tick, edit entries)

    // As a branch, this lets the CPU start on the next match while it's still working out this key.
    if key < second { first = key } else { (first, second) = (second, min(upcoming.third(), key)) }

    upcoming.replace_first(key)
  }

  @agenda = upcoming
  ramp
}

// Fires a channel's match, runs the block that arms its next one, and returns that one's key.
inline fn Machine.serve_lone_match(
  edit self,
  number: ChannelNumber,
  block: Block,
  stretch: Stretch,
  ramp: Size,
  tick: Tick,
  edit entries: List<Entry>,
) -> Key {
  proved require @is_sound() and not @is_unit_wanted() and @unit_free_at <= tick
  proved require tick == @clock and stretch.is_on(ramp, tick) and not @is_held
  proved require @is_first_due_on(number, stretch, tick)
  proved require every other: ChannelNumber { other == number or not @is_due(other, stretch, tick) }
  proved require block.read_delay < block.ticks and block.ending is :at_angle | :after_ticks

  // No tooth arrives before the block's last reading, and it has no revolution to skip.
  proved require stretch.has(tick + block.last_read())
  proved require stretch.is_on(ramp, tick + block.last_read())
  proved require if block.ending == :at_angle {
    not @channels[number].is_left_behind(stretch.ramps[ramp].top())
  }

  claim @arbiter.owner == number and @arbiter.last_served[number] == tick
  claim @is_key_for(number, stretch, result) and @is_fresh(number, stretch) and @is_in_phase(number)
  claim @is_ahead_if_first(number, stretch)
  claim before Channel.arm_at_angle(_, _, _, phase, _) { phase == old @cam }
  claim before Channel.compute(_, ran, read) {
    read == stretch.specified_rpm(tick + ran.read_delay)
  }

  claim agenda.tick_of(result) > tick and agenda.channel_of(result) == number
  claim @is_sound() and not @is_unit_wanted() and @differs_only_in(number, old self)
  claim @has_reported(stretch, tick, old entries, entries)

  spec last_match = if old @channels[number].comparator is :at_angle(target) {
    target
  } else {
    stretch.angle_at(tick)
  }

  claim @are_skips_reported(last_match, stretch, old entries, entries)

  now = stretch.instant(ramp, tick)
  @fire(number, stretch, now, now.angle, is_served_now: true, edit entries)
  @arbiter.serve_at_once(number, tick)
  @occupy_unit(block, stretch, tick)
  edit channel = @channels[number]
  operand = channel.compute(block, stretch.read_rpm(ramp, tick + block.read_delay), @cam)
  due = if block.ending == :at_angle {
    stretch.first_tick_at(channel.arm_at_angle(block, operand, @cam, now.angle))
  } else {
    channel.arm_after(block.action, operand)
  }

  agenda.key_of(max(due, @unit_free_at), number)
}
