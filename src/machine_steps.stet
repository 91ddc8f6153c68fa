// The single steps that the loops are made of. Their conditions are the machine's rules.
part of machine

// Moves the clock on to `tick`.
inline fn Machine.skip_to(edit self, stretch: Stretch, tick: ProofOnly<Int>) {
  proved require stretch.start <= @clock <= tick <= stretch.end

  // The ticks that are jumped over are idle, so no due match is overlooked.
  proved require every skipped: Tick {
    if @clock <= skipped < tick {
      @is_none_due(stretch, skipped) and (skipped < @unit_free_at or not @is_unit_wanted())
    }
  }

  @clock = tick
}

// Fires a channel's match, and reports it. The caller works out the angle to show, because the fast
// loop knows that the angle isn't held, and so saves a test on every match.
inline fn Machine.fire(
  edit self,
  number: ChannelNumber,
  stretch: Stretch,
  now: Instant,
  shown_angle: Int,
  is_served_now: Bool,
  edit entries: List<Entry>,
) {
  proved require shown_angle == @shown(now.angle)

  // A match fires on the first tick that it's due.
  proved require @is_now(stretch, now) and @is_first_due_on(number, stretch, now.tick)

  // The next match is measured from this one's target, or from now if it's of the other kind.
  spec armed = old @channels[number]
  spec is_by_angle = armed.comparator is :at_angle(_)
  spec armed_for = match armed.comparator {
    :at_angle(angle) => Int(angle)
    :at_tick(tick) => tick
    :disarmed => 0
  }

  claim @channels[number].last_tick == if is_by_angle { now.tick } else { armed_for }
  claim @channels[number].last_angle == if is_by_angle { armed_for } else { now.angle }

  // If that changes the pin, it's reported once, with its target. So is a service with no delay.
  claim if @channels[number].is_high == armed.is_high {
    entries.size == old entries.size + Int(is_served_now)
      and if is_served_now {
        entries.last()
          == Entry { tick: now.tick, angle: shown_angle, kind: :served, channel: u8(number) }
      }
  } else {
    entries.size == old entries.size + 1
      and entries.last() is some(last)
      and last.kind == (if is_by_angle { :pin_at_angle } else { :pin_at_tick })
      and last.number == armed_for
      and last.cycle_angle == armed.cycle_angle
      and last.channel == number
      and last.is_high == @channels[number].is_high
      and last.is_served_now == is_served_now
  }

  edit channel = @channels[number]
  was_high = channel.is_high
  kind: Kind = if channel.comparator is :at_angle(_) { :pin_at_angle } else { :pin_at_tick }
  target = channel.fire(now)
  if channel.is_high != was_high {
    entries.push(Entry {
      tick: now.tick,
      angle: shown_angle,
      kind,
      channel: u8(number),
      number: target,
      is_high: not was_high,
      is_served_now,
      cycle_angle: channel.cycle_angle,
    })
  } else if is_served_now {
    entries.push(Entry { tick: now.tick, angle: shown_angle, kind: :served, channel: u8(number) })
  }
}

// Gives the free unit to the arbiter's choice.
inline fn Machine.serve_next(edit self, stretch: Stretch, now: Instant, edit entries: List<Entry>) {
  // The arbiter knows of every channel that needs the unit, including any that's due on this tick.
  proved require @is_now(stretch, now) and @is_none_due(stretch, now.tick)
  proved require @instructions_left is none and @are_waits_recorded()
  proved require @arbiter.is_anyone_waiting()

  // The service is reported, with the time that the channel waited.
  claim entries.size == old entries.size + 1
    and entries.last() is some(last)
    and last.kind == :served
    and last.channel == @arbiter.owner
    and last.number == now.tick - (old @arbiter).since[@arbiter.owner]

  @arbiter.serve_next(now.tick)
  owner = @arbiter.owner
  entries.push(Entry { ..@entry(now, :served, owner), number: @arbiter.delay(owner, now.tick) })
}

// Takes up the unit for as long as a block of its owner's takes.
inline fn Machine.occupy_unit(edit self, block: Block, stretch: Stretch, tick: Tick) {
  // The unit is free, and each match that's due on this tick has fired.
  proved require tick == @clock and @unit_free_at <= tick and @is_none_due(stretch, tick)
  proved require not @channels[@arbiter.owner].is_armed() and not @has_halted[@arbiter.owner]

  @unit_free_at = tick + block.ticks
  @ran_until[@arbiter.owner] = proof_only(tick + block.ticks)
  @has_halted[@arbiter.owner] = proof_only(block.ending == :halt)
}
