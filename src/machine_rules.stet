// The terms that the machine's claims are written in.
part of machine

// Whether a channel's comparator would fire on a tick, if the machine stopped to look.
spec fn Machine.is_due(self, number: ChannelNumber, stretch: Stretch, tick: Tick) -> Bool {
  tick >= @ran_until[number] and @channels[number].is_reached(tick, stretch.angle_at(tick))
}

spec fn Machine.is_none_due(self, stretch: Stretch, tick: Tick) -> Bool {
  every number: ChannelNumber { not @is_due(number, stretch, tick) }
}

spec fn Machine.is_first_due_on(self, number: ChannelNumber, stretch: Stretch, tick: Tick) -> Bool {
  stretch.has(tick) and @is_due(number, stretch, tick) and every earlier: Tick {
    if stretch.start <= earlier < tick { not @is_due(number, stretch, earlier) }
  }
}

// Every armed match is on the agenda, and no other is.
spec fn Machine.are_all_on(self, upcoming: Agenda, stretch: Stretch) -> Bool {
  every number: ChannelNumber { @is_key_for(number, stretch, upcoming.by_channel[number]) }
}

// A match's key has the first tick on which it's due, or one past the stretch if there's none.
spec fn Machine.is_key_for(self, number: ChannelNumber, stretch: Stretch, key: Key) -> Bool {
  if not @channels[number].is_armed() { return key == no_match }
  agenda.tick_of(key) >= @clock and every tick: Tick {
    if stretch.has(tick) {
      @is_due(number, stretch, tick) == (tick >= agenda.tick_of(key))
    }
  }
}

// If a channel's last instruction armed a match by angle, the estimate on that instruction's tick
// was less than a revolution past the target.
spec fn Machine.is_fresh(self, number: ChannelNumber, stretch: Stretch) -> Bool {
  :at_angle(target) = @channels[number].comparator else return true
  stretch.has(@ran_until[number] - 1) and every tick: Tick {
    if tick == @ran_until[number] - 1 { stretch.angle_at(tick) - target < 3600 }
  }
}

// If a channel's last instruction armed its first match, by angle, the target is that angle's next
// pass from the estimate on that instruction's tick.
spec fn Machine.is_ahead_if_first(self, number: ChannelNumber, stretch: Stretch) -> Bool {
  channel = @channels[number]
  :at_angle(target) = channel.comparator else return true
  if channel.last_angle is not none { return true }
  every tick: Tick {
    if tick == @ran_until[number] - 1 {
      0 < target - stretch.angle_at(tick) <= 3600 * channel.period()
    }
  }
}

// If a channel has a cycle match armed, its target has that cycle angle by the phase as it is now.
spec fn Machine.is_in_phase(self, number: ChannelNumber) -> Bool {
  channel = @channels[number]
  if channel.comparator is :at_angle(target) and channel.cycle_angle is some(angle) {
    @cam.is_known() and @cam.cycle_angle_of(target) == angle
  } else {
    true
  }
}

// If the unit's owner has armed a match past its angle's next pass from the last one, the
// revolutions between are reported, last on that instruction's tick, and the pass before the target
// is a revolution or more behind the estimate. No other skip is reported.
spec fn Machine.are_skips_reported(
  self,
  last_match: Int,
  stretch: Stretch,
  before: [Entry],
  entries: [Entry],
) -> Bool {
  channel = @channels[@arbiter.owner]
  skipped = if channel.comparator is :at_angle(target) {
    ahead = target - last_match - 1
    if channel.cycle_angle is none { ahead / 3600 } else { ahead / 7200 * 2 }
  } else {
    0
  }

  (skipped == 0 or entries.size > before.size) and every index in before.size..entries.size {
    report = entries[index]
    if skipped != 0 and index == entries.size - 1 {
      report.kind == :fell_behind
        and report.channel == @arbiter.owner
        and report.number == skipped
        and report.tick == @ran_until[@arbiter.owner] - 1
        and channel.comparator is :at_angle(target)
        and stretch.angle_at(report.tick) - (target - 3600 * channel.period()) >= 3600
    } else {
      report.kind != :fell_behind
    }
  }
}

// Entries have only been added, in order from the tick `from` up to the clock, and each shows the
// estimate on its own tick.
spec fn Machine.has_reported(
  self,
  stretch: Stretch,
  from: Int,
  before: [Entry],
  entries: [Entry],
) -> Bool {
  from <= @clock and before.is_prefix_of(entries) and every index in before.size..entries.size {
    tick = entries[index].tick
    stretch.has(tick)
      and from <= tick <= @clock
      and (index == before.size or entries[index - 1].tick <= tick)
      and entries[index].angle == if @is_held { no_angle } else { stretch.angle_at(tick) }
  }
}

// What holds between one motion and the next.
pub spec fn Machine.is_ready(self) -> Bool {
  @is_sound() and @clock == @last_arrival and @last_ramp.start_tick <= @clock
}

// What holds between the steps through a stretch.
spec fn Machine.is_running(self, stretch: Stretch, ramp: Int) -> Bool {
  @is_sound() and @is_at(stretch, ramp) and @are_all_on(@agenda, stretch)
}

spec fn Machine.is_at(self, stretch: Stretch, ramp: Int) -> Bool {
  stretch.has_begun(ramp, @clock)
    and stretch.start <= @clock <= stretch.end
    and if @is_held { stretch.ramps.size == 1 }
}

spec fn Machine.is_now(self, stretch: Stretch, now: Instant) -> Bool {
  now.tick == @clock and stretch.has(now.tick) and now.angle == stretch.angle_at(now.tick)
}

spec fn Machine.is_sound(self) -> Bool { @is_unit_on_time() and @are_waits_recorded() }

// The unit is busy just until its owner's block ends, and is never left idle while it's wanted.
spec fn Machine.is_unit_on_time(self) -> Bool {
  max(@unit_free_at, @clock) == max(@ran_until[@arbiter.owner], @clock)
    and (if @is_unit_wanted() { @unit_free_at >= @clock })
    and every number: ChannelNumber { number == @arbiter.owner or @ran_until[number] <= @clock }
}

// No channel is forgotten: each has a match armed, has halted, has the unit, or is known to the
// arbiter to be waiting for it. It's in just one of those states.
spec fn Machine.are_waits_recorded(self) -> Bool {
  every number: ChannelNumber {
    has_unit = number == @arbiter.owner and @instructions_left is not none
    is_waiting = @arbiter.is_waiting(number)
    Int(@channels[number].is_armed()) + Int(@has_halted[number]) + Int(has_unit) + Int(is_waiting)
        == 1
      and (if is_waiting { @arbiter.since[number] <= @clock })
      and @arbiter.last_served[number] < @ran_until[number]
  }
}

spec fn Machine.has_angle_and_cam_of(self, before: Machine) -> Bool {
  @last_ramp == before.last_ramp and @is_held == before.is_held and @cam == before.cam
}

spec fn Machine.differs_only_in(self, number: ChannelNumber, before: Machine) -> Bool {
  @clock == before.clock and @has_angle_and_cam_of(before) and every other: ChannelNumber {
    if other != number {
      @channels[other] == before.channels[other] and @ran_until[other] == before.ran_until[other]
    }
  }
}
