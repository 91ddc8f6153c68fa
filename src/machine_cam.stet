// Follows the cam through a stretch, by stopping wherever a pulse comes or is missed.
part of machine

// Runs what's left of a stretch, stopping for each of the pulses.
fn Machine.run_stretch<E>(
  edit self,
  stretch: Stretch,
  pulses: [Tick],
  edit entries: List<Entry>,
  flush: fn(edit List<Entry>) fails E,
) fails E {
  proved require @is_sound() and @clock == @last_arrival
  proved require if @is_held { stretch.ramps.size == 1 }

  claim if succeeds { @is_sound() and @clock == @last_arrival == stretch.end }
  claim (@last_ramp, @is_held) == old (@last_ramp, @is_held)

  claim if pulses.is_empty() { @cam.has_phase_of(old @cam) }

  // A pulse never moves the estimate: every part that's run has the whole stretch's angles.
  claim never uses Machine.run_piece_until_full except [Machine.run_stretch_until]
  claim before Machine.run_stretch_until(_, piece) { piece.is_part_of(stretch) }

  var rest = stretch.split(@last_arrival).1
  for pulse in pulses {
    invariant @is_sound() and @clock == rest.start and rest.is_part_of(stretch)

    rest = @run_stretch_until(rest, pulse, edit entries, flush)
    @see_pulse(stretch, rest.instant(0, pulse), edit entries)
  }

  @last_arrival = @run_stretch_until(rest, stretch.end, edit entries, flush).start
}

inline fn Machine.see_pulse(edit self, stretch: Stretch, now: Instant, edit entries: List<Entry>) {
  // Every earlier tick has been run, and the pulse is placed by the estimate on its own.
  proved require now.tick == @clock and now.angle == stretch.angle_at(now.tick)

  // Unless the angle is held or the phase is lost, this revolution is now a first.
  spec revolution = now.angle.floor_div(3600)
  claim if @is_held {
    @cam == old @cam
  } else if (old @cam).is_known() and not (old @cam).is_first(revolution) {
    not @cam.is_known()
  } else {
    @cam.is_first(revolution)
  }

  sign = @cam.see_pulse(if @is_held { none } else { now.angle / full_turn })
  entries.push(@entry(now, kind_of_sign(sign)))
}

// Runs the ticks before `tick`, which have no pulse, and returns the rest of the stretch.
fn Machine.run_stretch_until<E>(
  edit self,
  stretch: Stretch,
  tick: Tick,
  edit entries: List<Entry>,
  flush: fn(edit List<Entry>) fails E,
) -> Stretch fails E {
  proved require @is_sound() and @clock == stretch.start
  proved require if @is_held { stretch.ramps.size == 1 }

  claim if succeeds {
    @is_sound() and @clock == result.start == tick and result.end == stretch.end
  }

  claim if succeeds { result.is_part_of(stretch) and result.is_on(0, tick) }
  claim (@last_ramp, @is_held) == old (@last_ramp, @is_held)

  // With no pulse, the phase stays as it is.
  claim @cam.has_phase_of(old @cam)
  claim before Machine.run_piece_until_full(_, piece) { piece.is_part_of(stretch) }

  var rest = stretch
  loop {
    invariant @is_sound() and @clock == rest.start and rest.is_part_of(stretch)

    // The estimate comes to the start of a revolution just as that one's tooth arrives.
    missed_at = match @cam.missed_by() {
      some(revolution) => max(rest.first_tick_at(Position { revolution, bearing: 0 }), rest.start)
      none => out_of_reach
    }

    (piece, after) = rest.split(min(missed_at, tick))
    @run_piece(piece, edit entries, flush)
    rest = after
    if missed_at > tick { return rest }
    @cam.miss_pulse()
    entries.push(@entry(rest.instant(0, missed_at), kind_of_sign(:missed)))
  }
}

table kind_of_sign(sign: Sign) -> Kind {
  :pulse  => :cam_pulse
  :found  => :cam_found
  :missed => :cam_missed
  :lost   => :cam_lost
}
