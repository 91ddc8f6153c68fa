// Works out the phase, which is whether a revolution is the first or the second of the four-stroke
// cycle, from the cam's pulses. It reads the angle, and has no way to change it.
import ./position { Position }
import ./units { CycleAngle, Revolution, full_turn }

// What the cam showed. A pulse that changes nothing is just a `pulse`.
pub type Sign = pulse | found | missed | lost

pub type Cam {
  // The latest first revolution that has had a pulse, or has ended without one. There's none while
  // the phase is unknown.
  pub readonly last_first: Revolution? = none,
}

pub fn Cam.new() -> Cam {
  claim not result.is_known()

  Cam {}
}

pub inline fn Cam.is_known(self) -> Bool { @last_first is not none }

// Revolutions are firsts and seconds by turns, counting either way.
pub spec fn Cam.is_first(self, revolution: Int) -> Bool {
  @last_first is some(first) and (revolution - first) % 2 == 0
}

// Where in the cycle an angle is, if the phase is known.
pub spec fn Cam.cycle_angle_of(self, angle: Int) -> Int {
  angle.floor_mod(3600) + if @is_first(angle.floor_div(3600)) { 0 } else { 3600 }
}

pub spec fn Cam.has_phase_of(self, other: Cam) -> Bool {
  every revolution: Int { @is_first(revolution) == other.is_first(revolution) }
}

// Returns the first position past `from` that has the cycle angle.
pub inline fn Cam.next_pass(self, from: Position, angle: CycleAngle) -> Position {
  require @is_known()

  claim from.angle() < result.angle() <= from.angle() + 7200
  claim @cycle_angle_of(result.angle()) == angle

  first = @last_first else panic("the phase is known")
  pass = from.next_pass(angle % full_turn)
  is_in_second = (pass.revolution - first) % 2 != 0
  Position { ..pass, revolution: pass.revolution + Int(is_in_second != (angle >= full_turn)) }
}

// Takes a pulse that comes in the estimate's revolution, or with none while the angle is held.
pub fn Cam.see_pulse(edit self, revolution: Revolution?) -> Sign {
  claim match revolution {
    none => result == :pulse and self == old self
    some(now) if not (old self).is_known() => result == :found and @is_first(now)
    some(now) if (old self).is_first(now) => result == :pulse and @has_phase_of(old self)
    some(_) => result == :lost and not @is_known()
  }

  // The next pulse is expected a cycle later.
  claim if revolution is some(now) and @is_known() { @missed_by() == now + 3 }

  now = revolution else return :pulse
  sign: Sign = match @last_first {
    none => :found
    some(first) => if (now - first) % 2 == 0 { :pulse } else { :lost }
  }

  @last_first = if sign == :lost { none } else { now }
  sign
}

// Returns the revolution that will show, as it begins, that the next pulse was missed.
pub fn Cam.missed_by(self) -> Int? { (try @last_first) + 3 }

// Takes note that that revolution has begun.
pub fn Cam.miss_pulse(edit self) {
  claim @has_phase_of(old self)
  claim @missed_by() == (old self).missed_by().map(revolution => revolution + 2)

  if @last_first is some(first) { @last_first = first + 2 }
}
