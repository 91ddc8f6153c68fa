// What the crankshaft did over some teeth, which the crank works out and the machine follows. It
// goes from one core to another, so all that the machine relies on is claimed of the type.
import ./ramp { Ramp }
import ./wheel { Wheel }

// What a tooth showed about the gap. It's `corrected` if the gap was a tooth away from the count.
pub type Finding = found | missed | lost | corrected

// The first ramp is the one that it was on before the teeth, and each finding has the index of its
// tooth's ramp. The findings cut the ramps into legs, and the angle is held for all of a leg or for
// none of it.
pub type Motion {
  pub readonly wheel: Wheel,
  pub readonly starts_held: Bool,
  pub readonly ramps: List<Ramp>,
  pub readonly findings: List<(Size, Finding)> = [],
}
  claim every leg in 0..=@findings.size { 0 <= @start_of(leg) < @end_of(leg) <= @ramps.size }
  claim every leg in 0..=@findings.size {
    every index in @start_of(leg)..min(@end_of(leg), @ramps.size - 1) {
      if leg < @findings.size and @findings[leg] == (index + 1, :corrected) {
        is_corrected_to(@wheel, @ramps[index], @ramps[index + 1]) and not @is_held_in(leg)
      } else {
        leads_to(@wheel, @ramps[index], @ramps[index + 1], @is_held_in(leg))
      }
    }
  }

pub spec fn Motion.start_of(self, leg: Int) -> Int {
  if 1 <= leg <= @findings.size { @findings[leg - 1].0 } else { 0 }
}

pub spec fn Motion.end_of(self, leg: Int) -> Int {
  if 0 <= leg < @findings.size { @findings[leg].0 } else { @ramps.size }
}

pub spec fn Motion.is_held_in(self, leg: Int) -> Bool {
  if 1 <= leg <= @findings.size { @findings[leg - 1].1 == :lost } else { @starts_held }
}

pub spec fn Motion.ends_held(self) -> Bool { @is_held_in(@findings.size) }

// How many of the ramps up to `index` began with a correction.
pub spec fn Motion.corrections_by(self, index: Int) -> Int {
  @findings.count(finding => finding.0 <= index and finding.1 == :corrected)
}

// A ramp that's held is flat, and the next one starts at the same angle. Any other stops just short
// of the next tooth, where the next ramp starts.
pub spec fn leads_to(wheel: Wheel, ramp: Ramp, next: Ramp, is_held: Bool) -> Bool {
  ramp.start_tick <= next.start_tick
    and next.lead == 0
    and if is_held {
      ramp.height == 0 and ramp.measured_rpm == 0 and next.start_angle == ramp.start_angle
    } else {
      next.start_angle == ramp.top() + 1
        and wheel.tooth_at(ramp.top()) == wheel.tooth_at(ramp.start_angle)
        and wheel.tooth_at(next.start_angle) == wheel.tooth_at(ramp.start_angle) + 1
    }
}

// A correction starts a ramp one tooth before the next, or one after it. The estimate is at that
// tooth's angle, unless that would take it backward, and then it stays where it is.
pub spec fn is_corrected_to(wheel: Wheel, ramp: Ramp, next: Ramp) -> Bool {
  ramp.start_tick <= next.start_tick
    and (wheel.tooth_at(next.start_angle) - (wheel.tooth_at(ramp.start_angle) + 1)).abs() == 1
    and next.angle_at(next.start_tick) == max(next.start_angle, ramp.angle_at(next.start_tick))
}

// Returns a motion with no teeth, and room for `teeth` of them.
pub fn Motion.new(wheel: Wheel, ramp: Ramp, teeth: Size) -> Motion {
  var ramps = List<Ramp>()
  ramps.reserve_exact(teeth + 1)
  ramps.push(ramp)
  Motion { wheel, starts_held: true, ramps }
}

pub fn Motion.restart(edit self, wheel: Wheel, ramp: Ramp, is_held: Bool) {
  claim @wheel == wheel and @starts_held == is_held and @ramps == [ramp] and @findings.is_empty()

  (@wheel, @starts_held) = (wheel, is_held)
  @findings.clear()
  @ramps.clear()
  @ramps.push(ramp)
}

// Adds the ramp that a tooth starts, and what that tooth showed.
pub inline fn Motion.add(edit self, ramp: Ramp, finding: Finding?) {
  proved require if finding == :corrected {
    is_corrected_to(@wheel, @ramps[@ramps.size - 1], ramp) and not @ends_held()
  } else {
    leads_to(@wheel, @ramps[@ramps.size - 1], ramp, @ends_held())
  }

  claim @ramps == old @ramps + [ramp] and (@wheel, @starts_held) == old (@wheel, @starts_held)
  claim @findings
    == old @findings + if finding is some(shown) { [(old @ramps.size, shown)] } else { [] }
  claim every index: Int {
    @corrections_by(index)
      == (old self).corrections_by(index) + Int(finding == :corrected and index >= old @ramps.size)
  }

  claim @ends_held() == if finding is none { (old self).ends_held() } else { finding == :lost }

  if finding is some(shown) { @findings.push((@ramps.size, shown)) }
  @ramps.push(ramp)
}
