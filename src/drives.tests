// Wheels, drives and programs for tests. The random ones are far rougher than a real engine's.
import random { Rng }
import ./program { Action, Instruction, Routine }
import ./units { Tick }
import ./wheel { Wheel }

// This wheel has teeth at 0, 60, 120, 180 and 240 degrees.
pub const six_less_one = Wheel { slots: 6, missing: 1 }

pub type Speed = rpm(Int) | ticks_a_slot(Int)

// Returns the teeth of a wheel that's at the slot `first` on tick 0, and keeps to one speed until
// the slot `end`. Slots are numbered on from one revolution to the next.
pub fn steady_teeth(wheel: Wheel, speed: Speed, first: Int, end: Int) -> List<Tick> {
  var teeth = List<Tick>()
  for slot in first..end {
    tick = match speed {
      :rpm(rpm) => (slot - first) * 60_000_000 / (wheel.slots * rpm)
      :ticks_a_slot(pace) => (slot - first) * pace
    }

    if slot % wheel.slots < wheel.teeth() { teeth.push(tick) }
  }

  teeth
}

pub fn random_wheel(edit rng: Rng) -> Wheel {
  missing = 1 + rng.below(3)
  Wheel { slots: missing + 2 + rng.below(10), missing }
}

// It takes three teeth to resync.
pub fn random_resync_wheel(edit rng: Rng) -> Wheel {
  wheel = random_wheel(edit rng)
  Wheel { ..wheel, slots: wheel.slots + 1 }
}

// Returns the teeth of about five revolutions. The speed now and then jumps to anything from 1 to
// 40 ticks a slot, and one slot in `noise` has a tooth that it shouldn't, or lacks one. As many
// end with a hesitation, which may be long enough to be a pause.
pub fn random_teeth(edit rng: Rng, wheel: Wheel, noise: Int) -> List<Tick> {
  var teeth = List<Tick>(), tick = rng.below(3), pace = 1 + rng.below(40)
  for slot in rng.below(wheel.slots)..6 * wheel.slots {
    has_tooth = slot % wheel.slots < wheel.slots - wheel.missing
    if has_tooth != (rng.below(noise) == 0) { teeth.push(tick) }
    if rng.below(8) == 0 { pace = 1 + rng.below(40) }
    tick += pace
    if rng.below(noise) == 0 { tick += pace * rng.below(8 * (wheel.missing + 1)) }
  }

  teeth
}

// Returns ten revolutions at a steady speed, from just before the gap. Each of the `faulty` ones,
// counting from 0, lacks a tooth or has an extra one, clear of the teeth that show the gap.
pub fn miscounted_teeth(edit rng: Rng, wheel: Wheel, pace: Int, faulty: [Int]) -> List<Tick> {
  require wheel.teeth() >= 6, pace >= 2

  var teeth = steady_teeth(wheel, :ticks_a_slot(pace), first: 0, end: 11 * wheel.slots + 1)
  teeth.remove_range(0, wheel.teeth() - 2)
  for revolution in faulty {
    tick = ((revolution + 1) * wheel.slots + 3 + rng.below(wheel.teeth() - 5)) * pace
    if rng.below(2) == 0 {
      teeth.retain(other => other != tick)
    } else {
      teeth.push(tick + 1 + rng.below(pace - 1))
    }
  }

  teeth.sorted()
}

// A tooth, and where the crankshaft really was as it arrived.
pub data SoundTooth { tick: Tick, angle: Int }

// Returns ten revolutions with no tooth out of place, from just before the gap. The speed changes
// by up to a hundredfold, at any tooth but the three that show the gap.
pub fn random_sound_teeth(edit rng: Rng, wheel: Wheel) -> List<SoundTooth> {
  var teeth = List<SoundTooth>(), tick = 0, pace = 3 + rng.below(300)
  for slot in wheel.teeth() - 2..=11 * wheel.slots {
    place = slot % wheel.slots
    if 2 <= place < wheel.teeth() { pace = 3 + rng.below(300) }
    tick += pace
    angle = slot * 3600 / wheel.slots - 3600
    if place < wheel.teeth() { teeth.push(SoundTooth { tick, angle }) }
  }

  teeth
}

// Returns the pulses of a cam sensor that may be dead, sound or noisy. Many share a tooth's tick or
// are next to one, and a few come before the first tooth or after the last.
pub fn random_pulses(edit rng: Rng, wheel: Wheel, teeth: [Tick]) -> List<Tick> {
  cycle = 2 * wheel.teeth()
  (place, strays) = (rng.below(cycle), [0, 0, 1, 3, 30][rng.below(5)])
  var near = List<Tick>()
  for index, tick in teeth {
    if index % cycle == place and rng.below(4) > 0 { near.push(tick) }
  }

  for _ in 0..strays { near.push(teeth.get(rng.below(teeth.size + 1)) else 0) }
  var pulses = near.map(tick => Tick(max(tick + [0, 0, -1, 1, rng.below(60)][rng.below(5)], 0)))
  pulses.sort()
  pulses.dedup()
  pulses
}

// Returns up to 16 routines that mostly sleep, as an engine's do, so that most matches are alone.
pub fn random_coils(edit rng: Rng) -> List<Routine> {
  List.filled_by(1 + rng.below(16), _ => Routine {
    priority: u8(rng.below(2)),
    code: [
      :load_rpm,
      :add(i16(rng.below(3600))),
      :at_angle_in_a(:high),
      :after_ticks(:low, u16(rng.below(99))),
      :jump(0),
    ],
  })
}

// Returns the routines with about half of their loads and matches by angle changed to the cam's.
pub fn with_cam_instructions(edit rng: Rng, take routines: List<Routine>) -> List<Routine> {
  for edit routine in routines {
    for edit instruction in routine.code {
      if rng.below(2) == 0 { continue }
      instruction = match instruction {
        :load_rpm | :load(_) => :load_phase
        :at_angle(action, bearing) => :at_cycle_angle(action, u16(bearing + 3600 * rng.below(2)))
        :at_angle_in_a(action) => :at_cycle_angle_in_a(action)
        else => instruction
      }
    }
  }

  routines
}

// Returns a chore that now and then keeps the unit for up to `longest` ticks.
pub fn random_chore(edit rng: Rng, longest: Int) -> Routine {
  busy = 1 + rng.below(longest)
  Routine {
    priority: u8(rng.below(3)),
    code: [:after_ticks(:keep, u16(busy + rng.below(longest))), :busy(u16(busy)), :jump(0)],
  }
}

// Returns up to five routines that loop, with few enough priorities that some are equal.
pub fn random_routines(edit rng: Rng) -> List<Routine> {
  var routines = List<Routine>()
  for _ in 0..=rng.below(5) {
    size = 1 + rng.below(6)
    code = List.filled_by(size, _ => random_instruction(edit rng, size))
    routines.push(Routine { priority: u8(rng.below(3)), code: code + [Instruction.jump(0)] })
  }

  routines
}

fn random_instruction(edit rng: Rng, size: Int) -> Instruction {
  action = Action.all[rng.below(4)]
  number = i16(rng.below(300) - 100)
  match rng.below(32) {
    0 => :halt
    1 | 2 => :busy(u16(1 + rng.below(40)))
    3 | 4 => :pin(action)
    5 | 6 => :at_angle_in_a(action)
    7..=10 => :after_ticks(action, u16(rng.below(100)))
    11 => :after_ticks_in_a(action)
    12 => :load(number)
    13 | 14 => :load_rpm
    15 => :add(number)
    16 => :multiply(number)
    17 => :divide(u16(1 + rng.below(100)))
    18 => :jump(u8(rng.below(size)))
    19 => :jump_if_below(u8(rng.below(size)), number)

    // These angles often fall on a tooth, or just short of one.
    20..=24 => :at_angle(action, (300 * rng.below(12) - rng.below(2)).floor_mod(3600))
    else => :at_angle(action, rng.below(3600))
  }
}

// Returns a loop of arithmetic that never sleeps, with numbers that are large enough to wrap.
pub fn random_arithmetic(edit rng: Rng) -> List<Instruction> {
  size = 1 + rng.below(12)
  code = List.filled_by(size, _ => {
    number = i16(rng.below(65536) - 32768)
    match rng.below(16) {
      0 => Instruction.load(number)
      1 => :load_rpm
      2 => :busy(u16(1 + rng.below(9)))
      3 => :jump(u8(rng.below(size)))
      4 | 5 => :divide(u16(1 + rng.below(9)))
      6..=10 => :add(number)
      11 => :load_phase
      else => :multiply(number)
    }
  })

  code + [Instruction.jump(0)]
}
