// These tests run examples/six_cylinders.hex, which trainees copy, through the real processor.
import random
import ./crank { Crank }
import ./entry { Entry }
import ./input
import ./machine { Machine }
import ./program
import ./units { Tick }
import ./wheel { Wheel }

const six_cylinders: [u8] = embed "../examples/six_cylinders.hex"

// The angles at which a coil began to charge, and sparked.
data Charge { from: Int, to: Int }

// Returns the teeth of a steady drive, which begins `first` slots into a revolution.
fn steady_teeth(wheel: Wheel, rpm: Int, first: Int) -> List<Tick> {
  var teeth = List<Tick>()
  for slot in first..12 * wheel.slots {
    tick = (slot - first) * 60_000_000 / (wheel.slots * rpm)
    if slot % wheel.slots < wheel.teeth() { teeth.push(tick) }
  }

  teeth
}

// Returns the charges of each of the six coils.
fn charges(wheel: Wheel, teeth: [Tick]) -> List<List<Charge>> {
  var processor = Machine(wheel, program.decode(input.parse_hex(six_cylinders).bytes), 1000)
  var shaft = Crank(wheel), motion = crank.spare_motion(wheel, 0)
  var entries = List<Entry>(), flushed = List<Entry>()
  shaft.add_teeth(teeth, edit motion)
  processor.follow(motion, [], edit entries, (edit full) => flushed.append(full.take()))

  var coils = List.filled(6, List<Charge>()), since = [0; 6]
  for change in flushed + entries {
    if change.kind != :pin_at_angle or change.channel >= 6 { continue }
    if change.is_high {
      since[change.channel] = change.angle
    } else {
      coils[change.channel].push(Charge { from: since[change.channel], to: change.angle })
    }
  }

  coils
}

test "at 3,000 rpm, each coil's first charge is less than half a revolution" {
  wheel = Wheel { slots: 36, missing: 1 }
  for coil in charges(wheel, steady_teeth(wheel, 3000, 30)) {
    expect coil[0].to - coil[0].from <= 1800
  }
}

test "at any steady speed, each coil sparks on time, after at most half a revolution" (seed: u64) {
  var rng = random.new(seed)
  (slots, missing) = [(36, 1), (60, 2), (12, 1), (6, 1)][rng.below(4)]
  wheel = Wheel { slots, missing }
  rpm = each(200, 7000, 200 + rng.below(6801))
  for cylinder, coil in charges(wheel, steady_teeth(wheel, rpm, rng.below(slots))) {
    expect coil.size >= 7 and coil.all(charge => charge.to - charge.from <= 1800)

    // After the first, there's a spark in each revolution, within a degree of its angle.
    spark = (600 * cylinder - 50 - rpm / 20).floor_mod(3600)
    for index in 1..coil.size {
      expect (coil[index].to % 3600 - spark).abs() <= 10
      expect 1800 < coil[index].to - coil[index - 1].to < 5400
    }
  }
}
