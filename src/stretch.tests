import random
import ./crank { Crank }
import ./drives

test "between findings, the crank's ramps follow the wheel" (seed: u64) {
  var rng = random.new(seed)
  wheel = drives.random_wheel(edit rng)
  var shaft = Crank(wheel), motion = crank.spare_motion(wheel, 0)
  shaft.add_teeth(drives.random_teeth(edit rng, wheel, noise: 20), edit motion)
  for number, (first, finding) in motion.findings {
    if finding == :lost { continue }
    end = if motion.findings.get(number + 1) is some((next, _)) { next } else { motion.ramps.size }
    stretch = Stretch(motion.ramps[first..end], max_tick, wheel)
    claim follows_wheel(wheel, stretch.ramps, stretch.first_tooth)
  }
}
