import random
import ./crank { Crank }
import ./drives

test "between findings, the crank's ramps are what a stretch's proofs assume" (seed: u64) {
  var rng = random.new(seed)
  wheel = drives.random_wheel(edit rng)
  var shaft = Crank(wheel), motion = crank.spare_motion(wheel, 0)
  shaft.add_teeth(drives.random_teeth(edit rng, wheel, noise: 20), edit motion)
  for number, (first, finding) in motion.findings {
    if finding == :lost { continue }
    end = if motion.findings.get(number + 1) is some((next, _)) { next } else { motion.ramps.size }
    claim Stretch(motion.ramps[first..end], out_of_reach, wheel).follows_wheel()
  }
}
