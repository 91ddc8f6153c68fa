import random
import ./crank { Crank }
import ./drives { six_less_one }

test "between findings, the crank's ramps follow the wheel" (seed: u64) {
  var rng = random.new(seed)
  wheel = drives.random_wheel(edit rng)
  var shaft = Crank(wheel, resyncs: each(false, true)), motion = crank.spare_motion(wheel, 0)
  shaft.add_teeth(drives.random_teeth(edit rng, wheel, noise: 20), edit motion)
  for number, (first, finding) in motion.findings {
    if finding == :lost { continue }
    end = if motion.findings.get(number + 1) is some((next, _)) { next } else { motion.ramps.size }
    stretch = Stretch(motion.ramps[first..end], max_tick, wheel)
    claim follows_wheel(wheel, stretch.ramps, stretch.first_tooth)
  }
}

test "a stretch that's split on any tick has the same angles on both sides" {
  wheel = six_less_one
  var shaft = Crank(wheel), motion = crank.spare_motion(wheel, 0)
  shaft.add_teeth([10, 20, 40, 50, 60, 63, 90, 110], edit motion)
  whole = Stretch(motion.ramps[4..], 130, wheel)
  cut = each(50..131)
  (before, after) = whole.split(cut)
  expect (before.start, before.end, after.start, after.end) == (50, cut, cut, 130)
  for tick in 50..130 {
    piece = if tick < cut { before } else { after }
    now = piece.instant(piece.ramp_at(0, tick), tick)
    expect now == whole.instant(whole.ramp_at(0, tick), tick)
    expect piece.first_tick_at(Position.of(now.angle)) <= tick
    expect piece.first_tick_at(Position.of(now.angle + 1)) > tick
  }
}
