import random
import ./drives { six_less_one }

// Adds a tooth after each interval, and returns what they showed about the gap.
fn Crank.turn(edit self, intervals: [Int]) -> List<Finding> {
  var findings = List<Finding>()
  for interval in intervals {
    if @add_tooth(@ramp.start_tick + interval) is some(finding) { findings.push(finding) }
  }

  findings
}

// Returns a crank that has just found the gap, at tick 500 and 60 degrees.
fn locked_crank(resyncs: Bool = false) -> Crank {
  var crank = Crank(six_less_one, resyncs)
  expect crank.turn([100, 100, 200, 100]) == [:found]
  crank
}

test "the angle stands still until the gap is found" {
  var crank = Crank(six_less_one)
  expect crank.turn([100, 100, 100, 200]) == []
  expect crank.ramp.angle_at(9999) == 600 and crank.ramp.measured_rpm == 0
  expect crank.turn([100]) == [:found]
  expect crank.ramp.angle_at(600) == 600 and crank.ramp.measured_rpm == 100_000
}

test "the time before the first tooth isn't an interval" {
  var crank = Crank(six_less_one)
  expect crank.turn([100, 200, 100]) == []
}

test "an engine that suddenly slows down isn't taken for the gap" {
  var crank = Crank(six_less_one)
  expect crank.turn([100, 100, 100, 300, 300, 300]) == []
}

test "the estimate climbs at the last speed, and waits just short of the next tooth" {
  ramp = locked_crank().ramp
  expect [500, 501, 550, 599, 600].map(tick => ramp.angle_at(tick)) == [600, 606, 900, 1194, 1199]
  expect ramp.angle_at(max_tick) == 1199
}

test "the estimate and the speed allow for the width of the gap" {
  var crank = locked_crank()
  _ = crank.turn([100, 100, 100])
  expect crank.ramp.angle_at(950) == 3300 and crank.ramp.angle_at(2000) == 3599
  _ = crank.turn([200])
  expect crank.ramp.angle_at(1050) == 3900 and crank.ramp.measured_rpm == 100_000
}

test "an early tooth makes the angle jump forward" {
  var crank = locked_crank()
  expect crank.ramp.angle_at(510) == 660
  _ = crank.turn([10])
  expect crank.ramp.angle_at(510) == 1200 and crank.ramp.angle_at(515) == 1500
}

test "a gap that acceleration hides doesn't upset the count" {
  var crank = locked_crank()
  expect crank.turn([100, 100, 100, 100, 50]) == [:missed]
  expect crank.turn([50, 50, 50, 100, 50]) == [:found]
  expect crank.ramp.start_angle == 2 * 3600 + 600
}

test "after a spurious tooth, the angle waits for the wheel to catch up" {
  var crank = locked_crank()
  expect crank.turn([50, 50, 100, 100, 200]) == [:missed]
  expect crank.turn([100, 100, 100, 100, 200]) == [:lost]
  expect crank.ramp.angle_at(max_tick) == 2 * 3600 + 600
  expect crank.turn([100]) == [:found]
  expect crank.ramp.start_angle == 2 * 3600 + 600
}

test "after a dropped tooth, a correction moves the angle on to the gap that was seen" {
  var crank = locked_crank(resyncs: true)
  expect crank.turn([200, 100, 200]) == [] and crank.ramp.angle_at(1100) == 2700
  expect crank.turn([100]) == [:corrected] and crank.ramp.measured_rpm == 100_000
  expect [1100, 1150, 1200].map(tick => crank.ramp.angle_at(tick)) == [4200, 4500, 4799]
  expect crank.turn([100, 100, 100, 200, 100]) == [] and crank.ramp.start_angle == 2 * 3600 + 600
}

test "after a spurious tooth, a correction leaves the angle waiting for the climb" {
  var crank = locked_crank(resyncs: true)
  expect crank.turn([50, 50, 100, 100, 200]) == [:missed] and crank.ramp.angle_at(1100) == 4500
  expect crank.turn([100]) == [:corrected] and crank.ramp.measured_rpm == 100_000
  expect [1100, 1150, 1151, 1200].map(tick => crank.ramp.angle_at(tick)) == [4500, 4500, 4506, 4799]
  expect crank.turn([100, 100, 100, 200, 100]) == [] and crank.ramp.start_angle == 2 * 3600 + 600
}

test "a correction forgets a miss, but comes too late for a gap that has just been lost" {
  var crank = locked_crank(resyncs: true)
  expect crank.turn([50, 50, 100, 100, 200, 100]) == [:missed, :corrected]
  expect crank.turn([100, 100, 100, 100, 100]) == [:missed]
  expect crank.turn([50, 50, 100, 100, 200, 100]) == [:lost, :found]
}

test "a hesitation on either side of the gap passes for it, up to the length of a pause" {
  (hesitation, is_taken) = each((300, false), (301, true), (1600, true), (1601, false))
  var crank = locked_crank(resyncs: true)
  intervals = each([100, 100, hesitation, 200, 100, 100], [100, 100, 100, 200, hesitation, 100])
  expect crank.turn(intervals).has(:corrected) == is_taken
}

test "a wheel of two teeth is followed" {
  var crank = Crank(Wheel { slots: 3, missing: 1 })
  expect crank.turn([100, 100, 200, 100, 200, 100]) == [:found]
  expect crank.ramp.start_angle == 3600 + 1200
}

test "the longest intervals don't overflow" {
  var crank = Crank(Wheel { slots: 3600, missing: 3598 })
  expect crank.turn([0, 1, 3599, 1]) == [:found]
  expect crank.turn([max_tick - 3601]) == [] and crank.ramp.measured_rpm == 0
}

test "wherever the engine pauses, the count of teeth is the wheel's own" (seed: u64) {
  var rng = random.new(seed)
  wheel = drives.random_wheel(edit rng)
  (first, pace) = (rng.below(wheel.teeth()), 1 + rng.below(5000))
  steady = List.filled_by(8 * wheel.teeth(), index => {
    if (first + index) % wheel.teeth() == 0 { (wheel.missing + 1) * pace } else { pace }
  })

  // A pause is from one tick to hours over the limit, and has an ordinary interval on each side.
  var intervals = copy steady, paused = 1 + rng.below(wheel.teeth())
  while paused + 1 < steady.size {
    limit = 4 * (wheel.missing + 1) * max(steady[paused - 1], steady[paused + 1])
    intervals[paused] = limit + 1 + rng.below(10.pow(rng.below(11)))
    paused += 2 + rng.below(3 * wheel.teeth())
  }

  var crank = Crank(wheel)
  for index, interval in intervals {
    _ = crank.turn([interval])
    tooth = (first + index) % wheel.teeth()
    expect crank.sync == :held or crank.tooth == tooth

    // The real gap is seen unless a pause is in it or beside it.
    if tooth == 1 and index >= 3 {
      expect (crank.sync == :locked) == (intervals[index - 2..=index] == steady[index - 2..=index])
    }
  }
}

test "many teeth at once show what they do one at a time" (seed: u64) {
  var rng = random.new(seed)
  wheel = drives.random_wheel(edit rng)
  resyncs = each(false, true)
  var together = Crank(wheel, resyncs)
  var singly = Crank(wheel, resyncs)
  var motion = spare_motion(wheel, 0)
  for ticks in drives.random_teeth(edit rng, wheel, noise: 20).chunks(1 + rng.below(30)) {
    var ramps: List<Ramp> = [singly.ramp], findings = List<(Size, Finding)>()
    for index, tick in ticks {
      if singly.add_tooth(tick) is some(finding) { findings.push((index + 1, finding)) }
      ramps.push(singly.ramp)
    }

    together.add_teeth(ticks, edit motion)
    expect motion.ramps == ramps and motion.findings == findings and together == singly
  }
}
