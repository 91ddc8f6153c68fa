test "a pulse finds the phase, those in firsts keep it, and one in a second loses it" {
  var cam = Cam(), signs = List<Sign>()
  for revolution in [3, 3, 5, 9, 10, 10, 12] { signs.push(cam.see_pulse(revolution)) }
  expect signs == [:found, :pulse, :pulse, :pulse, :lost, :found, :pulse]
}

test "a pulse has no effect while the angle is held" {
  var cam = Cam()
  expect cam.see_pulse(none) == :pulse and not cam.is_known()
}

test "a pulse is missed as each first revolution ends without one" {
  var cam = Cam()
  expect cam.missed_by() is none
  _ = cam.see_pulse(4)
  expect cam.missed_by() == 7
  cam.miss_pulse()
  expect cam.missed_by() == 9 and cam.see_pulse(8) == :pulse and cam.missed_by() == 11
}

test "cycle angles count both ways from the revolution in which the phase was found" {
  var cam = Cam()
  _ = cam.see_pulse(each(1, 5, 99))
  from = Position.of(5 * 3600 + 100)
  expect [101, 3599, 3600, 7199, 0, 100].map(angle => cam.next_pass(from, u16(angle)).angle())
    == [18_101, 21_599, 21_600, 25_199, 25_200, 25_300]
}
