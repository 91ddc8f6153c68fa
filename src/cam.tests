test "a pulse finds the phase, those in firsts keep it, and one in a second loses it" {
  var cam = Cam(), signs = List<Sign>()
  for revolution in [3, 3, 5, 9, 10, 10, 12] { signs.push(cam.see_pulse(revolution)) }
  expect signs == [:found, :pulse, :pulse, :pulse, :lost, :found, :pulse]
}

test "a pulse has no effect while the angle is held" {
  var cam = Cam()
  expect cam.see_pulse(none) == :pulse and not cam.is_known()
}

test "a pulse is missed as each first revolution ends without one" {
  var cam = Cam()
  expect cam.missed_by() is none
  _ = cam.see_pulse(4)
  expect cam.missed_by() == 7
  cam.miss_pulse()
  expect cam.missed_by() == 9 and cam.see_pulse(8) == :pulse and cam.missed_by() == 11
}
