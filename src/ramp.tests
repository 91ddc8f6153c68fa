test "an angle's first tick is rounded up, and none past the top of the ramp" {
  ramp = Ramp { start_tick: 50, start_angle: 100, interval: 30, span: 100, height: 99, rpm: 0 }
  expect [0, 100, 101, 110, 111, 199, 200].map(angle => ramp.first_tick_at(angle))
    == [50, 50, 51, 53, 54, 80, none]
}
