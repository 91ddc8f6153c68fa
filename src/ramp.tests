test "an angle's first tick is rounded up, and none past the top of the ramp" {
  ramp = Ramp {
    start_tick: 50,
    start_angle: 100,
    interval: 30,
    span: 100,
    height: 99,
    measured_rpm: 0,
  }

  expect [0, 100, 101, 110, 111, 199, 200].map(angle => ramp.first_tick_at(angle))
    == [50, 50, 51, 53, 54, 80, none]
}

test "an estimate that leads its tooth waits for the climb to catch up" {
  plain = Ramp {
    start_tick: 500,
    start_angle: 600,
    interval: 100,
    span: 600,
    height: 599,
    measured_rpm: 0,
  }

  ramp = Ramp { ..plain, lead: 300 }
  expect [500, 550, 551, 600].map(tick => ramp.angle_at(tick)) == [900, 900, 906, 1199]
  expect [600, 900, 901, 1200].map(angle => ramp.first_tick_at(angle)) == [500, 500, 551, none]
}
