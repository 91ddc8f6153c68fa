import ./event { Kind }

fn line(tick: Int, angle: Int?, kind: Kind) -> Text {
  var out = List<u8>()
  write(edit out, Event { tick, angle, kind })
  out.utf8_lossy()
}

test line {
  0, none, :served(0, 0)                 => "           0        -      -  ch0 served, delay 0\n"
  9, 5, :pin(15, true, none)             => "           9        0    0.5  ch15 pin high\n"
  10, 7201, :pin(1, false, :angle(7199)) => "          10        2    0.1  ch1 pin low, armed for 359.9\n"
  99, 3599, :pin(1, true, :tick(98))     => "          99        0  359.9  ch1 pin high, armed for tick 98\n"
  100, 100, :gap(:found)                 => "         100        0   10.0  gap found\n"
  100, 3700, :gap(:missed)               => "         100        1   10.0  gap missed, still counting teeth\n"
  100, none, :gap(:lost)                 => "         100        -      -  gap lost, angle held\n"
  100, none, :still_waiting(2, 70)       => "         100        -      -  ch2 still waiting, delay 70\n"
}

test "numbers that outgrow their columns stay apart" {
  expect line(1_000_000_000_000_000, 3600 * 1_000_000_000 + 1234, :end)
    == "1000000000000000 1000000000  123.4  end\n"
}
