test parse {
  "36-1"      => Wheel { slots: 36, missing: 1 }
  "60-2"      => Wheel { slots: 60, missing: 2 }
  "3-1"       => Wheel { slots: 3, missing: 1 }
  "3600-3598" => Wheel { slots: 3600, missing: 3598 }
  "36"        => none
  "36-0"      => none
  "36-35"     => none
  "3601-1"    => none
  "36-2-2"    => none
  "-1"        => none
}

test "the gap comes just before the end of a revolution" {
  wheel = Wheel { slots: 60, missing: 2 }
  expect [0, 1, 57, 58].map(tooth => wheel.angle_of(tooth)) == [0, 60, 3420, 3600]
}

test "angles that aren't whole tenths of a degree are rounded down, and don't drift" {
  wheel = Wheel { slots: 32, missing: 2 }
  expect [1, 2, 29].map(tooth => wheel.angle_of(tooth)) == [112, 225, 3262]
}

test "the gap is a long interval between two short ones" {
  wheel = Wheel { slots: 36, missing: 1 }
  expect wheel.is_gap(100, 200, 100) and wheel.is_gap(100, 151, 100)
  expect not wheel.is_gap(100, 150, 100)
  expect not wheel.is_gap(100, 200, 200) and not wheel.is_gap(200, 200, 100)

  wide = Wheel { slots: 60, missing: 2 }
  expect wide.is_gap(100, 201, 100) and not wide.is_gap(100, 200, 100)
}

test "a pause is measured against the longer neighbor, and no length overflows" {
  wheel = Wheel { slots: 36, missing: 1 }
  (before, after) = each((100, 7), (7, 100))
  expect wheel.is_gap(before, 800, after) and not wheel.is_gap(before, 801, after)

  widest = Wheel { slots: 3600, missing: 3598 }
  expect not widest.is_gap(each(1, units.max_tick), units.max_tick, 1)
}
