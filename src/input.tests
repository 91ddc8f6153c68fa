test "hex may be grouped, commented and in either case" {
  expect parse_hex("C0 01 0000  # caf\u{e9} 99\r\n\n\t0aFf")
    == Listing { bytes: [0xc0, 1, 0, 0, 0x0a, 0xff], line_numbers: [1, 1, 1, 1, 3, 3] }
}

test "a byte-order mark is ignored" { expect parse_hex("\u{feff}C0").bytes == [0xc0] }

test "anything but whole bytes of hex is refused" {
  expect parse_hex("00\n{each("0", "0 0", "0x10", "zz", "-1")}") fails BadLine {
    number: 2,
    problem: :not_hex,
  }
}

test parse_tooth {
  "0", none                => 0
  " 12 # idle", 11         => 12
  "1000000000000000", none => 1_000_000_000_000_000
  "", 5                    => none
  "  # 7", 5               => none
}

test "a tooth's time is a tick, and later than the last" {
  for line in ["-1", "1.5", "1 2", "1e3", "1000000000000001", "99999999999999999999"] {
    expect parse_tooth(line, none) fails :not_a_tick
  }

  expect parse_tooth(each("5", "4"), 5) fails :out_of_order
}
