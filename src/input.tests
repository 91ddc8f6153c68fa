test "hex may be grouped, commented and in either case" {
  expect parse_hex("C0 01 0000  # caf\u{e9} 99\r\n\n\t0aFf")
    == Listing { bytes: [0xc0, 1, 0, 0, 0x0a, 0xff], line_numbers: [1, 1, 1, 1, 3, 3] }
}

test "a byte-order mark is ignored" { expect parse_hex("\u{feff}C0").bytes == [0xc0] }

test "anything but whole bytes of hex is refused" {
  expect parse_hex("00\n{each("0", "0 0", "0x10", "zz", "-1")}") fails BadLine {
    number: 2,
    problem: :not_hex,
  }
}

fn tooth(tick: Tick) -> Arrival { Arrival { tick } }
fn pulse(tick: Tick) -> Arrival { Arrival { tick, is_pulse: true } }

test parse_arrival {
  "0", none                       => tooth(0)
  " 12 # idle", tooth(11)         => tooth(12)
  "1000000000000000", none        => tooth(1_000_000_000_000_000)
  "", tooth(5)                    => none
  "  # 7", tooth(5)               => none
  "0 cam", none                   => pulse(0)
  "5 cam", tooth(5)               => pulse(5)
  " 6\t \tcam# stray\r", pulse(5) => pulse(6)
  "6 # cam", pulse(5)             => tooth(6)
}

test "a tooth's time is a tick, and later than the last" {
  for line in ["-1", "1.5", "1e3", "1000000000000001", "99999999999999999999"] {
    expect parse_arrival(line, none) fails :not_a_tick
  }

  expect parse_arrival(each("5", "4"), tooth(5)) fails :out_of_order
}

test "a pulse is a tick, spaces or tabs, and the word cam" {
  for line in ["cam", "5cam", "5 CAM", "5 cams", "5 cam cam", "5 6 cam", "cam 5", "5\rcam", "1 2"] {
    expect parse_arrival(line, none) fails :not_an_arrival
  }

  expect parse_arrival(each("-5 cam", "1000000000000001 cam"), none) fails :not_a_tick
}

test "a line with a good tick and a mistyped word is shown a pulse's form" (tick: Tick, typo: u8) {
  var word = copy " cam".bytes
  at = each(0..4)
  match each("drop", "change", "add") {
    "drop" => _ = word.remove(at)
    "change" => word[at] = typo
    else => word.insert(at + 1, typo)
  }

  line = concat(["{tick}", if each(false, true) { word.upper_ascii() } else { word }])
  _ = parse_arrival(line, none) catch problem {
    expect problem == :lone_return or problem.message.contains("7400 cam")
  }
}

test "only a pulse shares a tick, and only with the tooth before it" {
  expect parse_arrival("4 cam", tooth(5)) fails :pulse_order
  expect parse_arrival(each("4", "5", "4 cam", "5 cam"), pulse(5)) fails :pulse_order
}
