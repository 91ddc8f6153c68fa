import random { Rng }
import ./events
import ./units { max_tick }

fn lines(entries: [Entry]) -> Text {
  var text = List<u8>()
  size = write(entries, edit text)
  text[..size].utf8_lossy()
}

fn line(tick: Int, angle: Int, kind: Kind, channel: u8, is_high: Bool, number: Int) -> Text {
  lines([Entry { tick, angle, kind, channel, is_high, number }])
}

test line {
  0, no_angle, :served, 0, false, 0           => "           0        -      -  ch0 served, delay 0\n"
  9, 5, :pin_by_instruction, 15, true, 0      => "           9        0    0.5  ch15 pin high\n"
  10, 7201, :pin_at_angle, 1, false, 7199     => "          10        2    0.1  ch1 pin low, armed for 359.9\n"
  99, 3599, :pin_at_tick, 1, true, 98         => "          99        0  359.9  ch1 pin high, armed for tick 98\n"
  100, 100, :gap_found, 0, false, 0           => "         100        0   10.0  gap found\n"
  100, 3700, :gap_missed, 0, false, 0         => "         100        1   10.0  gap missed, still counting teeth\n"
  100, no_angle, :gap_lost, 0, false, 0       => "         100        -      -  gap lost, angle held\n"
  100, no_angle, :still_waiting, 2, false, 70 => "         100        -      -  ch2 still waiting, delay 70\n"
}

test "numbers that outgrow their columns stay apart" {
  expect line(1_000_000_000_000_000, 3600 * 1_000_000_000 + 1234, :end, 0, false, 0)
    == "1000000000000000 1000000000  123.4  end\n"
}

test "each group of four digits is written right, in either half of a word" {
  for group in 0..10_000 {
    number = group * 10_000 + (9999 - group)
    expect (digits_of(number) | zeros).le_bytes()[..] == number.zero_pad(8).bytes
  }
}

// Returns a number of any length, which is often just short of a power of ten.
fn random_number(edit rng: Rng) -> Int {
  limit = 10.pow(rng.below(16))
  if rng.below(2) == 0 { rng.below(limit) } else { max(limit - rng.below(4), 0) }
}

test "entries are written as they would be the slow way" (seed: u64) {
  var rng = random.new(seed), entries = List<Entry>()
  var tick = random_number(edit rng), angle = random_number(edit rng) * full_turn
  for _ in 0..40 {
    entries.push(Entry {
      tick,
      angle: if rng.below(10) == 0 { no_angle } else { angle },
      kind: Kind.all[rng.below(if rng.below(2) == 0 { 2 } else { Kind.all.size })],
      channel: u8(rng.below(16)),
      number: if rng.below(2) == 0 { random_number(edit rng) } else { max(tick - rng.below(3), 0) },
      is_high: rng.below(2) == 0,
      is_served_now: rng.below(2) == 0,
      cycle_angle: if rng.below(2) == 0 { none } else { u16(rng.below(7200 >> rng.below(10))) },
    })

    tick = min(tick + rng.below(10.pow(rng.below(7))), max_tick)
    angle += rng.below(10.pow(rng.below(5)))
  }

  expect lines(entries) == events.of(entries).map(event => events.line(event)).join("")
}
