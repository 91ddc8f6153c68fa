import random { Rng }
import ./units { max_tick }

// The teeth and the pulses up to `until`, and the bad line that stopped the parsing, if one did.
type Outcome = (List<Tick>, List<Tick>, BadLine?)

fn parse_plainly(text: [u8], until: Tick) -> Outcome {
  var teeth = List<Tick>(), pulses = List<Tick>(), last: Arrival? = none
  for index, line in input.without_byte_order_mark(text).split('\n').list() {
    parsed = input.parse_arrival(line, last) catch problem {
      return (teeth, pulses, BadLine { number: index + 1, problem })
    }

    arrival = parsed else continue
    if arrival.tick > until { break }
    if arrival.is_pulse { pulses.push(arrival.tick) } else { teeth.push(arrival.tick) }
    last = arrival
  }

  (teeth, pulses, none)
}

fn parse_in_pieces(text: [u8], until: Tick, lines_at_once: Int) -> Outcome {
  var parser = Parser(until), teeth = List<Tick>(), pulses = List<Tick>()
  for lines in text.split_inclusive('\n').chunks(lines_at_once) {
    parser.parse(concat(lines), edit teeth, edit pulses) catch bad { return (teeth, pulses, bad) }
  }

  expect parser.last?.tick == (teeth + pulses).max()
  (teeth, pulses, none)
}

// Returns 40 teeth that pass a round number, so that their leading digits or their width change.
// Half of the drives have pulses too, which may be on the tick of the tooth before or after.
fn random_lines(edit rng: Rng, round: Int) -> List<u8> {
  ending = if rng.below(2) == 0 { "\n" } else { "\r\n" }
  width = rng.below(2) * rng.below(20)
  step = 10.pow(rng.below(9))
  has_cam = rng.below(2) == 0
  var text = "", tick = max(round - 10 * step, 0)
  for _ in 0..40 {
    text.add("{tick.zero_pad(width)}{ending}")
    if has_cam and rng.below(8) == 0 {
      text.add("{(tick + rng.below(2)).zero_pad(width)} cam{ending}")
    }

    tick += if rng.below(200) == 0 { -rng.below(2) } else { 1 + rng.below(step) }
  }

  text.into_bytes()
}

test "lines that are alike are parsed as they would be one at a time" (seed: u64) {
  var rng = random.new(seed)
  round = min((1 + rng.below(3)) * 10.pow(6 + rng.below(10)), max_tick)
  var text = random_lines(edit rng, round)
  for _ in 0..rng.below(3) {
    text[rng.below(text.size)] = "/:09# \r\n\u{b9}"[rng.below(10)]
  }

  text.truncate(text.size - rng.below(3))
  until = if rng.below(4) == 0 { round } else { max_tick }
  expect parse_in_pieces(text, until, 1 + rng.below(50)) == parse_plainly(text, until)
}

test "a wrong byte is noticed anywhere in a line that's like the others" {
  var text = copy "1234567800\r\n1234567811\r\n1234567822\r\n1234567833\r\n".bytes
  text[each(12..24)] = each(0, '\n', '#', '/', '0', '9', ':', 0xb0, 0xb9, 0xba, 0xff)
  expect parse_in_pieces(text, max_tick, 4) == parse_plainly(text, max_tick)
}

test "a byte-order mark is ignored only at the start" {
  expect parse_in_pieces("\u{feff}5\n\u{feff}6\n", max_tick, each(1, 2))
    == ([5], [], BadLine { number: 2, problem: :not_a_tick })
}

test "no line is looked at after a tooth that's past the end" {
  expect parse_in_pieces("5\n6\n7\nsoon\n", 6, each(1, 4)) == ([5, 6], [], none)
}

test "no line is looked at after a pulse that's past the end" {
  expect parse_in_pieces("5\n5 cam\n7 cam\nsoon\n", 6, each(1, 4)) == ([5], [5], none)
}
