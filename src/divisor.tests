// A reciprocal's error grows with the dividend, and shows first beside a multiple of the divisor.
test "every divisor is exact for the largest dividends, and around 0" {
  for number in 1..=65535 {
    divisor = Divisor(u16(number))
    top = 0x7fff_ffff / number * number
    for dividend in [
      0x7fff_ffff,
      top,
      top - 1,
      number,
      0,
      -1,
      -number,
      1 - top,
      -top,
      -0x8000_0000,
    ] {
      expect divisor.divide(i32(dividend)) == dividend / number
    }
  }
}
