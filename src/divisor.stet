// Divides by a number that's known in advance, with a product and a shift, which take less than
// half as long. The method is Granlund and Montgomery's.

pub type Divisor { pub readonly number: u16, reciprocal: u32, shift: u8 where it < 64 }
  claim 31 <= @shift <= 47 and @number >= 1

  // The reciprocal is too large, but by so little that no i32's quotient shows it.
  claim 0 < Int(@reciprocal) * Int(@number) - (1 << @shift)
    and (Int(@reciprocal) * Int(@number) - (1 << @shift)) * (1 << 31) <= (1 << @shift)

pub fn Divisor.new(number: u16) -> Divisor {
  require number >= 1

  shift = 31 + u64(number - 1).bit_width()
  Divisor { number, reciprocal: u32((1 << shift) / Int(number) + 1), shift: u8(shift) }
}

// Rounds toward 0.
pub inline fn Divisor.divide(self, dividend: i32) -> Int {
  claim result == Int(dividend) / Int(@number)

  // The product lies between two multiples of the power of two, and they show the quotient.
  proof product_is_near(Int(dividend).abs(), @number, @reciprocal, 1 << @shift)

  ((Int(dividend) * Int(@reciprocal)) >> @shift) + Int(dividend < 0)
}

proof fn product_is_near(size: Int, number: Int, reciprocal: Int, power: Int) {
  require 0 <= size <= 1 << 31, number >= 1, power >= 1
  require 0 < reciprocal * number - power, (reciprocal * number - power) * (1 << 31) <= power

  claim size / number * power <= size * reciprocal <= (size / number + 1) * power
  claim if size > 0 { size / number * power < size * reciprocal }
  claim if size < 1 << 31 { size * reciprocal < (size / number + 1) * power }
}
