// Exact arithmetic, for the model of layout rules and the reader of `sizes`.

// The bottom is above 0. These functions return lowest terms, so `==` compares what they're worth.
pub data Fraction { top: i128, bottom: i128 }

pub fn fraction(top: i128, bottom: i128 = 1) -> Fraction {
  var common = bottom, rest = top.abs()
  while rest != 0 { rest = replace(edit common, rest) % rest }
  Fraction { top: top / common, bottom: bottom / common }
}

pub fn Fraction.minus(self, other: Fraction) -> Fraction {
  fraction(@top * other.bottom - other.top * @bottom, @bottom * other.bottom)
}

pub fn Fraction.times(self, other: Fraction) -> Fraction {
  fraction(@top * other.top, @bottom * other.bottom)
}

pub fn Fraction.over(self, other: Fraction) -> Fraction {
  require other.top > 0

  fraction(@top * other.bottom, @bottom * other.top)
}

pub fn Fraction.is_below(self, other: Fraction) -> Bool {
  @top * other.bottom < other.top * @bottom
}

pub fn Fraction.floor(self) -> i128 {
  require @top >= 0

  @top / @bottom
}

pub fn Fraction.ceil(self) -> i128 { @floor() + Int(@top % @bottom != 0) }

test "arithmetic is exact, and ends in lowest terms" {
  expect fraction(1, 6).minus(fraction(1, 2)) == Fraction { top: -1, bottom: 3 }
  expect fraction(2, 3).times(fraction(9, 4)) == Fraction { top: 3, bottom: 2 }
  expect fraction(2, 3).over(fraction(4, 9)) == Fraction { top: 3, bottom: 2 }
  expect fraction(1, 3).is_below(fraction(1, 2)) and not fraction(1, 2).is_below(fraction(2, 4))
  expect fraction(7, 2).floor() == 3 and fraction(7, 2).ceil() == 4 and fraction(6, 2).ceil() == 3
}
