// Reads a use's `sizes` as HTML and CSS say that a browser does, in exact fractions. It calls none
// of the library's helpers, and it panics on text that isn't valid, where a browser would skip it.

import ./fraction { Fraction, fraction }

type Browser { rest: Text, window: Fraction }

fn Browser.skips(edit self, word: Str) -> Bool {
  @rest = @rest.strip_prefix(word) else return false
  true
}

fn Browser.needs(edit self, word: Str) {
  if not @skips(word) { panic("no {word} at {@rest}") }
}

fn Browser.digit(edit self) -> Int? {
  digit = try (try @rest.get(0)).to_digit(10)
  @rest = @rest[1..]
  Int(digit)
}

fn Browser.number(edit self) -> Fraction {
  var top: i128 = @digit() else panic("no number at {@rest}"), bottom: i128 = 1
  while @digit() is some(digit) { top = top * 10 + digit }
  if @skips(".") {
    while @digit() is some(digit) {
      top = top * 10 + digit
      bottom *= 10
    }

    if bottom == 1 { panic("no digit after a point") }
  }

  fraction(top, bottom)
}

// Arithmetic is only allowed inside a function.
fn Browser.length(edit self) -> Fraction {
  if @skips("calc(") { return @difference(")") }

  for name in ["min(", "max("] {
    if not @skips(name) { continue }

    first = @difference(", ")
    second = @difference(")")
    return if first.is_below(second) == (name == "min(") { first } else { second }
  }

  number = @number()
  if @skips("vw") { return number.times(@window).over(fraction(100)) }

  @needs("px")
  number
}

fn Browser.product(edit self) -> Fraction {
  var value = @length()
  loop {
    is_times = @skips(" * ")
    if not is_times and not @skips(" / ") { return value }

    number = @number()
    value = if is_times { value.times(number) } else { value.over(number) }
  }
}

fn Browser.difference(edit self, end: Str) -> Fraction {
  var value = @product()
  while @skips(" - ") { value = value.minus(@product()) }
  @needs(end)
  value
}

fn Browser.matches(edit self) -> Bool {
  is_min = @skips("(min-width: ")
  if not is_min { @needs("(max-width: ") }
  bound = @length()
  beyond = @window.minus(bound).top
  @needs(")")
  are_others_met = not @skips(" and ") or @matches()
  are_others_met and if is_min { beyond >= 0 } else { beyond <= 0 }
}

// The first entry that matches decides. Just the last has no condition, and none is negative.
pub fn read_sizes(sizes: Str, window: Fraction) -> Fraction {
  var browser = Browser { rest: sizes, window }, matching = List<Fraction>()
  loop {
    is_last = not browser.rest.starts_with("(")
    applies = is_last or browser.matches()
    if not is_last { browser.needs(" ") }
    length = browser.length()
    expect length.top >= 0
    if applies { matching.push(length) }
    if is_last { break }
    browser.needs(", ")
  }

  expect browser.rest == ""
  matching[0]
}
