// Why filling the widened slot is the same as covering the box.

part of usage

proof fn spanning_scales(
  pixels: Int,
  screen: Screen,
  length: Int,
  shares: Int,
  times: Int,
  over: Int,
) {
  require pixels >= 0, shares >= 1, times >= 1, over >= 1

  spec plain = spans(pixels, screen, length, shares)
  spec scaled = spans(pixels, screen, length * times, shares * over)
  claim if times >= over and scaled { plain }
  claim if times <= over and plain { scaled }
  claim if pixels == 0 { plain == scaled }
}

// Of a slot and a scaled one, filling the wider fills both. Scaling doesn't make room out of none.
proof fn filling_scales(pixels: Int, slot: Slot, screen: Screen, times: Int, over: Int) {
  require pixels >= 0, times >= 1, over >= 1

  spec plain = fills(pixels, slot, screen)
  spec scaled = fills_scaled(pixels, slot, screen, times, over)
  claim if times >= over and scaled { plain }
  claim if times <= over and plain { scaled }
  claim if pixels == 0 { plain == scaled }

  // A slot is filled by spanning one of these lengths.
  match slot {
    :fixed(width) => spanning_scales(pixels, screen, width, 1, times, over)
    :fluid(fluid) => {
      share = screen.width * fluid.percent.units - fluid.gaps * 10_000
      spanning_scales(pixels, screen, share, fluid.columns * 10_000, times, over)
      if fluid.max_width is some(most) {
        spanning_scales(pixels, screen, most - fluid.gaps, fluid.columns, times, over)
      }
    }
  }
}

proof fn widening_covers(use: Use, original: Dimensions, pixels: Int, slot: Slot, screen: Screen) {
  require pixels >= 0

  spec widening = use.widening(original)
  spec filled = fills_scaled(pixels, slot, screen, widening.times, widening.over)
  claim covers(pixels, original, use.shape, slot, screen) == filled
  claim if pixels == 0 { filled == fills(0, slot, screen) }

  if use.shape is some(box) {
    filling_scales(pixels, slot, screen, box.down * original.width, box.across * original.height)
  }
}
