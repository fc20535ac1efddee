import ./tests/samples { row }

fn sized(width: Pixels, height: Pixels) -> Dimensions { Dimensions { width, height } }

test "a height is rounded to the nearest pixel, and up from a half" {
  expect sized(3000, 2000).height_at(500) == 333
  expect sized(3000, 2000).height_at(1000) == 667
  expect sized(4, 2).height_at(3) == 2
  expect sized(3000, 2000).area_at(500) == 166_500
}

test "a thin strip keeps a row of pixels" { expect sized(4000, 1).height_at(100) == 1 }

test "at its own width a picture has its own height" (width: Pixels, height: Pixels) {
  expect sized(width, height).height_at(width) == height
}

test "a screen needs at least a pixel, and at most the original" {
  phone = row(390, 3, 1)
  expect Picture { width: 2000, height: 1000, layout: [] }.needed_width(phone) == 1170
  expect Picture { width: 800, height: 600, layout: [] }.needed_width(phone) == 800

  hidden = Picture { width: 800, height: 600, layout: [Rule { slot: :fixed(0) }] }
  expect hidden.needed_width(phone) == 1
}
