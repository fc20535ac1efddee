// Worked examples of plans around a site's required widths.

import ./samples { audiences, card, files, fixed, hero, photo, row, shares }
import ../layout { Pixels, Rule }
import ../picture { Dimensions }
import ../required { RequiredWidth }
import ../srcset { plan_uses, plan_uses_requiring }
import ../usage { Shape, Use }

test "an empty list of required widths changes nothing" {
  made = plan_uses_requiring(photo, [hero], 2, [])
  expect files(made) == ["1170x780", "1920x1280"] and made.total_waste == 0
  expect made == plan_uses(photo, [hero], 2)
}

test "a required width serves screens in place of one that's a little narrower" {
  made = plan_uses_requiring(photo, [hero], 2, [1200])
  expect files(made) == ["1200x800", "1920x1280"] and audiences(made, 0) == [[0], [1], []]
  expect made.total_waste == 23_700_000 and made.expected_waste == 29_625
}

test "a required width counts toward the limit" {
  made = plan_uses_requiring(photo, [hero], 1, [1200])
  expect files(made) == ["1200x800"] and audiences(made, 0) == [[0], [1]]
  expect made.total_waste == 1_086_420_000 and made.expected_waste == 1_358_025
}

test "a required width is generated even if it serves no screen" {
  made = plan_uses_requiring(photo, [hero], each(3, 9), [1200])
  expect files(made) == ["1170x780", "1200x800", "1920x1280"]
  expect audiences(made, 0) == [[0], [], [1], []] and made.total_waste == 0
}

test "the other versions are chosen around a required width, for all the uses together" {
  two = plan_uses_requiring(photo, [hero, card], 2, [2000])
  expect files(two) == ["1200x800", "2000x1333"]
  expect two.total_waste == 171_540_000 and two.expected_waste == 155_946
  expect shares(two) == [86_220_000, 85_320_000]
  expect two.uses.map(use => use.sizes) == ["100vw", "400px"]

  three = plan_uses_requiring(photo, [hero, card], 3, [2000])
  expect files(three) == ["400x267", "1200x800", "2000x1333"]
  expect three.total_waste == 86_220_000 and shares(three) == [86_220_000, 0]
}

test "required widths may come in any order, and a repeated one counts once" {
  two = plan_uses_requiring(photo, [hero, card], 2, [1920, 600, 1920])
  expect files(two) == ["600x400", "1920x1280"] and two.total_waste == 1_085_340_000

  three = plan_uses_requiring(photo, [hero, card], 3, [1920, 600, 1920])
  expect files(three) == ["600x400", "1200x800", "1920x1280"]
  expect three.total_waste == 37_020_000 and three.expected_waste == 33_655
}

test "a required width is that of the file, whatever a use's shape needs" {
  thumbnail = Use {
    layout: [Rule { slot: :fixed(0), max_screen: 767 }, Rule { slot: :fixed(400) }],
    screens: [row(390, 3, 9000), row(1920, 1, 200)],
    shape: Shape { across: 1, down: 1 },
    is_lazy: true,
  }

  one = plan_uses_requiring(photo, [thumbnail], 1, [400])
  expect files(one) == ["400x267"] and audiences(one, 0) == [[0], [1]]
  expect one.total_waste == 1_152_000_000 and one.expected_waste == 5_760_000

  two = plan_uses_requiring(photo, [thumbnail], 2, [400])
  expect files(two) == ["400x267", "600x400"] and audiences(two, 0) == [[0], [1], []]
  expect two.total_waste == 0
}

test "a picture with no uses still gets the required widths" {
  made = plan_uses_requiring(photo, [], 3, [1200, 1])
  expect files(made) == ["1x1", "1200x800"]
  expect made.total_waste == 0 and made.expected_waste == 0
}

test "a required width at or above the original's gets no version, and uses none of the limit" {
  made = plan_uses_requiring(photo, [hero], 2, [each(3000, 3001, u32.max_value()), 1200])
  expect files(made) == ["1200x800", "1920x1280"] and made.total_waste == 23_700_000
  expect files(plan_uses_requiring(photo, [hero], 2, [2999, 1200])) == ["1200x800", "2999x1999"]
}

test "of two widths that save the same on each side of a required one, the narrower is chosen" {
  square = Dimensions { width: 100, height: 100 }
  tied = Use { layout: [], screens: [row(80, 1, 4), row(30, 1, 9)] }
  expect files(plan_uses_requiring(square, [tied], 2, [50])) == ["30x30", "50x50"]
}

test "a required width is kept even at the greatest waste that there can be" {
  side = 2_147_483_647
  giant = Dimensions { width: Pixels(side), height: Pixels(side) }
  dots = Use { layout: [], screens: [row(1, 1, u64(Int.max_value() - 1)), row(2, 1, 1)] }
  required = [RequiredWidth(side - 1)]
  area = i128(side - 1) * (side - 1)
  expect plan_uses_requiring(giant, [dots], 1, required).total_waste
    == (area - 1) * (Int.max_value() - 1) + area - 4
  expect plan_uses_requiring(giant, [dots], 2, required).total_waste == area - 4
}

test "a lazy use that's always hidden gets just the required width" {
  shape = Shape { across: 1, down: 1 }
  hidden = Use { ..fixed(0, [row(390, 3, 100)]), shape, is_lazy: true }
  made = plan_uses_requiring(photo, [hidden], 2, [600])
  expect files(made) == ["600x400"] and audiences(made, 0) == [[0], []] and made.total_waste == 0
  expect made.uses[0].sizes == "calc(0px * 3 / 2)"
}

test "a picture of one pixel has no versions, even if its width is required" {
  dot = Dimensions { width: 1, height: 1 }
  made = plan_uses_requiring(dot, [Use { layout: [], screens: [row(390, 3, 10)] }], 3, [1])
  expect made.versions == [] and audiences(made, 0) == [[0]] and made.total_waste == 0
}
