import ./tests/samples { row }

fn fluid_width(fluid: Fluid, shown_on: Screen) -> u64 {
  shown_width([Rule { slot: :fluid(fluid) }], shown_on)
}

test "a picture that no rule applies to fills the screen" {
  expect shown_width([], row(390, 3)) == 1170
  expect shown_width([Rule { slot: :fixed(100), min_screen: 391 }], row(390)) == 390
}

test "a rule applies at both ends of its range, and no further" {
  layout = [Rule { slot: :fixed(100), min_screen: 600, max_screen: 900 }]
  expect shown_width(layout, row(599)) == 599
  expect shown_width(layout, row(600)) == 100
  expect shown_width(layout, row(900)) == 100
  expect shown_width(layout, row(901)) == 901
}

test "the first rule that applies decides" {
  layout = [Rule { slot: :fixed(300), min_screen: 1000 }, Rule { slot: :fixed(200) }]
  expect shown_width(layout, row(1200)) == 300
  expect shown_width(layout, row(800)) == 200
}

test "a rule goes by CSS pixels, and its slot is then scaled by the density" {
  layout = [Rule { slot: :fixed(300), max_screen: 400 }]
  expect shown_width(layout, row(400, 3)) == 900
}

test "a fluid slot takes its share, stops growing, and loses its gaps before it's divided" {
  grid = Fluid { percent: 90, max_width: 1200, gaps: 60, columns: 3 }
  expect fluid_width(grid, row(1000)) == 280
  expect fluid_width(grid, row(1920)) == 380
  expect fluid_width(grid, row(1920, 2)) == 760
}

test "part of a pixel is rounded up, once" {
  expect fluid_width(Fluid {}, row(412, 2.625)) == 1082
  expect fluid_width(Fluid {}, row(1000, 1.1)) == 1100
  expect fluid_width(Fluid { columns: 3 }, row(1000, 3)) == 1000
  expect fluid_width(Fluid { percent: 33.34 }, row(300)) == 101
}

test "a slot with no room is no pixels wide" {
  expect fluid_width(Fluid { gaps: 400 }, row(320, 2)) == 0
  expect shown_width([Rule { slot: :fixed(0) }], row(320)) == 0
}

test "the widest slot on the densest screen doesn't overflow" {
  widest = row(2_147_483_647, 1000)
  expect fluid_width(Fluid { percent: 10_000 }, widest) == 214_748_364_700_000
}

type Short = u32 where it <= 4000
type Columns = u32 where 1 <= it <= 12

test "a width is the CSS formula's, rounded up" (
  width: Short,
  percent: u16,
  most: Short,
  gaps: u8,
  columns: Columns,
  density: u16,
) {
  fluid = Fluid { percent: Percent.units(percent), max_width: most, gaps, columns }
  shown_on = row(Pixels(width + 1), Density.units(Int(density) + 1))
  container = min(F64(shown_on.width) * F64(fluid.percent) / 100.0, F64(most))
  exact = max(container - F64(gaps), 0.0) / F64(columns) * F64(shown_on.density)

  // The margin is for the floats' own error. The cases above pin the rounding exactly.
  expect exact - 1e-9 <= F64(fluid_width(fluid, shown_on)) < exact + 1.0 + 1e-9
}
