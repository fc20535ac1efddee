import ./layout { no_widening }

test "with no rules, it's the screen's width" {
  expect sizes_text([], no_widening) == "100vw"
  expect sizes_text([], Widening { times: 3000, over: 2000 }) == "calc(100vw * 3 / 2)"
}

test "each rule is an entry, and the screen's width comes last" {
  layout = [
    Rule { slot: :fixed(0), max_screen: 399 },
    Rule { slot: :fluid(Fluid { percent: 33.3 }), min_screen: 400, max_screen: 767 },
    Rule { slot: :fluid(Fluid { max_width: 1200, gaps: 60, columns: 3 }), min_screen: 768 },
  ]
  expect sizes_text(layout, no_widening)
    == "(max-width: 399px) 0px, "
      + "(min-width: 399px) and (max-width: 767px) 33.3vw, "
      + "(min-width: 767px) calc(max(min(100vw, 1200px) - 60px, 0px) / 3), 100vw"
}

test "a rule for every screen is the last entry" {
  layout = [Rule { slot: :fixed(400) }, Rule { slot: :fixed(200), min_screen: 800 }]
  expect sizes_text(layout, no_widening) == "400px"
}
