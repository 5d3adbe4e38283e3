// It expects 10 m³/s at 1.5 m.
pub const example_rating = Rating {
  tolerance: 10,
  points: [
    Point { level: 0.2, flow: 0 },
    Point { level: 1, flow: 4 },
    Point { level: 2, flow: 16 },
  ],
}

// This has the greatest span of levels, and the least rise in flow.
pub const flattest_rating = Rating {
  tolerance: 50,
  points: [Point { level: -500, flow: 0 }, Point { level: 9_000, flow: 0.001 }],
}

fn line_to(level: Level, flow: Flow) -> Rating {
  points = Points.of([Point { level: 0, flow: 0 }, Point { level, flow }])
  Rating { tolerance: 10, points: points else panic("that doesn't rise") }
}

test "a flow is expected from the first point to the last, and nowhere else" {
  levels: List<Level> = [0.199, 0.2, 0.6, 1, 1.5, 2, 2.001]
  expect levels.map(level => example_rating.figures(level, none)?.expected)
    == [none, 0, 2, 4, 10, 16, none]
  expect not example_rating.is_outside(each(0.199, 2.001), 99)
}

test "a flow may be off by exactly the tolerance, and no more" {
  flows: List<Flow> = [8.999, 9, 11, 11.001]
  expect flows.map(flow => example_rating.is_outside(1.5, flow)) == [true, false, false, true]
  expect flows.map(flow => example_rating.figures(1.5, flow)?.difference) == [-10, -10, 10, 10]
}

test "only 0 will do where 0 is expected, and it has no percentage" {
  expect not example_rating.is_outside(0.2, 0) and example_rating.is_outside(0.2, 0.001)
  expect example_rating.figures(0.2, each(0, 0.001)) == Figures { expected: 0, difference: none }
}

test "a flow is compared with the expected before that's rounded" {
  expect line_to(2, 0.003).figures(1, 0.002) == Figures { expected: 0.002, difference: 33.3 }
  expect line_to(2, 0.003).is_outside(1, 0.002)
  expect line_to(3, 0.001).figures(1, 0) == Figures { expected: 0, difference: -100 }
}

test "halves round away from zero" {
  expect line_to(2, 0.005).figures(1, none)?.expected == 0.003
  flows: List<Flow> = [9.975, 9.995, 9.996, 10.004, 10.005, 10.025]
  expect flows.map(flow => example_rating.figures(1.5, flow)?.difference)
    == [-0.3, -0.1, 0, 0, 0.1, 0.3]
}

test "the largest levels and flows don't overflow" {
  expect flattest_rating.figures(-499.999, 500_000)?.difference == 474_999_999_999_999_900
  steepest = Rating {
    tolerance: 50,
    points: [Point { level: -500, flow: 0 }, Point { level: 9_000, flow: 500_000 }],
  }

  expect steepest.figures(9_000, 0) == Figures { expected: 500_000, difference: -100 }
  expect not steepest.is_outside(9_000, 250_000) and steepest.is_outside(9_000, 249_999.999)
}
