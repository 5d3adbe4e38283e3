// What it takes to prove that a flow is compared with the rating's straight lines.
part of ratings

// A level that's exactly at a point is on two lines, and either gives the same answer.
proof fn lines_agree(rating: Rating, above: Size, level: Level, flow: Flow) {
  spec (points, percent) = (rating.points, rating.tolerance)

  require 1 <= above < points.size and points[above - 1].level <= level <= points[above].level

  claim every i in 1..points.size {
    if is_off_line(points[i - 1], points[i], level, flow, percent) {
      is_off_line(points[above - 1], points[above], level, flow, percent)
    }
  }

  prove every i in 1..points.size {
    if is_off_line(points[i - 1], points[i], level, flow, percent) {
      is_off_line(points[above - 1], points[above], level, flow, percent)
    }
  } by {
    // Two lines that aren't neighbours share no level.
    if i + 1 < above { rises(points, i, above - 1) }
    if above + 1 < i { rises(points, above, i - 1) }

    // Neighbours share the point where they meet.
    if i + 1 == above { meet(points[i - 1], points[i], points[above], flow, percent) }
    if above + 1 == i {
      meet(points[above - 1], points[above], points[i], flow, percent)
    }
  }
}

proof fn rises(points: Points, lower: Size, upper: Size) {
  require lower < upper < points.size
  claim points[lower].level < points[upper].level

  if lower + 1 < upper { rises(points, lower, upper - 1) }
}

proof fn meet(low: Point, middle: Point, high: Point, flow: Flow, percent: Tolerance) {
  require low.level < middle.level < high.level
  claim is_off_line(low, middle, middle.level, flow, percent)
    == is_off_line(middle, high, middle.level, flow, percent)
}
