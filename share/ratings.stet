// A station's rating, which says what flow to expect at a level, and how far off one may be.
part proofs/ratings

import ./bands { Level }

pub type CubicMetresPerSecond = Decimal(3)

pub type Flow = CubicMetresPerSecond
  where 0 <= it <= 500_000, "Enter a flow in m³/s, from 0 to 500,000."

pub type Tolerance = Int where 1 <= it <= 50, "Choose a whole number from 1 to 50."

pub const usual_tolerance: Tolerance = 10

pub data Point { level: Level, flow: Flow }

pub const max_points = 100

pub type Points = List<Point> where 2 <= it.size <= max_points and are_rising(it)

pub data Rating { tolerance: Tolerance, points: Points }

fn are_rising(points: [Point]) -> Bool {
  for i in 1..points.size {
    if points[i].level <= points[i - 1].level or points[i].flow <= points[i - 1].flow {
      return false
    }
  }

  true
}

// An expected flow is exactly `scaled / span` litres a second.
data Expected { scaled: Int, span: Int }

fn Expected.new(low: Point, high: Point, level: Level) -> Expected {
  (below, above) = (level.units - low.level.units, high.level.units - level.units)
  Expected { scaled: low.flow.units * above + high.flow.units * below, span: below + above }
}

// Returns the position of the higher of two neighbouring points that `level` is between.
fn Rating.point_above(self, level: Level) -> Size? {
  for i in 1..@points.size {
    if @points[i - 1].level <= level <= @points[i].level { return i }
  }

  none
}

// Returns how much more `flow` is, in the same units as `scaled`.
fn Expected.excess(self, flow: Flow) -> Int { flow.units * @span - @scaled }

// Returns whether the flow is further from the expected than the tolerance allows.
pub fn Rating.is_outside(self, level: Level, flow: Flow) -> Bool {
  // The claims about counts rest on this function, so it gets one in the user's terms.
  claim result == any i in 1..@points.size {
    is_off_line(@points[i - 1], @points[i], level, flow, @tolerance)
  }

  above = @point_above(level) else return false
  expected = Expected(@points[above - 1], @points[above], level)
  proof { lines_agree(self, above, level, flow) }

  expected.excess(flow).abs() * 100 > @tolerance * expected.scaled
}

// The level is between the two points, and the flow is more than `percent` above or below the
// straight line that joins them. Both sides are multiplied by the rise in level, so nothing is
// rounded.
spec fn is_off_line(low: Point, high: Point, level: Level, flow: Flow, percent: Int) -> Bool {
  rise = high.level.units - low.level.units
  on_line =
    low.flow.units * rise + (high.flow.units - low.flow.units) * (level.units - low.level.units)
  low.level <= level <= high.level
    and not (on_line * (100 - percent) <= flow.units * rise * 100 <= on_line * (100 + percent))
}

pub type Percent = Decimal(1)

// These are rounded, so they're only for showing. There's no difference without a flow, or from 0.
pub data Figures { expected: CubicMetresPerSecond, difference: Percent? }

pub fn Rating.figures(self, level: Level, flow: Flow?) -> Figures? {
  above = try @point_above(level)
  exact = Expected(@points[above - 1], @points[above], level)
  Figures {
    expected: CubicMetresPerSecond.units(exact.scaled).div(exact.span, :half_up),
    difference: if flow is some(found) and exact.scaled > 0 {
      Percent.units(exact.excess(found) * 1_000).div(exact.scaled, :half_up)
    } else {
      none
    },
  }
}
