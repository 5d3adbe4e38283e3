// A station's rating, which says what flow to expect at a level, and how far off one may be.
import ./bands { Level }

pub type CubicMetresPerSecond = Decimal(3)

pub type Flow = CubicMetresPerSecond
  where 0 <= it <= 500_000, "Enter a flow in m³/s, from 0 to 500,000."

pub type Tolerance = Int where 1 <= it <= 50, "Choose a whole number from 1 to 50."

pub const usual_tolerance: Tolerance = 10

pub data Point { level: Level, flow: Flow }

pub const max_points = 100

pub type Points = List<Point> where 2 <= it.size <= max_points and are_rising(it)

pub data Rating { tolerance: Tolerance, points: Points }

fn are_rising(points: [Point]) -> Bool {
  for i in 1..points.size {
    if points[i].level <= points[i - 1].level or points[i].flow <= points[i - 1].flow {
      return false
    }
  }

  true
}

// An expected flow is exactly `scaled / span` litres a second.
data Expected { scaled: Int, span: Int }

fn Rating.expected_at(self, level: Level) -> Expected? {
  for i in 1..@points.size {
    (low, high) = (@points[i - 1], @points[i])
    if low.level <= level <= high.level {
      (below, above) = (level.units - low.level.units, high.level.units - level.units)
      return Expected {
        scaled: low.flow.units * above + high.flow.units * below,
        span: below + above,
      }
    }
  }

  none
}

// Returns how much more `flow` is, in the same units as `scaled`.
fn Expected.excess(self, flow: Flow) -> Int { flow.units * @span - @scaled }

// Returns whether the flow is further from the expected than the tolerance allows.
pub fn Rating.is_outside(self, level: Level, flow: Flow) -> Bool {
  expected = @expected_at(level) else return false
  expected.excess(flow).abs() * 100 > @tolerance * expected.scaled
}

pub type Percent = Decimal(1)

// These are rounded, so they're only for showing. There's no difference without a flow, or from 0.
pub data Figures { expected: CubicMetresPerSecond, difference: Percent? }

pub fn Rating.figures(self, level: Level, flow: Flow?) -> Figures? {
  exact = try @expected_at(level)
  Figures {
    expected: CubicMetresPerSecond.units(exact.scaled).div(exact.span, :half_up),
    difference: if flow is some(found) and exact.scaled > 0 {
      Percent.units(exact.excess(found) * 1_000).div(exact.scaled, :half_up)
    } else {
      none
    },
  }
}
