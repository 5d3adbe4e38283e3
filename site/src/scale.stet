// Maps numbers onto a chart's axis, which begins and ends at round ones.

pub data Scale { low: Int, high: Int, step: Int } where low < high and step > 0

// Returns a scale of about five steps that has every value strictly inside it.
pub fn around(values: [Int]) -> Scale {
  (least, most) = (values.min() else 0, values.max() else 1_000)
  step = round_step(max(most - least, 50) / 5)
  Scale { low: (least - 1).floor_div(step) * step, high: (most + 1).ceil_div(step) * step, step }
}

pub fn from_zero(values: [Int]) -> Scale {
  Scale { ..around([0, max(0, values.max() else 0)]), low: 0 }
}

// Returns the first of 1, 2, 5, 10, 20 and so on that's at least `least`.
fn round_step(least: Int) -> Int {
  var power = 1
  while power * 5 < least { power *= 10 }
  if power >= least { power } else if power * 2 >= least { power * 2 } else { power * 5 }
}

pub fn Scale.ticks(self) -> List<Int> {
  List.filled_by((@high - @low) / @step + 1, i => @low + i * @step)
}

// Returns how far along the axis `value` is, from 0 to 100.
pub fn Scale.percent(self, value: Int) -> F64 { F64(value - @low) * 100.0 / F64(@high - @low) }

// The same, for an axis that goes up the screen.
pub fn Scale.percent_down(self, value: Int) -> F64 { 100.0 - @percent(value) }
