expect around([150, 2_920]).ticks() == [0, 1_000, 2_000, 3_000]
expect around([-120, 400]).ticks() == [-200, 0, 200, 400, 600]
expect around([700]).ticks() == [690, 700, 710]
expect from_zero([31_393]).ticks() == [0, 10_000, 20_000, 30_000, 40_000]
expect around([150, 2_920]).percent_down(750) == 75.0

test "every value is inside its scale, which has a readable number of ticks" (values: List<i32>) {
  scale = around(values.map(value => Int(value)))
  expect values.all(value => scale.low < value < scale.high)
  expect 2 <= scale.ticks().size <= 9
}
