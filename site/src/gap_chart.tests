import ../../share/bands { example_bands }

test "the water fills the bands below it, and its own in proportion" {
  expect example_bands.map(band => percent_flooded(band, 0.675)) == [100, 25, 0]
  expect example_bands.map(band => percent_flooded(band, 1.2)) == [100, 100, 0]
  expect example_bands.map(band => percent_flooded(band, -3)) == [50, 0, 0]
  expect example_bands.map(band => percent_flooded(band, 2)) == [100, 100, 50]
}
