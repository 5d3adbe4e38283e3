// Low is everything below 0.5 m, Middle is from there to 1.2 m, and High is 2 m and above. Levels
// from 1.2 m to 2 m are in no band.
pub const example_bands: Bands = [
  Band { id: 1, name: "Low", from: none, below: 0.5, needed: 2 },
  Band { id: 2, name: "Middle", from: 0.5, below: 1.2, needed: 1 },
  Band { id: 3, name: "High", from: 2, below: none, needed: 3 },
]

test "a band has its lower limit, and not its upper one" {
  expect band_at(example_bands, 0.499) == 0
  expect band_at(example_bands, 0.5) == 1
  expect band_at(example_bands, 1.199) == 1
  expect band_at(example_bands, 1.2) is none
  expect band_at(example_bands, 2) == 2
}

test "an open end takes any drought or flood" {
  expect band_at(example_bands, -500) == 0
  expect band_at(example_bands, 9_000) == 2
}

test "bands that overlap, are empty or are out of order can't be a station's" {
  (low, middle, high) = (example_bands[0], example_bands[1], example_bands[2])
  expect are_in_order([low, middle, high])
  expect not are_in_order([middle, low])
  expect not are_in_order([low, Band { ..middle, from: 0.499 }])
  expect not are_in_order([Band { ..middle, below: none }, high])
  expect not are_in_order([Band { ..middle, below: 0.5 }])
}
