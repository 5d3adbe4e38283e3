import ../share/ratings { example_rating }
import ./helpers { example_lines }

// Returns a rating of `count` lines.
fn rising(count: Int) -> Text { List.filled_by(count, i => "{i}, {i}").join("\n") }

test "a rating can be typed, or pasted from a spreadsheet" {
  pasted = each(example_lines, "0.2\t0\r\n1\t4\r\n2\t16\r\n", "\n .2 , 0\n\n1  4\n2,16 ")
  expect parse(pasted) == example_rating.points
  expect parse("-0.5, 0\n-0.499, 0.001").map(it => it.level) == [-0.5, -0.499]
}

test "a rating reads back as it was written" {
  expect write(example_rating.points) == "0.200, 0.000\n1.000, 4.000\n2.000, 16.000"
  expect parse(write(example_rating.points)) == example_rating.points
}

test "a bad line is named, counting any blank ones" {
  bad = each(
    "1.000, 5",
    "0.999, 5",
    "2.000, 4",
    "2.000, lots",
    "2.000",
    "2, 5, 6",
    "2,5\t6",
    "2\t1,200",
    "2, -5",
    "9001, 5",
    "2, 500001",
    "2.0001, 5",
  )
  expect parse("1.000, 4\n{bad}") fails e and e.message.starts_with("Line 2 ")
  expect parse("\n1.000, 4\n{bad}\nworse") fails e and e.message.starts_with("Line 3 ")
}

test "a rating has from 2 to 100 lines" {
  expect parse(rising(1)) fails e and e.message == "A rating has from 2 to 100 lines."
  expect parse(rising(2)).size == 2 and parse(rising(100)).size == 100
  expect parse(rising(101)) fails e and e.message.starts_with("Line 101 is too many.")
}
