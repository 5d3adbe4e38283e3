// A rating's points as the text that a hydrologist pastes, with "level, flow" on each line.
import calls
import unicode
import ../share/bands { Level, Metres }
import ../share/ratings { CubicMetresPerSecond, Flow, Point, Points, max_points }

pub fn write(points: [Point]) -> Text { points.map(it => "{it.level}, {it.flow}").join("\n") }

pub fn parse(text: Str) -> Points {
  var points = List<Point>()
  for i, line in text.lines() {
    if line.is_blank() { continue }
    point = parse_line(line) else fail refusal(
      "Line {i + 1} isn't a level and a flow with up to three decimals, as in 1.250, 4.5."
    )
    if points.last() is some(previous) {
      if point.level <= previous.level {
        fail refusal("Line {i + 1} needs a higher level than the one before.")
      }

      if point.flow <= previous.flow {
        fail refusal("Line {i + 1} needs a greater flow than the one before.")
      }
    }

    if points.size == max_points {
      fail refusal("Line {i + 1} is too many. A rating has from 2 to {max_points} lines.")
    }

    points.push(point)
  }

  Points.of(points) else fail refusal("A rating has from 2 to {max_points} lines.")
}

const blanks = ascii_set(" \t")

// Blanks only separate on a line with no comma, so that "1,5 4" is refused and not misread.
fn parse_line(line: Str) -> Point? {
  text = unicode.trim(line)
  at = text.bytes.find(',') else try text.bytes.find_in(blanks)
  Point {
    level: try Level.of(try Metres.read(unicode.trim(text[..at]))),
    flow: try Flow.of(try CubicMetresPerSecond.read(unicode.trim(text[at + 1..]))),
  }
}

fn refusal(message: Str) -> calls.CallError { calls.invalid(message, field: "rating_lines") }
