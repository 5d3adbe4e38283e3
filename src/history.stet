// Earlier readings, pasted in from a spreadsheet, so that a new station's bands are ranked on more
// than a few days. This has nothing to do with a measurement's History, but the file's name is in
// the address of its call.
import calls
import time { Date }
import unicode
import server/backend { Staff, Tx }
import ../share/bands { Level, Metres }
import ../share/gaps { Reading }
import ./access
import ./readings
import ./state { State }

// That's room for well over ten years.
pub type Pasted = Text where it.size <= 100_000, "That's too much at once. Paste it in parts."

pub data Imported { added: Int, already_there: Int }

// A day that already has a reading keeps it, so a paste can't undo what someone entered by hand.
export mutation add(
  _staff: Staff,
  edit db: State,
  edit tx: Tx,
  station_id: Text,
  lines: Pasted,
) -> Imported {
  _ = access.working_station(db, station_id)
  today = db.today(tx.now)
  pasted = parse(lines, today)
  new = pasted.filter(reading => not db.readings.has((station_id, reading.day)))
  for reading in new {
    invariant db.has_good_dates(since: old db, today)

    readings.enter(edit db, station_id, reading, today)
  }

  Imported { added: new.size, already_there: pasted.size - new.size }
}

fn parse(text: Str, today: Date) -> List<Reading> {
  var by_day = Map<Date, Reading>()
  for i, line in text.lines() {
    if line.is_blank() { continue }
    reading =
      parse_line(line) else fail bad_line(i, "isn't a date and a level, as in 2026-03-01, 0.450")
    if reading.day > today { fail bad_line(i, "is for a day that hasn't come yet") }
    if by_day.has(reading.day) { fail bad_line(i, "is the second for {reading.day}") }
    by_day[reading.day] = reading
  }

  if by_day.size == 0 {
    fail calls.invalid("Paste at least one reading.", field: "lines")
  }

  by_day.values()
}

const separators = ascii_set(", \t")

// Only a comma that's straight after the date separates. Any other may be a decimal mark.
fn parse_line(line: Str) -> Reading? {
  text = unicode.trim(line)
  at = try text.bytes.find_in(separators)
  (day, level) = (text[..at], text[at + 1..].trim())
  Reading { day: try Date.parse(day), level: try Level.of(try Metres.read(level)) }
}

fn bad_line(index: Int, problem: Str) -> calls.CallError {
  calls.invalid("Line {index + 1} {problem}.", field: "lines")
}
