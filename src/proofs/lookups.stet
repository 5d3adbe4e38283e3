// Each lookup gives the list that meaning.stet describes, since both lists are in order and have
// the same rows.
part of lookups

proof fn are_its_measurements(db: State, id: Str, found: [((Text, Text), Measurement)]) {
  require found.strictly_sorted((a, b) => a.0 < b.0)
  require every row in found { row.0.0 == id and db.measurements.row(row.0) == row.1 }
  require every key: (Text, Text) {
    if key.0 == id and db.measurements.row(key) is not none {
      any row in found { row.0 == key }
    }
  }

  claim found == db.measurements.entries().filter(row => row.0.0 == id)

  spec wanted = db.measurements.entries().filter(row => row.0.0 == id)
  prove wanted.strictly_sorted((a, b) => a.0 < b.0)

  same_members_sorted(found, wanted, (a, b) => a.0 < b.0)
}

// `read` has the year's readings that aren't among the rows that are `left`, newest first.
spec fn is_read_so_far(
  db: State,
  id: Str,
  today: Date,
  read: [Reading],
  left: SpecMap<(Text, Date), Reading>,
) -> Bool {
  (every it in read {
    is_in_year(it.day, today) and reading_on(db, id, it.day) == it
  })
    and (every day: Date {
      if is_in_year(day, today) and db.readings.row((id, day)) is not none {
        left.has((id, day)) or any it in read { it.day == day }
      }
    })
    and (every i in 1..read.size { read[i - 1].day > read[i].day })
    and every day: Date {
      if left.has((id, day)) and read.last() is some(it) { day < it.day }
    }
}

spec fn lists_the_year(db: State, id: Str, today: Date, read: [Reading]) -> Bool {
  (every it in read {
    is_in_year(it.day, today) and reading_on(db, id, it.day) == it
  })
    and (every day: Date {
      if is_in_year(day, today) and db.readings.row((id, day)) is not none {
        any it in read { it.day == day }
      }
    })
    and every i in 1..read.size { read[i - 1].day < read[i].day }
}

proof fn year_is_listed(db: State, id: Str, today: Date) {
  claim lists_the_year(db, id, today, read_in_year(db, id, today))

  spec kept = db.readings.entries().filter(row => row.0.0 == id and is_in_year(row.0.1, today))
  spec read = read_in_year(db, id, today)
  prove kept.strictly_sorted((a, b) => a.0 < b.0)

  prove every it in read {
    is_in_year(it.day, today) and reading_on(db, id, it.day) == it
  }

  prove every i in 1..read.size { read[i - 1].day < read[i].day }
}

proof fn is_the_year(db: State, id: Str, today: Date, read: [Reading]) {
  require lists_the_year(db, id, today, read)
  claim read == read_in_year(db, id, today)

  spec wanted = read_in_year(db, id, today)
  year_is_listed(db, id, today)
  same_members_sorted(read, wanted, (a, b) => a.day < b.day)
}

proof fn fits_in_a_year(db: State, id: Str, today: Date, read: [Reading]) {
  require lists_the_year(db, id, today, read)
  claim read.size <= 365

  pigeonhole_in_range(read, it => today.day_number() - it.day.day_number(), 0, 365)
}

proof fn ends_with_current(db: State, id: Str, today: Date, read: [Reading]) {
  require lists_the_year(db, id, today, read)
  claim meaning.current_reading(db, id, today) == last_if_current(read, today)

  prove every it in read { it.day <= read[read.size - 1].day }
}
