// The measurements that have been made at a station. They're corrected or struck out, and never
// deleted.
import calls { Edit, Seen }
import time { Date }
import server/backend { Now, Staff, Tx, User }
import ../share/bands { Level }
import ../share/ratings { Figures, Flow }
import ./access
import ./account
import ./rows { Correction, Finding, Fixed, Measurement, Station }
import ./state { State }
import ./tally
import ./tally { Verdict }

// A measurement as someone saw it when they chose to strike it out or restore it.
pub data Recorded { key id: Text, station_id: Text, finding: Finding, is_struck_out: Bool }

// The values that a hydrologist saw when they chose to accept a measurement, or to withdraw that.
// `revision` shows up a value that has been changed and changed back.
pub data Gauging {
  key id: Text,
  station_id: Text,
  taken_on: Date,
  level: Level,
  flow: Flow?,
  revision: Int,
}

pub data ListedMeasurement {
  recorded: Recorded,
  gauging: Gauging,
  verdict: Verdict,
  figures: Figures?,  // This is none if no flow is expected.
  author: Text,
  went_for: Text?,  // This is the band that prompted the trip, if there was one.
  corrected_by: Text?,
  accepted_by: Text?,
  may_correct: Bool,
  fixed: Fixed,  // This user can't change these values.
}

fn Recorded.new(station_id: Str, id: Str, saved: Measurement) -> Recorded {
  Recorded { id, station_id, finding: saved.finding, is_struck_out: saved.is_struck_out }
}

fn Gauging.new(station_id: Str, id: Str, saved: Measurement) -> Gauging {
  Finding { taken_on, level, flow, .. } = saved.finding
  Gauging { id, station_id, taken_on, level, flow, revision: saved.revision }
}

pub fn ListedMeasurement.new(
  db: State,
  user: User,
  station: Station,
  key: (Text, Text),
  saved: Measurement,
  today: Date,
) -> ListedMeasurement {
  ListedMeasurement {
    recorded: Recorded(key.0, key.1, saved),
    gauging: Gauging(key.0, key.1, saved),
    verdict: tally.verdict(station, saved, today),
    figures: tally.rating_for(station, saved)?.figures(saved.finding.level, saved.finding.flow),
    author: account.name_of(db, saved.author_id),
    went_for: db.visits.get(key.1)?.band_name,
    corrected_by: last_corrector_id(db, key, saved).map(id => account.name_of(db, id)),
    accepted_by: saved.accepter_id.map(id => account.name_of(db, id)),
    may_correct: access.may_correct(user, saved),
    fixed: access.fixed_for(user, saved),
  }
}

// Gives the newest first.
export query at_station(
  user: User,
  db: State,
  now: Now,
  station_id: Text,
) -> List<ListedMeasurement> {
  (station, today) = (access.station(db, station_id), db.today(now))
  listed = db.measurements.all()
    .under(station_id)
    .map(row => ListedMeasurement(db, user, station, row.key(), row.value(), today))
  listed.sorted_by(it => it.recorded.finding.taken_on).reversed()
}

fn last_corrector_id(db: State, key: (Text, Text), saved: Measurement) -> Text? {
  newest = db.corrections.all().under(key).reversed().limit(1).values()
  newest.first()?.by_id else saved.earlier_corrector_id
}

// Returns what a measurement had before any of the corrections that were kept.
pub fn as_entered(db: State, key: (Text, Text)) -> Finding? {
  db.corrections.get((key.0, key.1, 0))?.before else db.measurements.get(key)?.finding
}

pub data ListedCorrection { by: Text, day: Date, before: Finding, after: Finding }

pub data History {
  corrections: List<ListedCorrection>,  // The newest is first.
  earlier_corrector: Text?,
}

export query history(_user: User, db: State, station_id: Text, id: Text) -> History {
  // Anyone who is signed in is sent every correction that was kept, as it was kept.
  claim succeeds == (db.measurements.row((station_id, id)) is not none)
  claim if succeeds {
    every number: Int {
      if db.corrections.row((station_id, id, number)) is some(kept) {
        any it in result.corrections {
          (it.day, it.before, it.after) == (kept.day, kept.before, kept.after)
            and it.by == account.name_of(db, kept.by_id)
        }
      }
    }
  }

  saved = access.measurement(db, station_id, id)
  newest_first = db.corrections.all().under((station_id, id)).reversed().to_list()
  History {
    corrections: newest_first.map(((_, it)) => ListedCorrection {
      by: account.name_of(db, it.by_id),
      day: it.day,
      before: it.before,
      after: it.after,
    }),
    earlier_corrector: saved.earlier_corrector_id.map(by_id => account.name_of(db, by_id)),
  }
}

// Adds one that had no visit, such as one from before the app was used.
export mutation add(
  _staff: Staff,
  edit db: State,
  edit tx: Tx,
  station_id: Text,
  finding: Finding,
) {
  _ = access.station(db, station_id)
  add_without_visit(edit db, edit tx, station_id, finding)
}

pub fn add_without_visit(edit db: State, edit tx: Tx, station_id: Str, finding: Finding) {
  claim has_only_new_entries(db, since: old db)

  id = tx.new_id()
  if db.visits.has(id) { panic("a new id is no visit's") }
  check_date(db, tx.now, id, finding)
  enter(edit db, tx, station_id, id, finding)
}

// No measurement has been changed, and each new one is numbered after those that were there.
pub spec fn has_only_new_entries(db: State, since: State) -> Bool {
  since.measurements.size() <= db.measurements.size() and every key: (Text, Text) {
    if since.measurements.row(key) is none and db.measurements.row(key) is some(it) {
      since.measurements.size() < it.entry_number <= db.measurements.size()
    } else {
      db.measurements.row(key) == since.measurements.row(key)
    }
  }
}

pub fn enter(edit db: State, tx: Tx, station_id: Str, id: Str, finding: Finding) {
  entry_number = db.measurements.size() + 1
  db.measurements.insert((station_id, id), Measurement {
    finding,
    author_id: tx.user_id,
    entry_number,
  })
}

export mutation correct(
  user: User,
  edit db: State,
  edit tx: Tx,
  station_id: Text,
  id: Text,
  change: Edit<Finding>,
) -> Finding {
  // What the form is told was saved is what's there, and no other measurement is touched.
  claim if succeeds { db.measurements.row((station_id, id))?.finding == result }
  claim db.measurements.differs_only_at(old db.measurements, (station_id, id))

  saved = access.measurement_to_correct(db, user, station_id, id)
  finding = change.over(saved.finding)
  if finding != saved.finding {
    access.check_correction(user, saved, finding)

    // A date that was right when it was entered may not pass now, in another time zone.
    if finding.taken_on != saved.finding.taken_on { check_date(db, tx.now, id, finding) }
    db.corrections.insert(
      (station_id, id, db.corrections.count_under((station_id, id))),
      Correction {
        by_id: tx.user_id,
        day: db.today(tx.now),
        before: saved.finding,
        after: finding,
      },
    )

    is_only_the_note = finding == Finding { ..saved.finding, note: finding.note }
    db.measurements.put((station_id, id), Measurement {
      ..saved,
      finding,
      fixed: access.fixed_after(user, saved, finding),
      revision: if is_only_the_note { saved.revision } else { saved.revision + 1 },
      accepter_id: if is_only_the_note { saved.accepter_id } else { none },
    })
  }

  finding
}

export mutation set_struck_out(
  _staff: Staff,
  edit db: State,
  seen: Seen<Recorded>,
  is_struck_out: Bool,
) {
  (station_id, id) = (seen.value.station_id, seen.value.id)
  saved = access.measurement(db, station_id, id)
  seen.check_unchanged(Recorded(station_id, id, saved))
  db.measurements.put((station_id, id), Measurement { ..saved, is_struck_out })
}

export mutation accept(_staff: Staff, edit db: State, edit tx: Tx, seen: Seen<Gauging>) {
  spec key = (seen.value.station_id, seen.value.id)

  // Whatever is queried can be accepted, but only with the date, level and flow that were seen.
  claim succeeds
    == ((old db).measurements.row(key) is some(it)
      and (it.finding.taken_on, it.finding.level, it.finding.flow)
        == (seen.value.taken_on, seen.value.level, seen.value.flow)
      and it.revision == seen.value.revision
      and (old db).stations.row(key.0) is some(station)
      and (station.channel_changed_on else it.finding.taken_on) <= it.finding.taken_on
      and tally.has_query(station, it))
  claim if succeeds { db.measurements.row(key)?.accepter_id == tx.user_id }
  claim db.measurements.differs_only_at(old db.measurements, key)
  claim identical(db.visits, old db.visits)

  (station_id, id) = (seen.value.station_id, seen.value.id)
  saved = access.measurement(db, station_id, id)
  seen.check_unchanged(Gauging(station_id, id, saved))
  if saved.accepter_id is some(other_id) {
    fail calls.invalid("{account.name_of(db, other_id)} has already accepted that measurement.")
  }

  if not tally.is_queried(access.station(db, station_id), saved) {
    fail calls.invalid("That measurement isn't queried, so there's nothing to accept.")
  }

  db.measurements.put((station_id, id), Measurement { ..saved, accepter_id: tx.user_id })
}

export mutation withdraw_acceptance(_staff: Staff, edit db: State, seen: Seen<Gauging>) {
  spec key = (seen.value.station_id, seen.value.id)
  claim if succeeds {
    db.measurements.row(key) is some(it) and it.accepter_id is none
  }

  claim db.measurements.differs_only_at(old db.measurements, key)
  claim identical(db.visits, old db.visits)

  (station_id, id) = (seen.value.station_id, seen.value.id)
  saved = access.measurement(db, station_id, id)
  seen.check_unchanged(Gauging(station_id, id, saved))
  if saved.accepter_id is none {
    fail calls.invalid("That measurement is no longer accepted.")
  }

  db.measurements.put((station_id, id), Measurement { ..saved, accepter_id: none })
}

pub fn check_date(db: State, now: Moment, id: Str, finding: Finding) {
  today = db.today(now)
  if finding.taken_on > today {
    fail calls.invalid("That day hasn't come yet.", field: "taken_on")
  }

  // A claim that's dated after today was made while the clock was fast, so its day means nothing.
  if db.visits.get(id) is some(visit) and finding.taken_on < db.today(visit.claimed_at) <= today {
    fail calls.invalid("That's before the visit was claimed.", field: "taken_on")
  }
}
