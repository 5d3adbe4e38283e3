// What the server saves. Rows are held in memory, and each change has to pass rules.stet, and is
// synced to a log on disk before the reply is sent.
import time { Date }
import tzdata
import server/members
import server/saved_state
import server/store
import ../share/gaps { Reading }
import ./meaning
import ./roles
import ./roles { Role }
import ./rows { Correction, Measurement, Station, StationIndexes, UserName, Visit, VisitIndexes }
import ./rules
import ./surveys

// Everyone who is signed in may see all of these rows.
pub type State {
  // By user id. Show these to others, and not email addresses.
  pub names: store.Table<Text, UserName> = store.Table(),
  // Who last sent each unused invitation, by the invitee's user id. Those from before this was kept
  // aren't here.
  pub inviters: store.Table<Text, Text> = store.Table(),
  pub stations: store.Table<Text, Station, store.InMemory, StationIndexes> = store.Table(),
  pub readings: store.Table<(Text, Date), Reading> = store.Table(),          // by station and day
  pub measurements: store.Table<(Text, Text), Measurement> = store.Table(),  // by station and id
  // By the measurement's key, and then in order from 0.
  pub corrections: store.Table<(Text, Text, Int), Correction> = store.Table(),
  pub visits: store.Table<Text, Visit, store.InMemory, VisitIndexes> = store.Table(),
  pub time_zone: Text = "UTC",
}

// Everyone works to the authority's calendar, whatever their own device says.
pub fn State.today(self, now: Moment) -> Date { date_in(@time_zone, now) }

pub fn date_in(time_zone: Str, now: Moment) -> Date {
  tzdata.load(time_zone)?.to_local(now).date else panic("a zone is checked before it's saved")
}

// This goes through every row, so it's only asked when the time zone changes.
pub fn State.is_dated_by(self, day: Date) -> Bool {
  claim result == @has_nothing_after(day)

  @readings.all().values().all(reading => reading.day <= day)
    and @measurements.all().values().all(it => it.finding.taken_on <= day)
    and @stations.all().values().all(it => (it.channel_changed_on else day) <= day)
}

pub spec fn State.has_nothing_after(self, day: Date) -> Bool {
  (every key: (Text, Date) {
    if @readings.row(key) is some(reading) { reading.day <= day }
  })
    and (every key: (Text, Text) {
      if @measurements.row(key) is some(it) { it.finding.taken_on <= day }
    })
    and every id: Text {
      if @stations.row(id)?.channel_changed_on is some(changed_on) { changed_on <= day }
    }
}

// A loop that saves readings or measurements says this, so that the rules about dates can be
// proved.
pub spec fn State.has_good_dates(self, since: State, today: Date) -> Bool {
  (if since.has_nothing_after(today) { @has_nothing_after(today) }) and every key: (Text, Date) {
    if @readings.row(key) is some(reading) and since.readings.row(key) != reading {
      reading.day == key.1 and reading.day <= today
    }
  }
}

// This goes by ids and not by `claimed_at`, since they stay in order if the clock is set back.
pub fn State.is_claimed_again(self, id: Str, visit: Visit) -> Bool {
  claim result == meaning.is_claimed_again(self, id, visit)

  theirs = @visits.all_with_key(it => it.holder_and_station, (visit.holder_id, visit.station_id))
  for newest in theirs.reversed() { return newest.key() > id }
  false
}

pub State is store.Tables

pub const database = saved_state.Database<State>.new()

// Users sign in with an email address that they've shown is theirs. Their session is in a cookie.
pub const store_options: saved_state.Options = saved_state.Options {
  members: members.Options {
    token_transport: :cookie,
    names: :confirmed_emails,
    // So that a hydrologist who leaves can be removed by another.
    top_role: Role.hydrologist.rank(),
  },
}

pub State is saved_state.Stored {
  keeps_members = true
  keeps_jobs = true
  staff_role = Role.hydrologist.rank()

  // This runs after every change.
  fn rules(before: State, after: State, edit tx: saved_state.Tx) {
    // A new table won't compile until it's listed here, which is the time to give it rules.
    State {
      names: _,
      inviters: _,
      stations: _,
      readings: _,
      measurements: _,
      corrections: _,
      visits: _,
      time_zone: _,
    } = after

    (today_before, today) = (before.today(tx.now), after.today(tx.now))
    rules.check_people(before, after, edit tx)
    rules.check_stations(before, after, edit tx)
    rules.check_calendar(before, after, today, edit tx)
    rules.check_measurements(before, after, edit tx)
    rules.check_corrections(before, after, today, edit tx)
    rules.check_acceptances(before, after, edit tx)
    rules.check_claims(before, after, today, edit tx)
    rules.check_results(before, after, edit tx)

    // The calendar's rules are enough for every row, and not just for the ones that changed. This
    // has to stay here: only a function with a `proved require` of its own hands on those of the
    // functions above, to be proved of each mutation.
    if not tx.skips_proof {
      proved require if before.has_nothing_after(today_before) { after.has_nothing_after(today) }
    }
  }

  // So does this, and a release also tests it on the rows that it starts with.
  fn invariants(before: State, after: State, edit checks: saved_state.Checks) {
    rules.check_saved_readings(before, after, edit checks)
    rules.check_saved_claims(before, after, edit checks)
    rules.check_saved_results(before, after, edit checks)

    // Those guards are enough for every row, and not just for the ones that changed.
    proved require if before.is_valid() and checks.have_passed() { after.is_valid() }
  }
}

// This is true of the saved rows at all times, so a claim about a query may rest on it.
pub spec fn State.is_valid(self) -> Bool {
  (every key: (Text, Date) {
    if @readings.row(key) is some(reading) { reading.day == key.1 }
  })
    and every id: Text {
      if @visits.row(id) is some(visit) {
        match @measurements.row((visit.station_id, id)) {
          some(it) => visit.status is :measured and it.author_id == visit.holder_id
          none => visit.status is not :measured
        }
      }
    }
}

pub proof fn new_state_is_valid() { claim State {}.is_valid() }
