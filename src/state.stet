// What the server saves, and the rules that every change has to follow. Rows are held in memory,
// and each change is synced to a log on disk before the reply is sent.
import time { Date }
import tzdata
import server/members
import server/saved_state
import server/store
import ../share/gaps { Reading }
import ./meaning
import ./roles
import ./roles { Role }
import ./rows { Correction, Measurement, Station, StationIndexes, UserName, Visit, VisitIndexes }
import ./rules
import ./surveys

// Everyone who is signed in may see all of these rows.
pub type State {
  // By user id. Show these to others, and not email addresses.
  pub names: store.Table<Text, UserName> = store.Table(),
  // Who last sent each unused invitation, by the invitee's user id. Those from before this was kept
  // aren't here.
  pub inviters: store.Table<Text, Text> = store.Table(),
  pub stations: store.Table<Text, Station, store.InMemory, StationIndexes> = store.Table(),
  pub readings: store.Table<(Text, Date), Reading> = store.Table(),          // by station and day
  pub measurements: store.Table<(Text, Text), Measurement> = store.Table(),  // by station and id
  // By the measurement's key, and then in order from 0.
  pub corrections: store.Table<(Text, Text, Int), Correction> = store.Table(),
  pub visits: store.Table<Text, Visit, store.InMemory, VisitIndexes> = store.Table(),
  pub time_zone: Text = "UTC",
}

// Everyone works to the authority's calendar, whatever their own device says.
pub fn State.today(self, now: Moment) -> Date { date_in(@time_zone, now) }

pub fn date_in(time_zone: Str, now: Moment) -> Date {
  tzdata.load(time_zone)?.to_local(now).date else panic("a zone is checked before it's saved")
}

// This goes through every row, so it's only asked when the time zone changes.
pub fn State.is_dated_by(self, day: Date) -> Bool {
  claim result == @has_nothing_after(day)

  @readings.all().values().all(reading => reading.day <= day)
    and @measurements.all().values().all(it => it.finding.taken_on <= day)
    and @stations.all().values().all(it => (it.channel_changed_on else day) <= day)
}

pub spec fn State.has_nothing_after(self, day: Date) -> Bool {
  (every key: (Text, Date) {
    if @readings.row(key) is some(reading) { reading.day <= day }
  })
    and (every key: (Text, Text) {
      if @measurements.row(key) is some(it) { it.finding.taken_on <= day }
    })
    and every id: Text {
      if @stations.row(id)?.channel_changed_on is some(changed_on) { changed_on <= day }
    }
}

// A loop that saves readings or measurements says this, so that the rules about dates can be
// proved.
pub spec fn State.has_good_dates(self, since: State, today: Date) -> Bool {
  (if since.has_nothing_after(today) { @has_nothing_after(today) }) and every key: (Text, Date) {
    if @readings.row(key) is some(reading) and since.readings.row(key) != reading {
      reading.day == key.1 and reading.day <= today
    }
  }
}

// This goes by ids and not by `claimed_at`, since they stay in order if the clock is set back.
pub fn State.is_claimed_again(self, id: Str, visit: Visit) -> Bool {
  claim result == meaning.is_claimed_again(self, id, visit)

  theirs = @visits.all_with_key(it => it.holder_and_station, (visit.holder_id, visit.station_id))
  for newest in theirs.reversed() { return newest.key() > id }
  false
}

pub State is store.Tables

pub const database = saved_state.Database<State>.new()

// Users sign in with an email address that they've shown is theirs. Their session is in a cookie.
pub const store_options: saved_state.Options = saved_state.Options {
  members: members.Options {
    token_transport: :cookie,
    names: :confirmed_emails,
    // So that a hydrologist who leaves can be removed by another.
    top_role: Role.hydrologist.rank(),
  },
}

pub State is saved_state.Stored {
  keeps_members = true
  keeps_jobs = true
  staff_role = Role.hydrologist.rank()

  // This runs after every change. If a rule is broken, nothing is saved. Each `proved require` has
  // `stet prove` show that no mutation can break the rule above it.
  fn rules(before: State, after: State, edit tx: saved_state.Tx) {
    State { names, inviters, stations, readings, measurements, corrections, visits, time_zone } =
      after
    (today_before, today) = (before.today(tx.now), after.today(tx.now))
    is_hydrologist = roles.is_hydrologist(tx.role)

    is_just_joining = names.all_changes(
      before.names,
      (member_id, was, _) => member_id == tx.user_id and was is none,
    )
    kept_names = tx.keeps_rule(
      "only a hydrologist changes a name, or names someone else",
      is_just_joining or is_hydrologist,
    )
    proved require kept_names

    // This is only guarded, since the accounts aren't in the State. Nor does a rule see which of
    // them have changed, so it goes through all the unused invitations.
    tx.guard_rule(
      "an unused invitation's sender is a hydrologist who can sign in",
      inviters.all().values().all(id => {
        tx.members.get(id) is some(it) and roles.is_hydrologist(it.role) and not it.disabled
      }),
    )

    // This is only guarded, since a proof doesn't know that a signed-in user's id isn't empty.
    tx.guard_rule(
      "a stranger claims and measures nothing",
      tx.user_id != ""
        or (visits.all_changes(before.visits, (_, _, _) => false)
          and measurements.all_changes(before.measurements, (_, _, _) => false)),
    )

    kept_stations = tx.keeps_rule(
      "only a hydrologist sets up a station, and none is deleted",
      stations.all_changes(before.stations, (_, _, station) => {
        is_hydrologist and station is not none
      }),
    )
    proved require kept_stations

    kept_channel_dates = tx.keeps_rule(
      "no channel change is dated in the future",
      stations.all_new_values(
        before.stations,
        it => it.channel_changed_on,
        day => (day else today) <= today,
      ),
    )
    proved require kept_channel_dates

    kept_fieldwork = tx.keeps_rule(
      "a change to a station touches no measurement or visit",
      stations.all_changes(before.stations, (_, was, _) => was is none)
        or (visits.all_changes(before.visits, (_, _, _) => false)
          and measurements.all_changes(before.measurements, (_, _, _) => false)),
    )
    proved require kept_fieldwork

    kept_time_zone = tx.keeps_rule(
      "only a hydrologist sets the time zone",
      is_hydrologist or time_zone == before.time_zone,
    )
    proved require kept_time_zone

    kept_readings = tx.keeps_rule(
      "only a hydrologist enters a reading",
      readings.all_changes(before.readings, (_, _, _) => is_hydrologist),
    )
    proved require kept_readings

    kept_reading_dates = tx.keeps_rule(
      "no reading is dated in the future",
      readings.all_new_values(before.readings, reading => reading.day, day => day <= today),
    )
    proved require kept_reading_dates

    kept_authors = tx.keeps_rule(
      "a measurement is never deleted, or put in someone else's name",
      measurements.all_changes(
        before.measurements,
        (_, was, new) => rules.keeps_author(tx, was, new),
      ),
    )
    proved require kept_authors

    kept_entry_order = tx.keeps_rule(
      "a measurement is numbered after all that were there, and keeps its number",
      measurements.all_changes(before.measurements, (_, was, new) => {
        number = new?.entry_number else return true
        match was {
          some(it) => number == it.entry_number
          none => before.measurements.size() < number <= measurements.size()
        }
      }),
    )
    proved require kept_entry_order

    kept_corrections = tx.keeps_rule(
      "only a hydrologist strikes out a measurement, or corrects someone else's",
      measurements.all_changes(before.measurements, (_, was, new) => rules.may_amend(tx, was, new)),
    )
    proved require kept_corrections

    kept_history = tx.keeps_rule(
      "every correction is kept, with who made it, its day, and the values before and after",
      measurements.all_changes(before.measurements, (key, was, new) => {
        made = rules.correction_made(tx, today, was, new) else return true
        next = (key.0, key.1, before.corrections.count_under(key))
        corrections.get(next) == made and not before.corrections.has(next)
      }),
    )
    proved require kept_history

    kept_true_history = tx.keeps_rule(
      "no correction is removed, rewritten or made up",
      corrections.all_changes(before.corrections, ((station_id, id, number), was, new) => {
        key = (station_id, id)
        was is none
          and number == before.corrections.count_under(key)
          and new
            == rules.correction_made(tx, today, before.measurements.get(key), measurements.get(key))
      }),
    )
    proved require kept_true_history

    kept_correctors = tx.keeps_rule(
      "a measurement that was corrected before corrections were kept still says who did it",
      measurements.all_changes(before.measurements, (_, was, new) => {
        new?.earlier_corrector_id == was?.earlier_corrector_id
      }),
    )
    proved require kept_correctors

    kept_marks = tx.keeps_rule(
      "a value is fixed exactly when its last change was a hydrologist's",
      measurements.all_changes(
        before.measurements,
        (_, was, new) => rules.marks_fixed(tx, was, new),
      ),
    )
    proved require kept_marks

    kept_fixed = tx.keeps_rule(
      "only a hydrologist changes a fixed value, apart from a blank flow",
      measurements.all_changes(
        before.measurements,
        (_, was, new) => rules.keeps_fixed(tx, was, new),
      ),
    )
    proved require kept_fixed

    kept_ages = tx.keeps_rule(
      "only a hydrologist moves a measurement's date later",
      measurements.all_changes(
        before.measurements,
        (_, was, new) => rules.may_redate(tx, was, new),
      ),
    )
    proved require kept_ages

    kept_accepted_values = tx.keeps_rule(
      "no acceptance stands for a new date, level or flow",
      measurements.all_changes(
        before.measurements,
        (_, was, new) => rules.ends_acceptance(was, new),
      ),
    )
    proved require kept_accepted_values

    kept_acceptances = tx.keeps_rule(
      "only a hydrologist accepts or withdraws, in their own name, and that changes nothing else",
      measurements.all_changes(
        before.measurements,
        (_, was, new) => rules.may_change_acceptance(tx, was, new),
      ),
    )
    proved require kept_acceptances

    kept_dates = tx.keeps_rule(
      "no measurement is dated in the future",
      measurements.all_new_values(
        before.measurements,
        it => it.finding.taken_on,
        day => day <= today,
      ),
    )
    proved require kept_dates

    kept_calendar = tx.keeps_rule(
      "a change of time zone leaves no reading, measurement or channel change in the future",
      time_zone == before.time_zone or after.is_dated_by(today),
    )
    proved require kept_calendar

    // Those rules about dates are enough for every row, and not just for the ones that changed.
    if not tx.skips_proof {
      proved require if before.has_nothing_after(today_before) { after.has_nothing_after(today) }
    }

    kept_holders = tx.keeps_rule(
      "a visit is claimed in your own name, and only its status changes afterward",
      visits.all_changes(before.visits, (_, was, new) => rules.keeps_holder(tx, was, new)),
    )
    proved require kept_holders

    kept_claims = tx.keeps_rule(
      "only its holder or a hydrologist releases a claim, and it's never reopened",
      visits.all_changes(before.visits, (_, was, new) => rules.may_change_status(tx, was, new)),
    )
    proved require kept_claims

    kept_results = tx.keeps_rule(
      "only its holder enters a visit's measurement, and only a hydrologist one with no visit",
      measurements.all_changes(before.measurements, (key, was, _) => {
        (station_id, id) = key
        was is not none or rules.may_add_measurement(tx, station_id, visits.get(id))
      }),
    )
    proved require kept_results

    kept_order = tx.keeps_rule(
      "a new visit comes after its holder's others to that station",
      visits.all_changes(before.visits, (id, was, new) => {
        (none, some(visit)) = (was, new) else return true
        not before.is_claimed_again(id, visit)
      }),
    )
    proved require kept_order

    kept_closed = tx.keeps_rule(
      "a visit takes no result once its holder has claimed the station again",
      measurements.all_changes(before.measurements, (key, was, _) => {
        visit = before.visits.get(key.1) else return true
        was is not none or not before.is_claimed_again(key.1, visit)
      }),
    )
    proved require kept_closed

    // This goes by `after`, since a result that's saved with the claim may finish the band.
    kept_jobs = tx.keeps_rule(
      "a station is only claimed while it's in an unfinished band",
      visits.all_new_values(
        before.visits,
        visit => visit.station_id,
        id => surveys.job_band(after, id, today) is not none,
      ),
    )
    proved require kept_jobs
  }

  // This is proved too, and a release tests it on the rows that it starts with.
  fn invariants(before: State, after: State, edit checks: saved_state.Checks) {
    kept_one_claim = checks.keeps_rule(
      "a station never has two open claims",
      after.visits.all_changes(before.visits, (_, _, new) => {
        visit = new else return true
        visit.status is not :open or after.visits.count_by(it => it.open_at, visit.station_id) <= 1
      }),
    )
    proved require kept_one_claim

    // Either table's edits could break this.
    kept_outcomes = checks.keeps_rule(
      "a visit is measured exactly when it has a measurement, which is in its holder's name",
      after.visits.all_changes(before.visits, (id, _, _) => keeps_outcome(before, after, id))
        and after.measurements.all_changes(
          before.measurements,
          (key, _, _) => keeps_outcome(before, after, key.1),
        ),
    )
    proved require kept_outcomes

    kept_days = checks.keeps_rule(
      "a reading is saved under its own day",
      after.readings.all_changes(
        before.readings,
        (key, _, new) => new is none or new?.day == key.1,
      ),
    )
    proved require kept_days

    // Those guards are enough for every row, and not just for the ones that changed.
    proved require if before.is_valid() and checks.have_passed() { after.is_valid() }
  }
}

// A rule's proof starts from any rows at all, so this lets off a visit that was already wrong. None
// is, since a start tests them all against an empty `before`.
fn keeps_outcome(before: State, after: State, visit_id: Str) -> Bool {
  after.has_right_outcome(visit_id) or not before.has_right_outcome(visit_id)
}

fn State.has_right_outcome(self, visit_id: Str) -> Bool {
  visit = @visits.get(visit_id) else return true
  found = @measurements.get((visit.station_id, visit_id))
  if visit.status is :measured { found?.author_id == visit.holder_id } else { found is none }
}

// This is true of the saved rows at all times, so a claim about a query may rest on it.
pub spec fn State.is_valid(self) -> Bool {
  (every key: (Text, Date) {
    if @readings.row(key) is some(reading) { reading.day == key.1 }
  })
    and every id: Text {
      if @visits.row(id) is some(visit) {
        match @measurements.row((visit.station_id, id)) {
          some(it) => visit.status is :measured and it.author_id == visit.holder_id
          none => visit.status is not :measured
        }
      }
    }
}

pub proof fn new_state_is_valid() { claim State {}.is_valid() }
