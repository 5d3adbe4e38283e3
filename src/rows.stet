// The rows that the server saves. A form shows the message that follows each `where`.
import json { Json }
import time { Date }
import unicode
import server/store
import ../share/bands { BandName, Bands, Level }
import ../share/ratings { Flow, Rating }

pub type UserName = Text
  where not it.is_blank() and it.char_count() <= 100, "Enter a name of up to 100 characters."

pub type PlaceName = Text
  where not it.is_blank() and it.char_count() <= 60, "Enter a name of up to 60 characters."

pub type Note = Text where it.char_count() <= 1_000, "Keep this to 1,000 characters."

// ## Stations

pub type Months = Int where 1 <= it <= 600, "Choose from 1 to 600 months."

pub type Days = Int where 1 <= it <= 365, "Choose from 1 to 365 days."

pub data Station {
  name: PlaceName,
  river: PlaceName,
  directions: Note = "",
  bands: Bands,
  months_counted: Months = 24,  // A measurement counts for this long after it's taken.
  is_retired: Bool = false,
  rating: Rating? = none,
  days_for_flow: Days? = none,       // A measurement with no flow only counts for this long.
  channel_changed_on: Date? = none,  // No measurement from an earlier day counts.
}

// All of a station is sent to everyone who is signed in, so keep anything private out of it.
pub Station is Json

pub data StationIndexes { name: store.Index<Text> }

pub StationIndexes is store.Indexes<Text, Station> {
  fn add_keys(edit self, _id: Text, station: Station) {
    @name.add_unique(unicode.name_key(station.name))
  }
}

// ## Measurements

// What someone found at the river. The flow may be worked out later, in the office.
pub data Finding { taken_on: Date, level: Level, flow: Flow?, note: Note = "" }

// Which of a finding's values were last changed by someone who was then a hydrologist.
pub data Fixed { taken_on: Bool = false, level: Bool = false, flow: Bool = false }

// One that came from a visit has that visit's id, so the ids aren't in the order of entry.
//
// No band is saved here. It's worked out from the level each time, so that it's still right after
// the level is corrected or the bands are redrawn.
pub data Measurement {
  finding: Finding,
  author_id: Text,
  entry_number: Int = 0,  // These go up from 1 as they're entered. Older ones have 0.
  fixed: Fixed = Fixed {},
  earlier_corrector_id: Text? = none,  // They last corrected it before corrections were kept.
  is_struck_out: Bool = false,
  revision: Int = 0,          // This goes up whenever its date, level or flow changes.
  accepter_id: Text? = none,  // This hydrologist accepted its present date, level and flow.
}

pub Measurement is store.Row { earlier_corrector_id as "corrector_id" }

// `day` is saved and not worked out, so that a change of time zone doesn't rewrite it.
pub data Correction { by_id: Text, day: Date, before: Finding, after: Finding }

// ## Visits

pub data Release { by_id: Text, at: Moment }

// An open visit is the station's claim.
pub type Status = open | released(Release) | measured

pub data Visit {
  station_id: Text,
  holder_id: Text,
  claimed_at: Moment,
  band_name: BandName,  // This is the band that prompted the trip. Nothing is counted by it.
  status: Status = :open,
}

pub data VisitIndexes {
  open_at: store.Index<Text>,
  holder_and_station: store.Index<(Text, Text)>,
  taken_away_at: store.Index<Moment>,  // This has the claims that someone else released.
}

pub VisitIndexes is store.Indexes<Text, Visit> {
  fn add_keys(edit self, _id: Text, visit: Visit) {
    @holder_and_station.add((visit.holder_id, visit.station_id))
    if visit.status is :open { @open_at.add(visit.station_id) }
    if visit.status is :released(release) and release.by_id != visit.holder_id {
      @taken_away_at.add(release.at)
    }
  }
}
