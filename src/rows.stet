// The rows that the server saves. A form shows the message that follows each `where`.
import unicode
import server/store
import ../share/bands { Bands }

pub type UserName = Text
  where not it.is_blank() and it.char_count() <= 100, "Enter a name of up to 100 characters."

pub type PlaceName = Text
  where not it.is_blank() and it.char_count() <= 60, "Enter a name of up to 60 characters."

pub type Note = Text where it.char_count() <= 1_000, "Keep this to 1,000 characters."

// ## Stations

pub type Months = Int where 1 <= it <= 600, "Choose from 1 to 600 months."

pub data Station {
  name: PlaceName,
  river: PlaceName,
  directions: Note = "",
  bands: Bands,
  months_counted: Months = 24,  // A measurement counts for this long after it's taken.
  is_retired: Bool = false,
}

pub data StationIndexes { name: store.Index<Text> }

pub StationIndexes is store.Indexes<Text, Station> {
  fn add_keys(edit self, _id: Text, station: Station) {
    @name.add_unique(unicode.name_key(station.name))
  }
}
