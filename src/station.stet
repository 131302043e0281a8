// A measuring station.

// The fit's work grows with the number of stations.
pub const max_stations = 32

// A name is part of a path, so it has just one spelling.
pub type StationName = Text
  where 1 <= it.size <= 40 and it.bytes.all(byte => byte is 'a'..='z' | '0'..='9' | '-'),
    "must be 1 to 40 lower-case letters, digits or hyphens"

pub data Station {
  added_at: Moment,
  correction: Int? = none,   // the id of its latest, which may have lapsed since
  last_good_check: Int = 0,  // the id of its latest reading that found it in agreement
}
