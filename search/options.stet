// What the caller asks for.

pub type Positive = Int where it >= 1
pub type Gap = Int where it >= 0
pub type Percent = Int where 0 <= it <= 100

pub data Options {
  // The fewest sequences that must contain a pattern.
  min_support: Positive,
  // The fewest and the most events in a pattern.
  min_length: Positive = 1,
  max_length: Positive? = none,
  // The most events that a match may skip between two of the pattern's. With 0 they're adjacent.
  max_gap: Gap? = none,
  // Drops each pattern for which a longer one, within the same limits, contains it and has the same
  // count.
  closed_only: Bool = false,
}

// "Room" always means what the length limit allows. Callers can use these two methods as well.

// Whether a pattern of this length is within `max_length`.
pub fn Options.has_room_for(self, length: Int) -> Bool {
  limit = @max_length else return true
  length <= limit
}

// The most events that `max_length` allows after a pattern of this length, or none if it isn't set.
pub fn Options.room_after(self, length: Size) -> Int? { (try @max_length) - length }
