// Whether one list of events has another's in order, however far apart.
part subsequences_proofs

import ./database { Database, Event }
import ./meaning { contains, is_part_of }
import ./projection { Window }
import ./suffixes { goes_on, starts_at }

pub fn has_in_order(whole: [Event], part: [Event]) -> Bool {
  claim result == is_part_of(part, whole)

  var found = 0
  for at, event in whole {
    invariant 0 <= found <= part.size
      and is_part_of(part, whole) == is_part_of(part[found..], whole[at..])

    if found == part.size { return true }
    found += Int(part[found] == event)
  }

  found == part.size
}
