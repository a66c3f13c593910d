// A model for inputs that are too large for brute force. It's written from SPEC.md and shares no
// code with the miner. It keeps every position where a match ends, visits every frequent pattern,
// and only then applies the minimum length and the closed filter.
import seqminer { Options, Pattern, Route }

// The positions in one sequence where a match of a pattern has its last event.
type Ends { sequence: Int, positions: List<Int> }

type Found { events: List<Int>, ends: List<Ends> }

// Returns what `mine` should, in the same order.
pub fn mine_plainly(sequences: [List<Int>], options: Options) -> List<Pattern<Int>> {
  var patterns = frequent_patterns(sequences, options)
    .filter(pattern => pattern.events.size >= options.min_length)
  if options.closed_only {
    by_count = patterns.group_by(pattern => pattern.count)
    patterns.retain(
      pattern => not by_count[pattern.count].any(other => is_inside(pattern.events, other.events))
    )
  }

  ranks = ranks_in(sequences)
  patterns.sorted_by(pattern => pattern.events.map(event => ranks[event]))
}

// Returns what `mine_routes` should, in the same order.
pub fn mine_routes_plainly(
  sequences: [List<Int>],
  goals: [Int],
  options: Options,
  percent: Int,
  barred: [Int] = [],
) -> List<Route<Int>> {
  // A frequent route's lead is frequent too.
  patterns = frequent_patterns(sequences, options)
  counts = Map.of(patterns, pattern => (pattern.events, pattern.count))
  var routes = List<Route<Int>>()
  for Pattern { events, count } in patterns {
    if events.size < max(2, options.min_length) or not goals.has(events[events.size - 1]) {
      continue
    }

    lead = events[..events.size - 1]
    if lead.any(event => barred.has(event)) { continue }

    lead_count = counts[lead]
    if 100 * count >= percent * lead_count { routes.push(Route { events, count, lead_count }) }
  }

  if options.closed_only {
    rivals = routes.group_by(route => (route.count, route.events[route.events.size - 1]))
    routes.retain(
      route => not rivals[(route.count, route.events[route.events.size - 1])].any(
        other => is_inside(route.events, other.events)
      )
    )
  }

  ranks = ranks_in(sequences)
  routes.sorted_by(route => route.events.reversed().map(event => ranks[event]))
}

fn ranks_in(sequences: [List<Int>]) -> Map<Int, Int> {
  var ranks = Map<Int, Int>()
  for events in sequences {
    for event in events {
      if not ranks.has(event) { ranks[event] = ranks.size }
    }
  }

  ranks
}

fn frequent_patterns(sequences: [List<Int>], options: Options) -> List<Pattern<Int>> {
  var patterns = List<Pattern<Int>>()
  everywhere = List.filled_by(sequences.size, sequence => Ends { sequence, positions: [] })
  var waiting: List<Found> = [Found { events: [], ends: everywhere }]
  while waiting.pop() is some(found) {
    if options.max_length == found.events.size { continue }
    for event, ends in next_ends(sequences, found, options.max_gap) {
      if ends.size < options.min_support { continue }
      events = found.events + [event]
      patterns.push(Pattern { events, count: ends.size })
      waiting.push(Found { events, ends })
    }
  }

  patterns
}

// For each event, returns where the matches end once it's added to the pattern.
fn next_ends(sequences: [List<Int>], found: Found, max_gap: Int?) -> Map<Int, List<Ends>> {
  var by_event = Map<Int, List<Ends>>()
  for Ends { sequence, positions } in found.ends {
    for position, event in sequences[sequence] {
      can_follow =
        positions.any(end => end < position and position - end - 1 <= (max_gap else position))
      if not found.events.is_empty() and not can_follow { continue }

      edit ends = by_event.get_or_insert(event, [])
      if ends.last()?.sequence != sequence { ends.push(Ends { sequence, positions: [] }) }
      ends[ends.size - 1].positions.push(position)
    }
  }

  by_event
}

fn is_inside(shorter: [Int], longer: [Int]) -> Bool {
  var rest = longer
  for event in shorter {
    at = rest.find(event) else return false
    rest = rest[at + 1..]
  }

  longer.size > shorter.size
}
