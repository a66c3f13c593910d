// Helpers for writing a case of routes as text. Semicolons separate sequences, and "2/3" is a count
// of 2 with a lead count of 3.
import seqminer { Options, Percent, RouteMiner, mine_routes }

pub fn events_of(text: Str) -> List<Text> { text.words().map(word => "{word}") }

pub fn sequences_of(text: Str) -> List<List<Text>> { text.split(';').map(events_of) }

pub fn listed(take miner: RouteMiner<Text>) -> Text {
  (take miner).map(route => "{route.events.join(" ")} {route.count}/{route.lead_count}").join(", ")
}

pub fn routes(
  sequences: Str,
  goals: Str,
  options: Options,
  percent: Percent = 0,
  barred: Str = "",
) -> Text {
  listed(
    mine_routes(sequences_of(sequences), events_of(goals), options, percent, events_of(barred))
  )
}

// A run of 60 different events, which has too many parts to try.
pub const run: Text = List.filled_by(60, i => "r{i}").join(" ")
