// Each entry is a sequence of its own, and nothing is left out.
fn look_up(entries: [List<Event>], pattern: [Event], max_reads: Int) -> Bool? {
  database = Database.new(entries, 4, 0)
  catalog =
    Catalog.new(database, entries.map(events => Entry { events, count: 1 }), List.filled(4, false))
  sequences: List<Size> = List.filled_by(entries.size, i => i)
  options = Options { min_support: 1, max_gap: 0, closed_only: true }
  catalog.is_closed(database, proof_only(options), pattern, 1, sequences, max_reads)
}

test "a look in the catalog gives no answer once it has used up its reads" {
  entries: List<List<Event>> = [[0, 1, 0, 1, 0, 1], [1, 0, 1, 0, 1, 0]]
  expect look_up(entries, [0, 0, 0, 1, 1], 12) == true
  expect look_up(entries, [0, 0, 0, 1, 1], 11) is none
  expect look_up(entries, [0, 0, 1, 1], 6) == false
  expect look_up(entries, [0, 0, 1, 1], 5) is none
}
