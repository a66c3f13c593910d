// Cases that were worked out by hand. Each letter of a word is an event.
import seqminer { Gap, Miner, Options, Pattern, Positive, mine, mine_with }
import ./helpers { closed, twice }

fn letters(words: [Str]) -> List<List<Char>> { words.map(word => word.char_list()) }

fn spelled(pattern: Pattern<Char>) -> Text { pattern.events.map(event => "{event}").join("") }

fn listed(take miner: Miner<Char>) -> Text {
  (take miner).map(pattern => "{spelled(pattern)}:{pattern.count}").join(" ")
}

test "patterns may skip events, and keep their order" {
  expect listed(mine(letters(["abc", "acb", "ab"]), Options { min_support: 2 }))
    == "a:3 ab:3 ac:2 b:3 c:2"
}

test "a sequence counts once, however often it has the pattern" {
  expect listed(mine(letters(["aaa", "a"]), Options { min_support: 1 })) == "a:2 aa:1 aaa:1"
}

test "events rank by their first appearance" {
  expect listed(mine(letters(["za", "az"]), Options { min_support: 1 })) == "z:2 za:1 a:2 az:1"
}

test "there may be nothing to find" {
  expect listed(mine(letters([]), Options { min_support: 1 })) == ""
  expect listed(mine(letters(["", ""]), Options { min_support: 1 })) == ""
  expect listed(mine(letters(["a", "a"]), Options { min_support: each(3, Int.max_value()) })) == ""
}

test "a number that's out of an option's range is refused" {
  expect Positive.of(each(0, -1)) is none and Positive.of(1) == 1
  expect Gap.of(-1) is none and Gap.of(0) == 0
}

test "a miner keeps its own copy of the sequences" {
  var sequences: List<List<Int>> = [[1, 2], [1, 2]]
  miner = mine(sequences, twice)
  sequences.clear()
  expect sequences.is_empty()
  expect miner.map(pattern => "{pattern.events} {pattern.count}").join(", ")
    == "[1] 2, [1, 2] 2, [2] 2"
}

test "a miner that has finished stays finished" {
  var miner = mine(letters(["a"]), Options { min_support: 1 })
  expect miner.next() == Pattern { events: ['a'], count: 1 }
  expect miner.next() is none and miner.next() is none
}

type Alarm = overheated(Text) | stalled

test "events can be of the caller's own type" {
  logs: List<List<Alarm>> = [
    [:overheated("pump"), :overheated("fan"), :stalled],
    [:overheated("pump"), :stalled],
  ]

  expect mine(logs, Options { min_support: 2 })
    .has(Pattern { events: [:overheated("pump"), :stalled], count: 2 })
}

test "patterns stay within the length limits" {
  words = letters(["abc"])
  expect listed(mine(words, Options { min_support: 1, max_length: 1 })) == "a:1 b:1 c:1"
  expect listed(mine(words, Options { min_support: 1, min_length: 3 })) == "abc:1"
  expect listed(mine(words, Options { min_support: 1, min_length: 2, max_length: 2 }))
    == "ab:1 ac:1 bc:1"
}

test "no pattern fits between length limits that cross" {
  expect listed(mine(letters(["abc"]), Options { min_support: 1, min_length: 3, max_length: 2 }))
    == ""
}

test "the gap is the number of events that are skipped" {
  words = letters(["ab", "axb", "ayzb"])
  for (max_gap, count) in [(0, 1), (1, 2), (2, 3), (Int.max_value(), 3)] {
    expect mine(words, Options { min_support: 1, max_gap })
      .has(Pattern { events: ['a', 'b'], count })
  }
}

test "a later match counts when the earliest one leads nowhere" {
  options = Options { min_support: 2, min_length: 3, max_gap: 1 }

  // The first a is too far from any b. Then the first b is close to the a, but too far from the c.
  expect listed(mine(letters(["abc", each("axxabc", "abbxc")]), options)) == "abc:2"
}

test "a pattern can qualify under a gap limit though part of it doesn't" {
  expect listed(mine(letters(["abc"]), Options { min_support: 1, min_length: 2, max_gap: 0 }))
    == "ab:1 abc:1 bc:1"
}

const any_closed = Options { ..closed, min_support: 1 }

test "a pattern is dropped for a longer one with its count, wherever the extra event is" {
  longer = each("xab", "axb", "abx")
  expect listed(mine(letters([longer, longer]), any_closed)) == "{longer}:2"
}

test "a pattern is kept if the longer one is rarer" {
  expect listed(mine(letters(["abc", "ab", "b"]), any_closed)) == "ab:2 abc:1 b:3"
}

test "a pattern is kept if the longer one is over the length limit" {
  expect listed(mine(letters(["abc"]), Options { ..any_closed, max_length: 2 })) == "ab:1 ac:1 bc:1"
}

test "a pattern is kept if the longer one breaks the gap limit" {
  words = letters(["axb", "ayb"])
  expect listed(mine(words, closed)) == "ab:2"
  expect listed(mine(words, Options { ..closed, max_gap: 0 })) == "a:2 b:2"
}

test "under a gap limit the longer pattern may need several more events, and be elsewhere" {
  words = letters(["ab", "axyb"])
  expect listed(mine(words, Options { ..any_closed, max_gap: 0 })) == "a:2 axyb:1 b:2"
  expect mine(words, Options { ..any_closed, max_gap: 0, max_length: 3 })
    .has(Pattern { events: ['a', 'b'], count: 1 })
}

test "under a gap limit a longer pattern with a higher count drops nothing" {
  words = letters(["ab", "axb", "axb"])
  expect listed(mine(words, Options { ..any_closed, max_gap: 0 })) == "a:3 ab:1 axb:2 b:3"
}

test "a longer pattern with a higher count may grow, at either end, to have the same count" {
  words = letters(["ab", "axb", each("zaxb", "axbz")])
  expect not mine(words, Options { ..any_closed, max_gap: 0 })
    .any(pattern => spelled(pattern) == "ab")
}

test "one sequence among many, wherever it is, keeps a pattern closed" {
  var words = letters(List.filled(40, "axb"))
  words[each(0..40)] = ['a', 'b']
  expect listed(mine(words, any_closed))
    == if words[0].size == 2 { "ab:40 axb:39" } else { "axb:39 ab:40" }
}

test "events that can't be keys can be compared by a function" {
  readings: List<List<F64>> = [[0.5, 2.0, 1.5], [0.5, 1.5]]
  found = mine_with(readings, closed, (a, b) => a == b).list()
  expect found == [Pattern { events: [0.5, 1.5], count: 2 }]
}

test "the first of the events that are the same stands for them all" {
  miner = mine_with(letters(["Ab", "aB"]), any_closed, (a, b) => a.lower_ascii() == b.lower_ascii())
  expect listed(miner) == "Ab:2"
}
