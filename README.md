# seqminer
This package finds which events tend to follow which, across many sequences. A shop could use it to
find the common routes to its checkout, and a maintenance system to find the runs of alarms that come
before a breakdown. It uses PrefixSpan, and gives each recurring pattern once, with the exact number of
sequences that contain it. Patterns are found one at a time, so you can stop whenever you like.

## Finding patterns
Add the package to a Stet project with `stet add PATH/TO/THIS/FOLDER local/seqminer`. Put this in
src/main.stet, and run it with `stet run src/main.stet`.

```stet
import local/seqminer { Options, mine }

fn main() {
  logs: List<List<Text>> = [
    ["hot", "noisy", "leak", "stop"],
    ["hot", "leak", "stop"],
    ["noisy", "hot", "stop"],
  ]

  for pattern in mine(logs, Options { min_support: 2, min_length: 2, closed_only: true }) {
    Console.print("{pattern.count}: {pattern.events.join(" ")}")
  }
}
```
```text
2: hot leak stop
3: hot stop
2: noisy stop
```

A sequence contains a pattern if it has the pattern's events in order. It counts once, however many
matches it has, and events are never simultaneous. Patterns come in dictionary order, where events
rank by their first appearance in the input.

`mine` returns a `Miner`, an iterator whose `next()` gives a `Pattern { events, count }`, or none at the
end. It keeps its own copy of the input, and a copy of a miner goes on separately.

| Option | Default | Meaning |
|-|-|-|
| `min_support` | required | The fewest sequences that must contain a pattern, from 1. |
| `min_length` | 1 | The fewest events in a pattern, from 1. |
| `max_length` | no limit | The most events in a pattern, from 1. |
| `max_gap` | no limit | The most events that a match may skip between two of the pattern's, from 0. Any valid match counts, and not only the earliest. |
| `closed_only` | false | Drops a pattern exactly when a longer one within the same limits has the same count, and has its events in order, however far apart. |

A number that's out of range panics. Check one that comes from a user with `Positive.of(n)`, or
`Gap.of(n)` for the gap, which return none for it.

Events can be of any type that can be a Map's key, including your own records and variants. For other
types, such as floats, or to ignore case, call `mine_with(sequences, options, is_same)`. Your `is_same`
must be reflexive, symmetric and transitive. Patterns show the first of the events that are the same.

## Finding routes to a goal
A *route* is a pattern of two or more events whose last is one of your goals. Its *lead* is the rest,
which may hold goals too. Its *lead count* is the number of all your sequences that contain the lead,
under the same gap limit.

```stet
import local/seqminer { Options, mine_routes }

fn main() {
  visits: List<List<Text>> = [
    ["home", "cart", "pay", "buy"],
    ["home", "search", "cart", "pay", "buy"],
    ["home", "search"],
    ["home", "cart"],
  ]

  options = Options { min_support: 2 }
  for route in mine_routes(visits, ["buy"], options, min_confidence: 60, barred: ["pay"]) {
    Console.print("{route.count} of {route.lead_count}: {route.events.join(" ")}")
  }
}
```
```text
2 of 3: cart buy
2 of 3: home cart buy
```
The routes through `pay` are left out, and so is `home buy`, since only half of the visits to `home` go
on to `buy`. `mine_routes` returns a `RouteMiner`, which gives a `Route { events, count, lead_count }` at
a time. demo/main.stet is another example, with a gap limit.

- The options apply to the whole route, including its goal.
- `min_confidence` is a whole percent from 0, the default, to 100. A route qualifies only if
  `100 * count >= min_confidence * lead_count`. Any other number panics, so check a user's with
  `Percent.of(n)`.
- `barred` leaves out every route whose lead holds one of those events, and is empty by default. It
  changes neither the counts nor the order of the other routes, and a barred event still counts toward
  a gap. A barred goal still ends routes.
- `closed_only` drops a route exactly when a longer one to the same goal contains it, has the same
  count, and meets every limit, including those two. So barring an event can bring back a shorter route.
- A goal or a barred event that's in no sequence changes nothing, and nor does the order of either
  list, or a repeat in it. No goals give no routes.
- Routes come in dictionary order when they're read backward from the goal.
- `mine_routes_with(sequences, goals, options, is_same, min_confidence, barred)` is like `mine_with`.
  Your `is_same` also decides what's a goal and what's barred, and routes show the sequences' events,
  however you wrote the goal.

## What can be slow
Ordinary inputs are quick. It takes a second or two to find the thousand commonest patterns of 100,000
sequences of 20 events. Asking for routes searches neither the patterns that lead to no goal nor the
routes that are barred.

But there can be exponentially many patterns, and some options need extra searching. So one call of
`next` can take minutes or far longer, even if the input and the answer are small, and there's no way
to limit its work. Begin with a high `min_support` and a small `max_length`, without `closed_only` or
`min_length`, and loosen one limit at a time.

These inputs can be slow with `closed_only`, for patterns and routes alike:

| Input | What to do |
|-|-|
| With a `max_gap` above 0, sequences that share a long stretch can take exponential time, even for the first patterns. Copies of a log of 60 events can do that, and so can a funnel of 40 steps whose visitors skip one and leave. | Use `max_gap: 0` or a small `max_length`. Leave the gap limit out rather than give a very large one. |
| Sequences can have very many long patterns in common by chance, as three random logs of 300 events do with no gap limit. | Give a small `max_gap` or `max_length`. |
| A shared stretch of thousands of events, or a funnel of hundreds of steps, can take time in the square of its length or more. | Cut the logs into shorter sequences, or give a small `max_length`. |
| A `max_length` that's well short of a shared stretch closes every frequent pattern of that length, and there can be millions. | Lower it further, or leave it out. |
| Under a gap limit, the filter compares the patterns that have the same count, and long logs of few kinds of event have very many. | Raise `min_support`. |
| Before the first pattern, the filter may read the input once for each frequent event. That takes seconds if there are tens of thousands. | Raise `min_support`. |

These can be slow for other reasons:

| Input | What to do |
|-|-|
| A high `min_length` can take exponential time to rule out, if enough sequences have that many events that aren't rare or barred. With `closed_only`, so can a high `max_length`. | Lower it or leave it out, or raise `min_support`. |
| `min_confidence` doesn't shorten the search, so `next` may pass over exponentially many routes that fall short. `closed_only` skips most of them, but not under a gap limit if many sequences stray from one long lead. | Give a small `max_length`, or use `closed_only` with no gap limit. |
| Routes also need their leads counted, for each goal. So 80,000 routes in 50,000 visits take about 20 s, and thousands of goals can take seconds. With `closed_only`, those that barring brings back can take longer. | Raise `min_support`, or ask for fewer goals. |
| `mine_with` and `mine_routes_with` compare each event with all the different ones before it. | Use `mine` or `mine_routes` if there are thousands. |

A miner keeps the matches of its waiting branches, which can be as large as the input for each event
of the current pattern. That's about 1 GB for two copies of 4,000 different events, with no other
options. With `closed_only` and a gap limit, it may also list patterns ahead in a catalog. Where that
doesn't help, it can about double the time, and take 1 GB or more. A small `max_length` limits the
first, and a higher `min_support` both.

## What's proved
The proofs are about a whole run, in which you call `next` until it returns none. For any sequences,
options, goals, `min_confidence` and barred events, it's proved that:
- You get every pattern or route that qualifies by the rules above, once, and no other.
- Each count and lead count is exactly the number of your sequences that contain the pattern, route or
  lead. So barring events never changes either.
- You never get a route with a barred event in its lead.
- The closed filter never drops a route unless you get a longer one to the same goal that contains it
  and has the same count.
- The results come in the order given above, and show the first of the events that are the same.

rules.stet and route_rules.stet state these rules, and proved.stet claims them. The proofs cover `mine`
and `mine_routes` for Text events, and the two `_with` calls for Int events. They cover any `is_same`
that keeps its three rules and has no side effects, but nothing checks that yours does.

## What's only tested
- Other types of event use the same code, and a few of them are tested.
- It isn't proved that a call ends, or that it never panics. Tests compare whole runs with brute force
  on small inputs, and with a plain miner on up to 100,000 sequences.
- Nothing is proved about time or memory. Tests show that the first results come at once from inputs
  that have far too many to list, and that routes don't wait for patterns that lead to no goal or are
  barred. They also show that small answers come quickly from funnels with no gap limit, long random
  logs, long runs of one event, and sequences that rare or barred events pad. Memory isn't tested.

## Working on the package
seqminer.stet has the calls, and search/ has the miner. Start with search/walk.stet, and then read the
overview at the top of search/shortcuts.stet. `stet prove` checks the proofs.

`stet test` runs the tests in tests/, which has a file for each subject, and the few that are beside
their modules. The folder test/ holds scripts instead. Those are whole programs that run the miner on
the largest inputs, and only `stet test --scripts` runs them.
