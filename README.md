# seqminer
Finds which events tend to follow which, across many sequences: common routes to a shop's checkout,
say, or runs of alarms before a breakdown. It uses PrefixSpan, and gives each recurring pattern
once, with the exact number of sequences that contain it. Patterns are found one at a time, so you
can stop whenever you like. It can also find just the [routes to a goal](#routes-to-a-goal), and how
often they get there.

Add it to a Stet project with `stet add PATH/TO/THIS/FOLDER local/seqminer`.

```stet
import local/seqminer { Options, mine }

fn main() {
  logs: List<List<Text>> = [
    ["hot", "noisy", "leak", "stop"],
    ["hot", "leak", "stop"],
    ["noisy", "hot", "stop"],
  ]

  for pattern in mine(logs, Options { min_support: 2, min_length: 2, closed_only: true }) {
    Console.print("{pattern.count}: {pattern.events.join(" ")}")
  }
}
```
```text
2: hot leak stop
3: hot stop
2: noisy stop
```
demo/main.stet is another example, with a gap limit.

## Calls
| Call | What it does |
|-|-|
| `mine(sequences, options)` | Returns a `Miner`. Events can be of any type that can be a Map's key, such as text, integers, and your own records and variants. |
| `mine_with(sequences, options, is_same)` | The same for any other type, such as floats, or to ignore case or a timestamp. `is_same` must be reflexive, symmetric and transitive, which `==` isn't for NaN. Patterns show the first of the events that are the same. |
| `miner.next()` | Returns the next `Pattern { events, count }`, or none at the end. A `Miner` is an iterator, so `for` and `list()` work too. |

| Option | Default | Meaning |
|-|-|-|
| `min_support` | required | The fewest sequences that must contain a pattern. It's a number of sequences, from 1. |
| `min_length` | 1 | The fewest events in a pattern. |
| `max_length` | no limit | The most events in a pattern, from 1. |
| `max_gap` | no limit | The most events that a match may skip between two of the pattern's. With 0 they're adjacent. Any valid match counts, and not only the earliest. |
| `closed_only` | false | Drops a pattern exactly when a longer one, within the same limits, contains it and has the same count. |

A number outside its range panics where the `Options` are made. Check one that comes from a user
with `Positive.of(n)`, or `Gap.of(n)` for the gap, which return none if it's out of range.

- A sequence contains a pattern if it has the pattern's events in order. It counts once, however
  many matches it has. Events are never simultaneous.
- One pattern contains another if it has the other's events in order, whatever the gap limit.
- Patterns come in dictionary order, where events rank by their first appearance in the input.

## Routes to a goal
A *route* is a pattern of two or more events whose last is one of your goals. Its *lead* is the rest,
which may hold goals too. Its *lead count* is the number of all your sequences that contain the lead,
under the same gap limit, whether or not they hold a goal.

```stet
import local/seqminer { Options, mine_routes }

fn main() {
  visits: List<List<Text>> = [
    ["home", "cart", "buy"],
    ["home", "search", "cart", "buy"],
    ["home", "search"],
    ["home", "cart"],
  ]

  for route in mine_routes(visits, ["buy"], Options { min_support: 2 }, min_confidence: 60) {
    Console.print("{route.count} of {route.lead_count}: {route.events.join(" ")}")
  }
}
```
```text
2 of 3: cart buy
2 of 3: home cart buy
```
`home buy` is left out, since only 2 of the 4 visits to `home` go on to `buy`.

| Call | What it does |
|-|-|
| `mine_routes(sequences, goals, options, min_confidence, barred)` | Returns a `RouteMiner`, for the event types that `mine` takes. |
| `mine_routes_with(sequences, goals, options, is_same, min_confidence, barred)` | The same for any type, as with `mine_with`. `is_same` also decides what's a goal and what's barred. Routes show the first of the events in the sequences that are the same, however you wrote the goal. |
| `miner.next()` | Returns the next `Route { events, count, lead_count }`, or none at the end. A `RouteMiner` is an iterator too. |

- `min_confidence` is a whole percent from 0, the default, to 100. A route qualifies only if
  `100 * count >= min_confidence * lead_count`. A percent that's out of range panics at the call, so
  check one that comes from a user with `Percent.of(n)`.
- `min_support`, the length limits and `max_gap` apply to the whole route, its goal included.
- `closed_only` drops a route exactly when a longer route to the same goal contains it, has the same
  count, and itself meets every limit, `min_confidence` and `barred` included. Their lead counts may
  differ.
- No goals give no routes. A goal that's in no sequence adds none, and one given twice counts once.
- Routes come in dictionary order when read backward from the goal, where events rank by their first
  appearance in the sequences. So each goal's routes come together, whatever order you list the goals
  in, and `cart buy` comes before `home cart buy`.

### Barred events
Every buyer passes the payment page, so routes through it tell you nothing. List such events as
`barred`, and every route whose lead holds one is left out. The list is empty by default.

```stet
import local/seqminer { Options, mine_routes }

fn main() {
  visits: List<List<Text>> = [
    ["home", "cart", "pay", "buy"],
    ["home", "search", "cart", "pay", "buy"],
    ["home", "search"],
    ["home", "cart"],
  ]

  for route in mine_routes(visits, ["buy"], Options { min_support: 2 }, barred: ["pay"]) {
    Console.print("{route.count} of {route.lead_count}: {route.events.join(" ")}")
  }
}
```
```text
2 of 4: home buy
2 of 3: cart buy
2 of 3: home cart buy
```
With nothing barred, four routes through `pay` would follow those.

- Barring changes no route's count or lead count, nor the order of those that are left. A barred event
  keeps its place in a sequence, so it still counts toward `max_gap`.
- A goal may be barred, so that one breakdown isn't reported as a warning of the next. It still ends
  routes, but is in no lead.
- `closed_only` never drops a route for one that's left out, so barring can bring back a shorter
  route. Above, it gives just `home cart buy`, which `home cart pay buy` would replace if nothing were
  barred.
- A barred event that's in no sequence changes nothing, and one given twice counts once. The list's
  order doesn't matter.

## Time and memory
`mine` reads the input once and keeps its own copy, as numbers. `mine_with` compares each event with
the different ones before it, so it's slower to start if there are thousands. The miner keeps the
matches of the branches that are waiting beside the current pattern, which can be as large as the
input for each event of that pattern. Two copies of a sequence of 4,000 different events take about
1 GB without a gap limit or `closed_only`.

If you stop early, the miner hasn't searched the branches that are waiting. But it has counted the
first event of each, and with `closed_only` it has compared those with each other, to skip branches
that can't be closed. That can take as long as reading the input once for each different frequent
event, even before the first pattern: 0.1 s for a sequence of 2,000 and its reverse, and over 10 s for
20,000.

The miner keeps no patterns, unless you give both `closed_only` and a gap limit. Then, once the filter's
searches have cost several readings of the input, it lists patterns ahead and looks there first. Where
that list doesn't help, it can about double the time, and it can take 1 GB, or more if the input has
millions of events.

| Input | Options | Patterns | All | `closed_only` |
|-|-|-:|-:|-:|
| test/helpers.stet's 100,000 random sequences, of 20 events on average, drawn unevenly from 200 kinds | `min_support: 3000` | 1,015 | 1 s | 1 s |
| The same | `min_support: 200, max_gap: 2` | 7,973 | 0.7 s | 6 s |
| 20 random logs of 10,000 events, of 100 kinds | `min_support: 10, max_gap: 0` | 9,367 | 0.03 s | 0.3 s |
| The same | `min_support: 2, max_gap: 1` | 202,835 | 0.1 s | 1 s |

### What can be slow
The number of patterns can be exponential, and `closed_only` and a high `min_length` need extra
searching. So one call of `next` can take minutes or far longer, even if the input and the answer are
small, and there's no way to limit its work. The times below are for `min_support: 2` unless they say
otherwise.

**`closed_only` with a gap limit above 0** can take exponential time wherever sequences share a long
stretch, even if they're copies, and even if no event repeats. Each of these takes over a minute:
- Two copies of `001011110010110110010000101001101001101001011011110101101101`, one event to a digit,
  with `max_gap: 1`.
- Two copies of a random log of 500 events of 100 kinds, with `max_gap: 2`.
- Just the first two patterns of `z; 1 2 3 4 … 55 56 a b c z y; 2 1 4 3 … 56 55 d e f z y`, with
  `max_gap: 2`. So stopping early needn't help.
- A funnel of 40 steps, where at each step a visitor skips the next page and then leaves, with
  `max_gap: 1` or 2. With 1, 28 steps take about 10 s.

Each of them ends at once with `max_gap: 0`, or with `max_length: 5`. The copies and the funnel also do
with no gap limit, so leave the limit out rather than give a very large one.

**`closed_only` with any gap limit, or none,** can be slow on these:
- Sequences that have very many long patterns in common by chance. With no gap limit, three random logs
  of 300 events of 30 kinds take over a minute to give their first pattern. Give a small `max_gap` or
  `max_length`.
- A very long stretch that sequences share, other than a run of one event, which can take time in the
  square of its length or more. With `max_gap: 0`, two copies of a random log of 5,000 events take 10 s.
  With no gap limit, exact copies are quick even at 100,000 events. But if each has other events of
  its own mixed in, 20,000 take 5 s, and 100,000 over a minute. Cut such logs into shorter sequences,
  or give a small `max_length`.
- A funnel of hundreds of steps. With no gap limit, the one above takes 0.3 s for 200 steps, and 3 s for
  500.
- A `max_length` that's well short of a stretch that sequences share. Every frequent pattern of just
  that length is closed, so the funnel of 40 steps has nearly 4 million with `max_length: 6`.
- Under a gap limit, very many patterns that have the same count, since the filter compares those with
  each other. 20 random logs of 10,000 events of two kinds take 10 s with `max_gap: 0`, and 1 s if
  `min_support` is 10. With ten kinds and `max_gap: 1` there are 6 million patterns, and the filter
  takes over a minute. Raise `min_support`.

**A high `min_length`** is quick to rule out if too few sequences have that many events that a pattern
could use, which leaves out barred events and those below `min_support`. Otherwise it has to be
searched for, and with `closed_only` so may a high `max_length`:
- That can take exponential time. If each of 40 sequences lacks a different one of 40 steps, it takes
  over a minute to find no patterns with `min_support: 20` and `min_length: 30`.
- If two sequences share 70 steps, and then take 70 others in opposite orders, it takes 10 s to find
  that nothing reaches a length of 72.

For your own input, begin with a high `min_support` and a small `max_length`, without `closed_only` or
`min_length`, and loosen one limit at a time.

### Routes
Routes are searched backward from each goal, so patterns that lead to no goal aren't searched. What's
said above holds for them too, and the miner also finds and keeps the matches of their leads.
test/checkout.stet's 50,000 visits have 83,308 routes. The first takes 0.05 s, and all of them about
20 s, or 25 s with `closed_only`. Routes that barred events leave out aren't searched either, though
with `closed_only` the shorter ones that come back can take longer to count. These can be slow:
- `min_confidence` doesn't shorten the search, since a route that falls short can grow into one that
  doesn't. One call of `next` passes over every route that falls short, and there can be exponentially
  many: 4 s for the parts of a shared route of 24 steps, and twice that for each further step.
  `closed_only` skips such parts.
- With `closed_only`, a gap limit and `min_confidence` together, a part can't be skipped if its lead
  may be rarer than the longer route's by enough to matter. That's exponential too if many sequences
  stray from one long lead, each at a different step: about 1 s for 28 steps.
- Each goal counts its own leads. 2,000 goals that follow the same two pages of 100,000 visits take 4 s.

## What's proved
The proofs are about a *whole run*, in which you call `next` until it returns none. Their limits,
including which event types they cover, are at the end of this section.

For a whole run of `mine` or `mine_with`, it's proved for any sequences and options that:
- You get every pattern that qualifies, once, and no other. A pattern qualifies if it reaches
  `min_support` and is within the length limits. With `closed_only`, there must also be no longer one
  within the same limits that contains it and has the same count.
- Each count is exactly the number of your sequences that contain the pattern. Under a gap limit,
  that takes in every valid match.
- The patterns come in dictionary order, and show the first of the events that are the same.

rules.stet says this in terms of your own sequences, and proved.stet claims it of a whole run.

For a whole run of `mine_routes` or `mine_routes_with`, it's proved for any sequences, goals, options,
`min_confidence` and barred events that:
- You get every route that qualifies, once, and no other, by the rules under "Routes to a goal".
- Each count and lead count is exactly the number of your sequences that contain the route or its lead.
  So barring events never changes either.
- You never get a route with a barred event in its lead.
- The closed filter never drops a route unless you get a longer one to the same goal that contains it
  and has the same count.
- The routes come in the order given above, and show the first of the events that are the same.

route_rules.stet says this, and proved.stet claims it too.

The proofs stop here:
- They cover `mine` and `mine_routes` for Text events, and `mine_with` and `mine_routes_with` for Int
  events. Other event types use the same code, and a few are only tested.
- They cover any `is_same` that's reflexive, symmetric and transitive, and has no side effects, such
  as logging or filling a cache. Nothing checks that yours keeps those rules.
- They cover the calls that return. It isn't proved that a call ends, or that it never panics.
  Indexes and sums that aren't proved safe are checked at run time, as are the ranges of the options
  and of `min_confidence`.
- They say nothing about time or memory.

## What's only tested
- **Stopping early is cheap.** The first patterns or routes have to come at once from inputs that have
  far too many to list, with and without gap limits, length limits and the closed filter.
- **Routes don't wait for patterns that lead to no goal,** even if there are 2^60. Nor are all the
  sequences read again for each of many goals, or for each of many events before a common lead.
- **Nor do they wait for the routes that barred events leave out,** with and without gap limits,
  length limits and the closed filter.
- **The closed filter skips the parts of a long route to a goal,** with and without a gap limit and
  `min_confidence`, apart from the slow case above.
- **The parts of a long pattern aren't tried one by one,** under a high `min_length` or the closed
  filter. That's tested for patterns among other events, with and without gap and length limits, and
  with no gap limit for funnels whose visitors skip a page and leave. It's proved that skipping loses
  no pattern, but not that it happens.
- **Barred and rare events don't make a high `min_length` slow,** whether they come before the other
  events, after them or among them.
- **The closed filter is quick on long random logs under a gap limit,** for patterns and routes, and
  even if there are far too many other patterns to list.
- **A long run of one event costs little,** with and without gap and length limits, up to 120,000
  events.
- **The closed filter is quick on uneven inputs:** many rare events beside a very common one, and a
  long stretch of one event before the others.
- **Runs end without a panic.** The tests compare the whole output with brute force, for every pair
  of short sequences of two kinds of event and for random inputs and options. They compare it with a
  plain miner for up to 150 random sequences, and the scripts in test/ do so for 100,000. They also mine
  a pattern of 200,000 events. Routes are tested in each of those ways too. So are barred events, but on
  test/checkout.stet's 50,000 visits at the largest, and not on a long route.
