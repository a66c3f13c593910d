# seqminer
Finds which events tend to follow which, across many sequences: common routes to a shop's checkout,
say, or runs of alarms before a breakdown. It uses PrefixSpan, and gives each recurring pattern
once, with the exact number of sequences that contain it. Patterns are found one at a time, so you
can stop whenever you like. It can also find just the [routes to a goal](#routes-to-a-goal), and how
often they get there.

Add it to a Stet project with `stet add PATH/TO/THIS/FOLDER local/seqminer`.

```stet
import local/seqminer { Options, mine }

fn main() {
  logs: List<List<Text>> = [
    ["hot", "noisy", "leak", "stop"],
    ["hot", "leak", "stop"],
    ["noisy", "hot", "stop"],
  ]

  for pattern in mine(logs, Options { min_support: 2, min_length: 2, closed_only: true }) {
    Console.print("{pattern.count}: {pattern.events.join(" ")}")
  }
}
```
```text
2: hot leak stop
3: hot stop
2: noisy stop
```
demo/main.stet is another example, with a gap limit.

## Calls
| Call | What it does |
|-|-|
| `mine(sequences, options)` | Returns a `Miner`. Events can be of any type that can be a Map's key, such as text, integers, and your own records and variants. |
| `mine_with(sequences, options, is_same)` | The same for any other type, such as floats, or to ignore case or a timestamp. `is_same` must be reflexive, symmetric and transitive, which `==` isn't for NaN. Patterns show the first of the events that are the same. |
| `miner.next()` | Returns the next `Pattern { events, count }`, or none at the end. A `Miner` is an iterator, so `for` and `list()` work too. |

| Option | Default | Meaning |
|-|-|-|
| `min_support` | required | The fewest sequences that must contain a pattern. It's a number of sequences, from 1. |
| `min_length` | 1 | The fewest events in a pattern. |
| `max_length` | no limit | The most events in a pattern, from 1. |
| `max_gap` | no limit | The most events that a match may skip between two of the pattern's. With 0 they're adjacent. Any valid match counts, and not only the earliest. |
| `closed_only` | false | Drops a pattern exactly when a longer one, within the same limits, contains it and has the same count. |

A number outside its range panics where the `Options` are made. Check one that comes from a user
with `Positive.of(n)`, or `Gap.of(n)` for the gap, which return none if it's out of range.

- A sequence contains a pattern if it has the pattern's events in order. It counts once, however
  many matches it has. Events are never simultaneous.
- One pattern contains another if it has the other's events in order, whatever the gap limit.
- Patterns come in dictionary order, where events rank by their first appearance in the input.

## Routes to a goal
A *route* is a pattern of two or more events whose last is one of your goals. Its *lead* is the rest,
which may hold goals too. Its *lead count* is the number of all your sequences that contain the lead,
under the same gap limit, whether or not they hold a goal.

```stet
import local/seqminer { Options, mine_routes }

fn main() {
  visits: List<List<Text>> = [
    ["home", "cart", "buy"],
    ["home", "search", "cart", "buy"],
    ["home", "search"],
    ["home", "cart"],
  ]

  for route in mine_routes(visits, ["buy"], Options { min_support: 2 }, min_confidence: 60) {
    Console.print("{route.count} of {route.lead_count}: {route.events.join(" ")}")
  }
}
```
```text
2 of 3: cart buy
2 of 3: home cart buy
```
`home buy` is left out, since only 2 of the 4 visits to `home` go on to `buy`.

| Call | What it does |
|-|-|
| `mine_routes(sequences, goals, options, min_confidence, barred)` | Returns a `RouteMiner`, for the event types that `mine` takes. |
| `mine_routes_with(sequences, goals, options, is_same, min_confidence, barred)` | The same for any type, as with `mine_with`. `is_same` also decides what's a goal and what's barred. Routes show the first of the events in the sequences that are the same, however you wrote the goal. |
| `miner.next()` | Returns the next `Route { events, count, lead_count }`, or none at the end. A `RouteMiner` is an iterator too. |

- `min_confidence` is a whole percent from 0, the default, to 100. A route qualifies only if
  `100 * count >= min_confidence * lead_count`. A percent that's out of range panics at the call, so
  check one that comes from a user with `Percent.of(n)`.
- `min_support`, the length limits and `max_gap` apply to the whole route, its goal included.
- `closed_only` drops a route exactly when a longer route to the same goal contains it, has the same
  count, and itself meets every limit, `min_confidence` and `barred` included. Their lead counts may
  differ.
- No goals give no routes. A goal that's in no sequence adds none, and one given twice counts once.
- Routes come in dictionary order when read backward from the goal, where events rank by their first
  appearance in the sequences. So each goal's routes come together, whatever order you list the goals
  in, and `cart buy` comes before `home cart buy`.

### Barred events
Every buyer passes the payment page, so routes through it tell you nothing. List such events as
`barred`, and every route whose lead holds one is left out. The list is empty by default.

```stet
import local/seqminer { Options, mine_routes }

fn main() {
  visits: List<List<Text>> = [
    ["home", "cart", "pay", "buy"],
    ["home", "search", "cart", "pay", "buy"],
    ["home", "search"],
    ["home", "cart"],
  ]

  for route in mine_routes(visits, ["buy"], Options { min_support: 2 }, barred: ["pay"]) {
    Console.print("{route.count} of {route.lead_count}: {route.events.join(" ")}")
  }
}
```
```text
2 of 4: home buy
2 of 3: cart buy
2 of 3: home cart buy
```
With nothing barred, four routes through `pay` would follow those.

- Barring changes no route's count or lead count, nor the order of those that are left. A barred event
  keeps its place in a sequence, so it still counts toward `max_gap`.
- A goal may be barred, so that one breakdown isn't reported as a warning of the next. It still ends
  routes, but is in no lead.
- `closed_only` never drops a route for one that's left out, so barring can bring back a shorter
  route. Above, it gives just `home cart buy`, which `home cart pay buy` would replace if nothing were
  barred.
- A barred event that's in no sequence changes nothing, and one given twice counts once. The list's
  order doesn't matter.

## Time and memory
`mine` reads the input once and keeps its own copy, as numbers. `mine_with` compares each event with
the different ones before it, so it's slower to start if there are thousands. The miner doesn't keep
the patterns that it has returned. It keeps the matches of the branches that are waiting beside the
current pattern, which can be as large as the input for each event of that pattern. Two copies of a
sequence of 4,000 different events take 800 MB without a gap limit or `closed_only`.

If you stop early, the miner hasn't searched the branches that are waiting. But it has counted the
first event of each, and with `closed_only` it has compared those with each other, to skip branches
that can't be closed. That can take as long as reading the input once for each different frequent
event, even before the first pattern: 0.07 s for a sequence of 2,000 and its reverse, and 8 s for
20,000.

The number of patterns can be exponential, so begin with a high `min_support` or a `max_length`.
`closed_only` and a high `min_length` need extra searching, so one call of `next` can take a long
time, even if there are few patterns:
- With a gap limit, the wait can be exponential where events repeat. Two copies of a random sequence
  of 60 events of two kinds take about 10 s with `max_gap: 1` and `closed_only`, and 66 take 40 s.
- To find that a shared route falls short of `min_length`, or with `closed_only` of `max_length`, can
  take time in the fourth power of its length: about 1 s for 100 steps.

For test/large.stet's 100,000 random sequences, of 20 events on average, drawn unevenly from 200
kinds:

| Options | Patterns | All | `closed_only` |
|-|-:|-:|-:|
| `min_support: 3000` | 1,015 | 0.6 s | 0.6 s |
| `min_support: 200, max_gap: 2` | 7,973 | 0.4 s | 9 s |

Routes are searched backward from each goal, so patterns that lead to no goal aren't searched. What's
said above holds for them too, and the miner also finds and keeps the matches of their leads.
test/checkout.stet's 50,000 visits have 83,308 routes. The first takes 0.05 s, and all of them about
20 s, or 25 s with `closed_only`. Routes that barred events leave out aren't searched either, though
with `closed_only` the shorter ones that come back can take longer to count. These can be slow:
- `min_confidence` doesn't shorten the search, since a route that falls short can grow into one that
  doesn't. One call of `next` passes over every route that falls short, and there can be exponentially
  many: 4 s for the parts of a shared route of 24 steps, and twice that for each further step.
  `closed_only` skips such parts.
- With `closed_only`, a gap limit and `min_confidence` together, a part can't be skipped if its lead
  may be rarer than the longer route's by enough to matter. That's exponential too if many sequences
  stray from one long lead, each at a different step: 0.5 s for 28 steps.
- Each goal counts its own leads. 2,000 goals that follow the same two pages of 100,000 visits take 4 s.

## What's proved
The proofs are about a *whole run*, in which you call `next` until it returns none. Their limits,
including which event types they cover, are at the end of this section.

For a whole run of `mine` or `mine_with`, it's proved for any sequences and options that:
- You get every pattern that qualifies, once, and no other. A pattern qualifies if it reaches
  `min_support` and is within the length limits. With `closed_only`, there must also be no longer one
  within the same limits that contains it and has the same count.
- Each count is exactly the number of your sequences that contain the pattern. Under a gap limit,
  that takes in every valid match.
- The patterns come in dictionary order, and show the first of the events that are the same.

rules.stet says this in terms of your own sequences, and proved.stet claims it of a whole run.

For a whole run of `mine_routes` or `mine_routes_with`, it's proved for any sequences, goals, options,
`min_confidence` and barred events that:
- You get every route that qualifies, once, and no other, by the rules under "Routes to a goal".
- Each count and lead count is exactly the number of your sequences that contain the route or its lead.
  So barring events never changes either.
- You never get a route with a barred event in its lead.
- The closed filter never drops a route unless you get a longer one to the same goal that contains it
  and has the same count.
- The routes come in the order given above, and show the first of the events that are the same.

route_rules.stet says this, and proved.stet claims it too.

The proofs stop here:
- They cover `mine` and `mine_routes` for Text events, and `mine_with` and `mine_routes_with` for Int
  events. Other event types use the same code, and a few are only tested.
- They cover any `is_same` that's reflexive, symmetric and transitive, and has no side effects, such
  as logging or filling a cache. Nothing checks that yours keeps those rules.
- They cover the calls that return. It isn't proved that a call ends, or that it never panics.
  Indexes and sums that aren't proved safe are checked at run time, as are the ranges of the options
  and of `min_confidence`.
- They say nothing about time or memory.

## What's only tested
- **Stopping early is cheap.** The first patterns or routes have to come at once from inputs that have
  far too many to list, with and without gap limits, length limits and the closed filter.
- **Routes don't wait for patterns that lead to no goal,** even if there are 2^60. Nor are all the
  sequences read again for each of many goals, or for each of many events before a common lead.
- **Nor do they wait for the routes that barred events leave out,** with and without gap limits,
  length limits and the closed filter.
- **The closed filter skips the parts of a long route to a goal,** with and without a gap limit and
  `min_confidence`, apart from the slow case above.
- **The parts of a long pattern aren't tried one by one,** under a high `min_length` or the closed
  filter. That's tested for patterns among other events, with and without gap and length limits. It's
  proved that skipping loses no pattern, but not that it happens.
- **The closed filter is quick on uneven inputs:** many rare events beside a very common one, and a
  long stretch of one event before the others.
- **Runs end without a panic.** The tests compare the whole output with brute force, for every pair
  of short sequences of two kinds of event and for random inputs and options. They compare it with a
  plain miner for up to 150 random sequences, and test/large.stet does so for 100,000. It also mines
  a pattern of 200,000 events. Routes are tested in each of those ways too. So are barred events, but on
  test/checkout.stet's 50,000 visits at the largest, and not on a long route.
