# Reviews

## 2027-01-06, at 65e0d0c
I found no wrong answer and no panic, but two inputs that take minutes where a second would do. Times
are from `stet build` of a project that imports the package, with up to four runs sharing four cores.

### Bug 1: `closed_only` takes exponential time if some sequences skip a step and then end
**Input.** Two sequences are the whole way `1 2 … n`. For each i from 0 to n - 2, another has the
first i steps and then just step i + 2, like a visitor who skips a page and leaves. For n = 5 that's
`1 2 3 4 5; 1 2 3 4 5; 2; 1 3; 1 2 4; 1 2 3 5`. Call `mine` with
`Options { min_support: 2, closed_only: true }`, and take all the patterns.

**Right answer.** The 2n - 3 closed patterns, within seconds. There's no gap or length limit and no
event repeats, so it's none of the waits that README.md lists and the owner accepted. README.md says
that under the closed filter "the parts of a long pattern aren't tried one by one". SPEC.md allows
long waits, but a short Python version of the usual closed miner, BIDE, needs 0.25 s for n = 40.

**What it did.** n = 24 took 2 s, 28 took 16 s, and 32 took 120 s for 61 patterns. I stopped n = 40
after 5 minutes.
- Routes do the same. With each sequence reversed and a goal added at its end, n = 32 took 140 s.
- n = 40 also ran for over a minute with a `max_gap` of 1 or 2, but took 0.03 s with 0.
- An ordinary funnel meets it sooner. Take 2,000 visits that follow one way from its first step, and
  leave after each step with a chance of 4%. One in five of those who leave after step k sees step
  k + 2 last. With `min_support: 100` and `closed_only`, 20 steps took 23 s, and 25 took 255 s for 48
  patterns (BIDE: 0.09 s). I stopped 30 steps after 5 minutes. Without the skips, they take 0.04 s.

### Bug 2: a `min_length` that's out of reach takes exponential time, even if only barred events reach it
**Input.** One sequence has the steps `1 2 … n`, and n others each lack a different step. Each begins
with n `tick` events and ends with `stop`. Call `mine_routes` with the goal `stop`, `tick` barred, and
`Options { min_support: 2, min_length: n + 2 }`.

**Right answer.** No routes, at once, since no sequence has n + 2 events that a route may use. That
takes under 0.01 s if the ticks are deleted from the input, and with nothing barred the first route
comes in 0.01 s. README.md gives "the fourth power of its length: about 1 s for 100 steps" for finding
that a shared route falls short of `min_length`.

**What it did.** The first `next` returned none after 2 s for n = 20, 40 s for 24, and 175 s for 26.
- `mine` can be as slow, with nothing barred. Give each of bug 1's sequences n more events at its end,
  of a kind that no other has, and use `Options { min_support: 2, min_length: n + 1 }`. Finding no
  patterns took 3 s for n = 28, 25 s for 32, and 200 s for 36.

### For the owner to decide
README.md or NOTES.md names these gaps, and the owner has accepted them. The first two are worse than
README.md says.
- **`closed_only` with a gap limit, where events repeat.** README.md gives about 10 s for two copies of
  60 random events of two kinds, with `max_gap: 1`. Six such sequences took 3, 18, 57, 79, 191 and over
  200 s. The last was `001011110010110110010000101001101001101001011011110101101101`.
- **That wait doesn't need repeats.** Take `z; 1 2 3 4 … 2n a b c z y; 2 1 4 3 … 2n 2n-1 d e f z y`, with
  `min_support: 2`, `max_gap: 2` and `closed_only`. The first two patterns took 9 s for n = 24, and over
  a minute for 28, so stopping early isn't cheap there.
- **`min_confidence`.** Two buyers and one other visitor who share 26 steps took 16 s to give no routes
  at 100 percent, as documented.
- **Memory.** The first 4,000 patterns of two copies of 4,000 different events took about 1 GB.
- **A sameness that breaks its rules** gives wrong answers with no warning, and lets barred events
  through. With `==`, `NaN 1; NaN 1`, the goal 1, a threshold of 1 and NaN barred, `NaN 1` comes twice.
  With "within 0.5", `1 9; 1.4 9`, the goal 9 and 1.8 barred, `1 9` is counted in both sequences.

### What else I tried
- 40,000 small random cases of all four calls agreed with a brute force of my own, in events, counts
  and order. They had many ties, empty sequences, limits at the largest Int, a sameness other than `==`,
  and goals and barred events that were repeated, absent or both at once.
- README.md's three examples print what it shows. Empty and accented text, records, variants,
  optionals and lists all work as events.
- These took at most about 5 s: barred noise between 40 steps under gap and length limits, a barred
  goal that repeats, a run of 10,000 of one event, and every prefix or suffix of 200 steps.
- I read the whole-run claims against README.md, and found no rule that they leave out. They don't
  cover an `is_same` that has side effects, which README.md didn't say.

## 2027-01-06, at c800823
The last review tried short sequences built to be hard, so this one tried long logs, large ordinary
inputs, and the package as a dependency. I found no wrong answer and no panic, but two more inputs
that take minutes where a second or two would do. The code hasn't changed, so bugs 1 and 2 are still
open. Times were taken as above. Random inputs are in Python, each with a new `r = random.Random(1)`
unless another seed is given.

### Bug 3: `closed_only` with a gap limit takes minutes on ordinary long logs, even with a gap of 0
**Input.** 20 logs of 10,000 alarms of 100 kinds:
`[[r.randrange(100) for _ in range(10000)] for _ in range(20)]`. Call `mine` with
`Options { min_support: 10, max_gap: 0, closed_only: true }`, and take all the patterns.

**Right answer.** 9,322 patterns, within a second or so. Without `closed_only` the miner gives 9,326
in 0.04 s, and a few lines of Python drop the other four in 0.09 s. SPEC.md allows long waits between
results, but no single wait is the trouble here, and nothing is exponential. The worst that README.md
shows for random sequences is 9 s against 0.4 s, on ten times as many events.

**What it did.** It gave the right patterns in 166 s, about 4,000 times as long as without the filter.
- A `max_length`, which README.md advises, doesn't help: 144 s with a limit of 3.
- With `min_support: 2` I stopped it after 500 s. All 26,873 patterns take 0.02 s without the filter.
- No event has to repeat, so this isn't the wait that the owner accepted. Take
  `[r.sample(range(1000), 1000) for _ in range(400)]`, with `min_support: 2` and `max_gap: 0`. The
  62,222 closed patterns took 330 s, and all 62,350 took 0.06 s. Half as many sequences took 51 s.
- Routes to one goal in those 20 logs took about 0.1 s.

### Bug 4: the first closed pattern takes minutes if sequences share a long run of one event
**Input.** Two sequences each have 100,000 `tick` events and then `stop`, like two logs of a heartbeat.
Call `mine` with `Options { min_support: 2, closed_only: true }`, and call `next` once.

**Right answer.** The whole sequence, with a count of 2, within seconds. A short Python closed miner,
written for a threshold of all the sequences, takes 1.7 s. There's no gap or length limit and there
are just two kinds of event, so it's none of the waits that README.md lists.

**What it did.** It gave that pattern after 110 s. 50,000 ticks took 27 s, so the time grows with the
square of the run, which the last review's 10,000 was too short to show. It took 113 s with
`max_gap: 0`, and `mine_routes` with the goal `stop` took 121 s. With `tick` barred it ends at once.

### For the owner to decide
- **The accepted wait for `closed_only` with a gap limit needs few repeats.** README.md's example has
  two kinds of event, but one log of 100 kinds that's given twice is enough. With the seed 3, take two
  copies of `[r.randrange(100) for _ in range(500)]`, `min_support: 2` and `max_gap: 2`. I stopped it
  after 70 s, where 200 events took 0.2 s. The answer is one pattern, the log itself.
- **A long log that's given twice is slow with no gap limit too.** The same with 100,000 events took
  76 s. README.md doesn't list that wait, but my Python miner took 51 s, so I don't call it a bug.

### What else I tried
- A program that adds the package passes `stet release`, with no grants. Bytes, characters, the least
  and greatest Int, decimals, durations, empty records, sets, frozen values and the two zeros of a float
  all work as events. So does an `is_same` that counts its calls.
- A miner outlives its input, keeps returning none after its end, and runs in four tasks that each
  have their own. `Positive.of`, `Gap.of` and `Percent.of` work from the importing program.
- On 200,000 shop visits over 5,000 pages, 24 mixes of patterns, routes, barred events, gap and length
  limits, confidence and the closed filter each took at most about 4 s. So did 500,000 different Int
  events that differ only in their high bits, with a `max_length` of 1.
- Against the code from before barred events (f0154b2), on those visits: closed routes under a gap
  limit and a least confidence came out the same, in the same order, and three calls took about as long.
- Three of bug 3's answers, of up to 26,686 patterns, agreed with my own closed filter over the
  miner's unfiltered patterns.
