// The options and inputs that several files of tests use.
import seqminer { Options }

pub const twice = Options { min_support: 2 }
pub const closed = Options { ..twice, closed_only: true }

// Returns `count` different events, which count up from `first`.
pub fn steps(count: Size, first: Int = 1) -> List<Int> { List.filled_by(count, i => first + i) }

// Returns a copy of the way for each of its steps, which lacks just that one.
pub fn each_lacking_a_step<T: Owned + Copy + Equal>(way: [T]) -> List<List<T>> {
  way.map(missing => way.filter(step => step != missing))
}

// Returns a funnel in which two visits take all the steps. Each of the others skips a different
// one, and leaves after the next.
pub fn skips(count: Size) -> List<List<Int>> {
  [steps(count), steps(count)] + List.filled_by(count - 1, i => steps(i) + [i + 2])
}
