// Finds the ordered patterns that recur across sequences of events, by PrefixSpan.

pub module
