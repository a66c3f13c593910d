// What the caller asks of routes, beyond the options.
//
// Routes are mined from the sequences reversed, so the search sees each as a pattern that starts
// with its goal. Starting only from goals, it then never meets a pattern that leads to none.
// A route's lead is then all but its first event, and grows by the same events as the route does.
import ./options { Percent }

// `is_goal` has an item for each event's number.
pub data Goals { is_goal: List<Bool>, min_confidence: Percent }
