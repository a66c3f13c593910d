// What the caller asks of routes, beyond the options.
//
// Routes are mined from the sequences reversed, so the search sees each as a pattern that starts
// with its goal. Starting only from goals, it then never meets a pattern that leads to none.
// A route's lead is then all but its first event, and grows by the same events as the route does.
//
// After its goal, the search never takes a barred event. So it meets no route that's left out,
// either as an answer or as a longer one for the closed filter. The events stay in the sequences,
// where they count toward gaps.
import ./options { Percent }

// Each list has an item for each event's number.
pub data Goals { is_goal: List<Bool>, is_barred: List<Bool>, min_confidence: Percent }
