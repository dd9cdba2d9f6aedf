// The deli's hours as they're saved, and what they say about a moment.
import ../share/week { Pace, Week }

// `zone` is a name such as America/New_York.
pub data Schedule { zone: Text, week: Week, pace: Pace }
