// The topics that a game is on.
import ./belief { Belief }

// Their order makes no difference, and nor does a repeat.
pub type Choice = List<Belief> where not it.is_empty()
