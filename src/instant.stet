// Puts a world's events in order, even those that have the same date.
//
// A date begins with its step, in which animals are born and die, and species arise and die out.
// Whatever the user does comes after that step and before the next, and has the same date. So a
// species that was wiped out was still alive at the end of the step that dates it.
import ./creature { Step }

pub data Instant { date: Step, is_after_step: Bool }

Instant is Ordered

pub fn in_step(date: Step) -> Instant { Instant { date, is_after_step: false } }

// When the user turns dials and wipes out species. Their order within it isn't recorded.
pub fn after_step(date: Step) -> Instant { Instant { date, is_after_step: true } }

expect in_step(7) < after_step(7) and after_step(7) < in_step(8)
