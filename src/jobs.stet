// What an administrator asks to have run.
import ./commands { Ending, Words }
import ./times { Micros }

// `limit` is how long it may keep the lock before it's stopped.
pub data Job { words: Words, limit: Micros? }

pub type Finish = ended(Ending) | reached_limit
