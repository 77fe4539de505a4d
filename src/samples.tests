// Helpers that the tests share.
import time
import ./calendar { Day, Days }

pub fn day(text: Str) -> Day {
  (time.Date.read(text) else panic("that's a date")).day_number()
}

// Both days are included.
pub fn days(first: Str, last: Str) -> Days { Days { from: day(first), until: day(last) + 1 } }
