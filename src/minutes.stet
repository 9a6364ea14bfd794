// The forecast counts in whole minutes, as batch schedulers do.
import time

// The last minute of the year 9999, after which a time can't be written.
pub const end_of_time = time.max_millis / 60_000

// A time, in minutes since 1970.
pub type Minute = Int where 0 <= it <= end_of_time

// A length of time.
pub type Minutes = Int where 1 <= it <= end_of_time
