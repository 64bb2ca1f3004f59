// The quantities that every module uses.

pub const max_time = 1 << 53  // in the year 2255

// Microseconds since 1970, on the clock that the scanners and the winder share.
pub type Time = Int where 0 <= it <= max_time

pub type ScannerId = Int where 0 <= it <= 63

// A place on the sheet, in micrometers from the paper that was at the reel when the track began.
pub type Position = Int
