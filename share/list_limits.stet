// The limits on a timber list. The claims that a list keeps to them have the numbers written out.
pub const most_bytes = 500_000
pub const most_timbers = 400
pub const most_lifts = 30

// In characters. A lift's name has the same limit as a timber's.
pub const longest_mark = 8
pub const longest_name = 40

// In inches.
pub const thickest = 36       // A timber's width or depth.
pub const furthest = 2400     // An end's x, y or z, on either side of 0.
pub const longest_reach = 24  // From a tenoned end to the timber that it goes into.
