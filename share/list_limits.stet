// How large a timber list may be.
pub const most_bytes = 500_000
pub const most_timbers = 400
pub const most_lifts = 30
