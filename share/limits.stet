// The longest delay that the leader can ask for at once, in calendar days.
pub const max_extra_days = 21
