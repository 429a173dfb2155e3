// The longest delay that the leader can ask for at once, in calendar days.
pub const max_extra_days = 21

// A chart that's longer than this is too tight to show the days on which the crew is off.
pub const days_to_shade = 120

// How many finds the leader's must-save list can have.
pub const max_listed = 20
