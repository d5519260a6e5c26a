// The numbers and words that the server and the page both need.

pub const free_days_to_answer = 3
pub const strikes_to_go_out = 5
pub const max_saved_turns = 5
pub const max_running_feats = 3

// How far ahead a day can be marked. With no limit, a deadline could be put off for good.
pub const max_days_ahead = 366

// How far a roster can be moved at once, either way.
pub const max_days_moved = 28

// Why someone isn't free on a day.
pub table Reason | label: Str {
  work           | "Work"
  exam           | "Exam"
  other          | "Other"
}
