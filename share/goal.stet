// What it takes to retire a habit. The server applies these, and the page draws and explains them.
pub const lessons_needed = 3
pub const listeners_needed = 2

// A learner works on a few habits at a time, whatever their level, so each has as much to win.
pub const max_at_large = 5
