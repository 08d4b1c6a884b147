// What it takes to retire a habit. The server applies these, and the page draws and explains them.
pub const lessons_needed = 3
pub const listeners_needed = 2
