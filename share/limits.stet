// The limits on a round, which the server holds and the page explains.
pub const max_players = 30
pub const max_puzzles_each = 3

// How many rounds an account may start in any 24 hours.
pub const max_daily_rounds = 20
