// What a puzzle is worth. The server adds these up, and the page explains them.
pub const points_for_match = 2
pub const points_for_shortest = 1

// In a Challenge round, these take the place of a setter's points for matching their own puzzle.
// Which they get goes by those who tried it, and they get neither if nobody matched it.
pub const points_if_all_match = 1
pub const points_if_some_match = 2
