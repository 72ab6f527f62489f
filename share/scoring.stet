// What a puzzle is worth. The server adds these up, and the page explains them.
pub const points_for_match = 2
pub const points_for_shortest = 1
