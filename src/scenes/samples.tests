// Sample methods, for a sheet of 4 by 4.
import ../../share/method { Step }

// ## Ways to make a hole in each corner
// The number that ends a name counts the steps.

// These take two folds and one punch.
pub const corners_in_3: List<Step> = [:fold(:left, 2), :fold(:top, 2), :punch(1, 1)]
pub const mirrored_corners_in_3: List<Step> = [:fold(:right, 2), :fold(:bottom, 2), :punch(0, 0)]

// What a player presses to take the first of those.
pub const presses_for_corners_in_3: List<Str> = [
  "Fold 2 columns from the left",
  "Fold 2 rows from the top",
  "Punch column 2, row 2",
]

pub const two_punch_corners_in_3: List<Step> = [:fold(:left, 2), :punch(1, 0), :punch(1, 3)]

pub const two_punch_corners_in_4: List<Step> = [
  :fold(:left, 2), :punch(1, 0), :fold(:top, 2), :punch(1, 1),
]

// This takes three punches.
pub const corners_in_4: List<Step> = [:punch(0, 0), :punch(3, 0), :fold(:left, 2), :punch(1, 3)]

// This takes four punches and no fold, so no allowance lets it in.
pub const flat_corners: List<Step> = [:punch(0, 0), :punch(3, 0), :punch(0, 3), :punch(3, 3)]

// ## Ways to miss them

pub fn one_punch(x: Int, y: Int = 0) -> List<Step> { [:punch(x, y)] }

pub const miss: List<Step> = one_punch(0)
