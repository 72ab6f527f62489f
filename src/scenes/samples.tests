// Sample methods, for a sheet of 4 by 4.
import ../../share/method { Step }

// Each of these makes a hole in every corner of a sheet of 4 by 4.
pub const corners_in_3: List<Step> = [:fold(:right, 2), :fold(:bottom, 2), :punch(0, 0)]
pub const corners_in_4: List<Step> = [:punch(0, 0), :punch(3, 0), :fold(:left, 2), :punch(1, 3)]

// Methods A to D each make the four corner holes of a sheet of 4 by 4, and M misses them.
pub const method_a: List<Step> = [:fold(:left, 2), :fold(:top, 2), :punch(1, 1)]
pub const method_b: List<Step> = [:fold(:left, 2), :punch(1, 0), :punch(1, 3)]
pub const method_c: List<Step> = [:punch(0, 0), :punch(3, 0), :punch(0, 3), :punch(3, 3)]
pub const method_d: List<Step> = [:fold(:left, 2), :punch(1, 0), :fold(:top, 2), :punch(1, 1)]
pub const method_m: List<Step> = [:punch(0, 0)]

pub fn one_punch(x: Int, y: Int = 0) -> List<Step> { [:punch(x, y)] }
