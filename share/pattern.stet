// The holes in a sheet that's been opened out, and how they compare with a puzzle's.

// How many squares a sheet has along each edge.
pub type SheetSize = Int where it is 4 | 6 | 8, "A sheet is 4, 6 or 8 squares wide."

// `holes` says whether each square is pierced, row by row from the top left.
pub data Pattern { size: SheetSize, holes: List<Bool> } where holes.size == size * size

pub fn Pattern.hole_count(self) -> Int { @holes.count(is_hole => is_hole) }

// What an attempt did at one square.
pub type Mark = blank | matched | missing | extra

table mark(is_wanted: Bool, is_made: Bool) -> Mark {
  true  | true  => :matched
  true  | false => :missing
  false | true  => :extra
  false | false => :blank
}

// Marks each square of an attempt's pattern against the puzzle's.
pub fn compare(wanted: Pattern, made: Pattern) -> List<Mark> {
  require wanted.size == made.size
  claim result.size == wanted.holes.size
  claim every i in 0..result.size {
    (result[i] is :missing) == (wanted.holes[i] and not made.holes[i])
      and (result[i] is :extra) == (made.holes[i] and not wanted.holes[i])
      and (result[i] is :matched) == (made.holes[i] and wanted.holes[i])
  }

  // Nobody is told that they've missed without being shown where.
  claim (made.holes == wanted.holes) == every i in 0..result.size { result[i] is :blank | :matched }

  List.filled_by(wanted.holes.size, i => mark(wanted.holes[i], made.holes[i]))
}
