// A Challenge puzzle's allowance is the most punches that a method for it may use.
import ./method { Method, Step, max_punches, punch_count }
import ./paper_spec { holes_made, punches_in, square_after }
import ./pattern { Pattern, SheetSize }

pub type Allowance = Int where 1 <= it <= max_punches

// What a setter is told if there's no allowance to choose.
pub const needs_fold = "Fold so that a punch makes more than one hole."

// The allowances that a setter may choose from, if these steps have made this pattern.
pub fn choices(steps: [Step], made: Pattern) -> List<Allowance> {
  claim every n: Int {
    (any it in result { it == n })
      == (1 <= n <= 6 and punches_in(steps) <= n < made.holes.count_of(true))
  }

  all = List.filled_by(max_punches, i => Allowance(i + 1))
  all.filter(it => punch_count(steps) <= it < made.hole_count())
}

pub fn in_words(allowed: Allowance) -> Text {
  if allowed == 1 { "1 punch" } else { "Up to {allowed} punches" }
}

// Nobody can copy a puzzle onto the flat sheet, if it has more holes than its allowance.
pub proof fn match_takes_a_fold(wanted: Pattern, allowed: Allowance, attempt: Method) {
  require allowed < wanted.hole_count()
  require attempt.solves(wanted) and punch_count(attempt.steps) <= allowed
  claim any step in attempt.steps { step is :fold(_, _) }

  if every step in attempt.steps { step is :punch(_, _) } {
    flat_punch_makes_one_hole(attempt.pattern.size, attempt.steps)
  }
}

proof fn flat_punch_makes_one_hole(size: SheetSize, steps: [Step]) {
  require every step in steps { step is :punch(_, _) }
  claim every n in 0..size * size {
    square_after(size, steps, n).x == n % size and square_after(size, steps, n).y == n / size
  }

  claim holes_made(size, steps) <= punches_in(steps)

  if steps.last() is some(:punch(x, y)) {
    earlier = steps[..steps.size - 1]
    flat_punch_makes_one_hole(size, earlier)
    squares = range_list(0, size * size)
    prove every n in squares {
      if square_after(size, steps, n).is_hole {
        square_after(size, earlier, n).is_hole or n == y * size + x
      }
    }

    prove holes_made(size, steps)
      <= holes_made(size, earlier) + squares.count(n => n == y * size + x)
  }
}
