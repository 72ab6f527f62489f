// A Challenge puzzle's allowance is the most punches that a method for it may use.
import ./method { Step, max_punches, punch_count }
import ./paper_spec
import ./pattern { Pattern }

pub type Allowance = Int where 1 <= it <= max_punches

// What a setter is told if there's no allowance to choose.
pub const needs_fold = "Fold so that a punch makes more than one hole."

// The allowances that a setter may choose from, if these steps have made this pattern.
pub fn choices(steps: [Step], made: Pattern) -> List<Allowance> {
  claim every n: Int {
    (any it in result { it == n }) == (1 <= n <= 6 and paper_spec.punches_in(steps) <= n < made.holes.count_of(true))
  }

  all = List.filled_by(max_punches, i => Allowance(i + 1))
  all.filter(it => punch_count(steps) <= it < made.hole_count())
}

pub fn in_words(allowed: Allowance) -> Text {
  if allowed == 1 { "1 punch" } else { "Up to {allowed} punches" }
}
