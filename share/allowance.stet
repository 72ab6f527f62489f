// A Challenge puzzle's allowance is the most punches that a method for it may use.
import ./method { max_punches }

pub type Allowance = Int where 1 <= it <= max_punches

// What a setter is told if there's no allowance to choose.
pub const needs_fold = "Fold so that a punch makes more than one hole."

pub fn in_words(allowed: Allowance) -> Text {
  if allowed == 1 { "1 punch" } else { "Up to {allowed} punches" }
}
