// A method is a list of folds and punches. This says which are legal, and what holes they make.
import json { Json }
import ./paper_spec { is_legal, is_legal_start, makes_holes, may_follow, square_after }
import ./pattern { Pattern, SheetSize }
import ./sheet { Edge, Sheet }

pub const max_folds = 6
pub const max_punches = 6

// Lines and squares are counted from the top left of the sheet as it's folded at that step. The
// first square is 0, and line 1 follows it.
pub type Step = fold(edge: Edge, line: Int) | punch(x: Int, y: Int)

pub table Illegal  | reason: Str {
  no_punch         | "Punch at least one hole."
  too_many_folds   | "The paper is too thick for another fold."
  too_many_punches | "That's more punches than a method may have."
  fold_off_sheet   | "A fold has to follow a grid line inside the folded sheet."
  punch_off_sheet  | "A punch has to land on the folded sheet."
  nothing_to_punch | "There's already a hole through every layer there."
}

pub fn fold_count(steps: [Step]) -> Int { steps.count(step => step is :fold(_, _)) }
pub fn punch_count(steps: [Step]) -> Int { steps.count(step => step is :punch(_, _)) }

pub fn apply(edit paper: Sheet, step: Step) {
  claim paper.size == old paper.size
  claim succeeds == any n in 0..paper.holes.size { (old paper).square(n).allows(step) }
  claim if fails { paper == old paper }
  claim if succeeds {
    every n in 0..paper.holes.size { paper.square(n) == (old paper).square(n).after(step) }
  }

  match step {
    :fold(edge, line) => {
      if not paper.can_fold(edge, line) { fail Illegal.fold_off_sheet }
      paper.fold(edge, line)
    }
    :punch(x, y) => {
      if not (0 <= x < paper.width() and 0 <= y < paper.height()) { fail Illegal.punch_off_sheet }
      if paper.stack_at(x, y).is_pierced_through() { fail Illegal.nothing_to_punch }
      paper.punch(x, y)
    }
  }
}

// The sheet, still folded, after some or all of a method's steps.
pub fn sheet_after(size: SheetSize, steps: [Step]) -> Sheet {
  claim if succeeds { result.size == size }
  claim succeeds == is_legal_start(size, steps)
  claim if succeeds {
    every n in 0..size * size { result.square(n) == square_after(size, steps, n) }
  }

  claim if succeeds and punch_count(steps) > 0 { result.holes.has(true) }

  if fold_count(steps) > max_folds { fail Illegal.too_many_folds }
  if punch_count(steps) > max_punches { fail Illegal.too_many_punches }
  var paper = Sheet(size)
  spec var done = 0
  for step in steps {
    invariant paper.size == size
    invariant every n in 0..size * size { paper.square(n) == square_after(size, steps[..done], n) }
    invariant every i in 0..done { may_follow(size, steps[..i], steps[i]) }
    invariant if punch_count(steps[..done]) > 0 { paper.holes.has(true) }

    apply(edit paper, step)
    spec done += 1
  }

  paper
}

// Carries out a whole method, and opens the sheet.
pub fn unfold(size: SheetSize, steps: [Step]) -> Pattern {
  claim if succeeds { result.size == size }
  claim succeeds == is_legal(size, steps)
  claim if succeeds { makes_holes(size, steps, result.holes) }

  // Nobody is given a blank sheet to solve.
  claim if succeeds { result.holes.has(true) }

  if punch_count(steps) == 0 { fail Illegal.no_punch }
  sheet_after(size, steps).opened()
}

// Legal steps, with the holes that they make. No other kind can be built, saved or sent.
pub data Method { steps: List<Step>, pattern: Pattern } where makes(steps, pattern)

// Whoever may see a method may see all of it.
pub Method is Json

fn makes(steps: [Step], pattern: Pattern) -> Bool {
  (unfold(pattern.size, steps) catch _ { return false }) == pattern
}

// This covers a Method however it was built, as when it's read from the store.
pub proof fn every_method_is_true(any_method: Method) {
  claim is_legal(any_method.pattern.size, any_method.steps)
  claim makes_holes(any_method.pattern.size, any_method.steps, any_method.pattern.holes)
}

pub fn Method.new(size: SheetSize, steps: [Step]) -> Method {
  claim if succeeds { result.steps == steps and result.pattern.size == size }
  claim succeeds == is_legal(size, steps)
  claim if succeeds { makes_holes(size, steps, result.pattern.holes) }

  Method { steps, pattern: unfold(size, steps) }
}

// Only the holes matter, and not how they were made.
pub fn Method.solves(self, wanted: Pattern) -> Bool {
  claim result == (@pattern.holes == wanted.holes)

  @pattern == wanted
}

// The length of the shortest method that matches, if any does.
pub fn fewest_steps(methods: [Method], wanted: Pattern) -> Int? {
  claim (result is none) == every it in methods { it.pattern.holes != wanted.holes }
  claim if result is some(fewest) {
    (any it in methods { it.pattern.holes == wanted.holes and it.steps.size == fewest })
      and every it in methods { it.pattern.holes != wanted.holes or it.steps.size >= fewest }
  }

  methods.filter(it => it.solves(wanted)).map(it => Int(it.steps.size)).min()
}
