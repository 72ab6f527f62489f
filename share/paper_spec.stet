// What folding and punching mean, for the claims in sheet.stet and method.stet. None of this runs.
//
// It follows one square of the paper at a time, and shares no code with Sheet. Keep it that way, or
// one slip could change both.
import ./method { Step }
import ./sheet { Edge }

// One square of the paper, which lies at `x` and `y` in a folded sheet of this width and height.
pub spec data Square { x: Int, y: Int, width: Int, height: Int, is_hole: Bool }

// Squares are numbered row by row, from the top left of the flat sheet.
pub spec fn flat_square(size: Int, number: Int) -> Square {
  require size > 0

  Square { x: number % size, y: number / size, width: size, height: size, is_hole: false }
}

// A square on the flap goes to its mirror image in the crease, and any other stays where it is.
// Places are then counted from the new top left, which a wide flap may have moved outward.
pub spec fn Square.folded(self, edge: Edge, line: Int) -> Square {
  (mirror_x, mirror_y) = (2 * line - 1 - @x, 2 * line - 1 - @y)
  (width, height) = (max(line, @width - line), max(line, @height - line))
  match edge {
    :left => Square { ..self, width, x: max(@x, mirror_x) - line }
    :right => Square { ..self, width, x: min(@x, mirror_x) + width - line }
    :top => Square { ..self, height, y: max(@y, mirror_y) - line }
    :bottom => Square { ..self, height, y: min(@y, mirror_y) + height - line }
  }
}

pub spec fn Square.after(self, step: Step) -> Square {
  match step {
    :fold(edge, line) => @folded(edge, line)
    :punch(x, y) => Square { ..self, is_hole: @is_hole or (@x == x and @y == y) }
  }
}

// A step is legal if any one square allows it. A fold has to be inside the sheet, and a punch has
// to cut paper.
pub spec fn Square.allows(self, step: Step) -> Bool {
  match step {
    :fold(edge, line) => 0 < line < if edge is :left | :right { @width } else { @height }
    :punch(x, y) => @x == x and @y == y and not @is_hole
  }
}

pub spec fn square_after(size: Int, steps: [Step], number: Int) -> Square {
  require size > 0

  last = steps.last() else return flat_square(size, number)
  square_after(size, steps[..steps.size - 1], number).after(last)
}

// Whether a method may begin with these steps.
pub spec fn is_legal_start(size: Int, steps: [Step]) -> Bool {
  require size > 0

  steps.count(step => step is :fold(_, _)) <= 6
    and steps.count(step => step is :punch(_, _)) <= 6
    and every i, step in steps { may_follow(size, steps[..i], step) }
}

pub spec fn may_follow(size: Int, earlier: [Step], step: Step) -> Bool {
  require size > 0

  any number in 0..size * size { square_after(size, earlier, number).allows(step) }
}

pub spec fn is_legal(size: Int, steps: [Step]) -> Bool {
  require size > 0

  is_legal_start(size, steps) and any step in steps { step is :punch(_, _) }
}

// Whether these are the holes that the steps make, with none missing and none extra.
pub spec fn makes_holes(size: Int, steps: [Step], holes: [Bool]) -> Bool {
  require size > 0

  holes.size == size * size
    and every number, is_hole in holes { is_hole == square_after(size, steps, number).is_hole }
}

pub spec fn punches_in(steps: [Step]) -> Int { steps.count(step => step is :punch(_, _)) }

pub spec fn holes_made(size: Int, steps: [Step]) -> Int {
  require size > 0

  range_list(0, size * size).count(number => square_after(size, steps, number).is_hole)
}
