// A square of paper that's being folded and punched.
//
// Folds run along grid lines, so a folded sheet is always a rectangle, and each of the paper's
// columns and rows moves as a whole. It's enough to keep track of where each of those now lies.
import ./paper_spec { Square }
import ./pattern { Pattern, SheetSize }

// The edge that a fold lifts, and carries over the crease.
pub type Edge = left | right | top | bottom

// The sheet as it's seen from one side. `places[i]` is where the paper's column or row `i` lies in
// the folded sheet, which is `length` squares long.
pub type Axis { pub readonly length: Int, pub readonly places: List<Int> }
  claim 1 <= @length <= @places.size
  claim every place in @places { 0 <= place < @length }
  // The paper never tears, so its neighboring squares stay side by side or one above the other.
  claim every i in 1..@places.size { -1 <= @places[i] - @places[i - 1] <= 1 }

fn Axis.new(size: SheetSize) -> Axis {
  Axis { length: size, places: List.filled_by(size, i => Int(i)) }
}

// Line 1 lies between the first two squares. `lifts_start` folds the part before the line over the
// rest, and otherwise the part after it is the one that moves.
fn Axis.folded(self, line: Int, lifts_start: Bool) -> Axis {
  require 0 < line < @length
  claim result.places.size == @places.size and result.length == max(line, @length - line)

  // A fold stacks just those squares that were stacked already, or that mirror each other in the
  // crease.
  claim every a in 0..@places.size {
    every b in 0..@places.size {
      (result.places[a] == result.places[b])
        == (@places[a] == @places[b] or @places[a] + @places[b] + 1 == 2 * line)
    }
  }

  length = max(line, @length - line)
  places = @places.map(place => {
    from_crease = if place < line { line - 1 - place } else { place - line }
    if lifts_start { from_crease } else { length - 1 - from_crease }
  })

  Axis { length, places }
}

// The paper's squares are numbered as they are in a Pattern.
pub type Sheet {
  pub readonly size: SheetSize,
  pub readonly columns: Axis,
  pub readonly rows: Axis,
  pub readonly holes: List<Bool>,
}
  claim @columns.places.size == @size and @rows.places.size == @size
  claim @holes.size == @size * @size

// One of the paper's squares, as paper_spec.stet describes it.
pub spec fn Sheet.square(self, number: Int) -> Square {
  require 0 <= number < @holes.size

  Square {
    x: @columns.places[number % @size],
    y: @rows.places[number / @size],
    width: @columns.length,
    height: @rows.length,
    is_hole: @holes[number],
  }
}

pub fn Sheet.new(size: SheetSize) -> Sheet {
  claim result.size == size and not result.holes.has(true)
  claim every n in 0..size * size { result.square(n) == paper_spec.flat_square(size, n) }

  Sheet { size, columns: Axis(size), rows: Axis(size), holes: List.filled(size * size, false) }
}

pub fn Sheet.width(self) -> Int { @columns.length }
pub fn Sheet.height(self) -> Int { @rows.length }

pub fn Sheet.can_fold(self, edge: Edge, line: Int) -> Bool {
  0 < line < if edge is :left | :right { @width() } else { @height() }
}

pub fn Sheet.fold(edit self, edge: Edge, line: Int) {
  require @can_fold(edge, line)
  claim @size == old @size and @holes == old @holes
  claim every n in 0..@holes.size { @square(n) == (old self).square(n).folded(edge, line) }

  match edge {
    :left | :right => @columns = @columns.folded(line, edge is :left)
    :top | :bottom => @rows = @rows.folded(line, edge is :top)
  }
}

// Whether this square of the paper lies at column `x` and row `y` of the folded sheet.
fn Sheet.lies_at(self, square: Int, x: Int, y: Int) -> Bool {
  require 0 <= square < @holes.size

  @columns.places[square % @size] == x and @rows.places[square / @size] == y
}

pub fn Sheet.punch(edit self, x: Int, y: Int) {
  claim @size == old @size and @columns == old @columns and @rows == old @rows

  // A punch pierces every layer beneath it, and no others.
  claim every square in 0..@holes.size {
    @holes[square]
      == ((old @holes)[square]
        or (@columns.places[square % @size] == x and @rows.places[square / @size] == y))
  }

  @holes = List.filled_by(@holes.size, square => @holes[square] or @lies_at(square, x, y))
}

// The layers at one place in the folded sheet, and how many of them have a hole.
pub data Stack { layers: Int, pierced: Int }

pub fn Stack.is_pierced_through(self) -> Bool { @pierced == @layers }

pub fn Sheet.stack_at(self, x: Int, y: Int) -> Stack {
  claim (result.pierced == result.layers)
    == every n in 0..@holes.size { @square(n).x != x or @square(n).y != y or @holes[n] }

  var stack = Stack { layers: 0, pierced: 0 }
  for square, is_hole in @holes {
    if not @lies_at(square, x, y) { continue }
    stack.layers += 1
    if is_hole { stack.pierced += 1 }
  }

  stack
}

pub fn Sheet.opened(self) -> Pattern { Pattern { size: @size, holes: @holes } }
