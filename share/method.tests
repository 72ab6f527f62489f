import ./pattern { drawn }

test "different methods can make the same holes" {
  corners = drawn("o..o/..../..../o..o")
  expect unfold(4, [:fold(:left, 2), :fold(:top, 2), :punch(1, 1)]) == corners
  expect unfold(4, [:fold(:bottom, 2), :fold(:right, 2), :punch(0, 0)]) == corners
  expect unfold(4, [:punch(0, 0), :punch(3, 0), :punch(0, 3), :punch(3, 3)]) == corners
}

test "a fold doesn't copy a hole that was punched before it" {
  expect unfold(4, [:punch(0, 0), :fold(:left, 2), :punch(1, 3)]) == drawn("o.../..../..../o..o")
}

test "a step has to be on the sheet as it's folded by then" {
  expect unfold(4, [:fold(:left, each(-1, 0, 4)), :punch(0, 0)]) fails Illegal.fold_off_sheet
  expect unfold(4, [:fold(:top, 2), :fold(:bottom, 2), :punch(0, 0)]) fails Illegal.fold_off_sheet
  expect unfold(4, [:fold(:left, 2), :punch(each(-1, 2), 0)]) fails Illegal.punch_off_sheet
  expect unfold(4, [:punch(0, each(-1, 4, Int.max_value()))]) fails Illegal.punch_off_sheet
}

test "a punch has to cut at least one layer" {
  expect unfold(4, [:punch(0, 0), :punch(0, 0)]) fails Illegal.nothing_to_punch
  expect unfold(4, [:punch(0, 0), :fold(:left, 1), :punch(0, 0)]).hole_count() == 2
}

test "a method has up to six folds, and from one to six punches" {
  folds = List.filled(6, Step.fold(:left, 1))
  punches = List.filled_by(6, y => Step.punch(0, y))
  expect unfold(8, folds + punches).hole_count() == 42
  expect unfold(8, folds) fails Illegal.no_punch
  expect unfold(8, folds + punches + [Step.fold(:top, 1)]) fails Illegal.too_many_folds
  expect unfold(8, folds + punches + [Step.punch(1, 1)]) fails Illegal.too_many_punches
}

test "a pattern that's mirrored, or has a hole too many or too few, isn't a solution" {
  wanted = drawn("oo../..../..../....")
  expect Method(4, [:fold(:left, 1), :punch(0, 0)]).solves(wanted)
  expect not Method(4, [:punch(2, 0), :punch(3, 0)]).solves(wanted)
  expect not Method(4, [:punch(0, 0)]).solves(wanted)
  expect not Method(4, [:punch(0, 0), :punch(1, 0), :punch(2, 0)]).solves(wanted)
}

// ## A plain model
// This keeps a pile of numbered squares at each place, and moves them as hands would. It only knows
// how to lift the left edge, so it turns the paper round to lift any other.

type Piles { rows: List<List<List<Int>>> }

fn Piles.new(size: Int) -> Piles {
  Piles { rows: List.filled_by(size, y => List.filled_by(size, x => List.filled(1, y * size + x))) }
}

fn Piles.turn_clockwise(edit self) {
  @rows = List.filled_by(@rows[0].size, x => @rows.reversed().map(row => copy row[x]))
}

fn Piles.fold_left(edit self, flap_width: Int) {
  for edit row in @rows {
    flap = row[..flap_width].reversed()
    row.remove_range(0, flap_width)
    for x, pile in flap {
      if x < row.size { row[x].extend(pile) } else { row.push(pile) }
    }
  }
}

fn Piles.fold(edit self, edge: Edge, line: Int) {
  (turns, flap_width) = match edge {
    :left => (0, line)
    :bottom => (1, @rows.size - line)
    :right => (2, @rows[0].size - line)
    :top => (3, line)
  }

  for _ in 0..turns { @turn_clockwise() }
  @fold_left(flap_width)
  for _ in turns..4 { @turn_clockwise() }
}

// The numbers are brought into range as each step is taken, so that most methods are legal.
type Move = fold(Edge, u8) | punch(u8, u8)

test "any method makes the holes that piles of paper would get" (moves: List<Move>) {
  size: SheetSize = each(4, 6, 8)
  var piles = Piles(size), steps = List<Step>(), holes = List.filled(size * size, false)
  for move in moves {
    (width, height) = (piles.rows[0].size, piles.rows.size)
    match move {
      :fold(edge, number) => {
        length = if edge is :left | :right { width } else { height }
        if length == 1 or fold_count(steps) == max_folds { continue }
        line = 1 + Int(number) % (length - 1)
        piles.fold(edge, line)
        steps.push(:fold(edge, line))
      }
      :punch(across, down) => {
        (x, y) = (Int(across) % width, Int(down) % height)
        pile = piles.rows[y][x]
        if pile.all(square => holes[square]) or punch_count(steps) == max_punches { continue }
        for square in pile { holes[square] = true }
        steps.push(:punch(x, y))
      }
    }

    expect_same_stacks(sheet_after(size, steps), piles, holes)
  }

  if holes.has(true) { expect unfold(size, steps).holes == holes }
}

fn expect_same_stacks(paper: Sheet, piles: Piles, holes: [Bool]) {
  expect paper.height() == piles.rows.size and paper.width() == piles.rows[0].size
  for y, row in piles.rows {
    for x, pile in row {
      stack = paper.stack_at(x, y)
      expect stack.layers == pile.size and stack.pierced == pile.count(square => holes[square])
    }
  }
}
