// The drawing of a sheet that's been opened out. Each of its squares is 10 units wide.
import ../../share/paper_color { PaperColor }
import ../../share/pattern { Mark, Pattern }

// With `wanted`, the holes that are missing or extra are marked.
pub view OpenSheet(
  made: Pattern,
  color: PaperColor,
  wanted: Pattern? = none,
  is_unfolding: Bool = false,
) {
  live marks = pattern.compare(wanted else made, made)
  live side = made.size * 10

  <svg
    class="open-sheet paper-{color.name}"
    class.unfolding={is_unfolding}
    viewBox="-{made.size} -{made.size} {made.size * 12} {made.size * 12}"
    role="img"
    aria-label={in_words(made.size, @marks)}
  >
    <rect width={@side} height={@side}/>
    for line in 1..made.size {
      <path class="grid" d="M{line * 10} 0V{@side}M0 {line * 10}H{@side}"/>
    }
    for square, mark in @marks if mark is not :blank key square {
      (x, y) = (square % made.size * 10 + 5, square / made.size * 10 + 5)
      <Hole mark={mark} x={x} y={y}/>
    }
  </svg>
}

// The marks differ in shape as well as in color.
view Hole(mark: Mark, x: Int, y: Int) {
  <circle class="hole-{mark.name}" cx={x} cy={y} r="2.8"/>
  if mark is :extra {
    <path class="cross" d="M{x} {y}m-1.2 -1.2l2.4 2.4m0 -2.4l-2.4 2.4"/>
  }
}

pub view Legend() {
  <div class="row legend">
    for mark in Mark.all {
      name = name_of(mark) else continue
      <span>
        <svg viewBox="-4 -4 8 8" aria-hidden="true"><Hole mark={mark} x={0} y={0}/></svg>{name}
      </span>
    }
  </div>
}

fn in_words(size: Int, marks: [Mark]) -> Text {
  var words: Text = "A sheet {size} squares wide."
  for square, mark in marks {
    if name_of(mark) is some(name) {
      words.add(" {name} at column {square % size + 1}, row {square / size + 1}.")
    }
  }

  words
}

table name_of(mark: Mark) -> Str? {
  :blank   => none
  :matched => "Hole"
  :missing => "Missing hole"
  :extra   => "Extra hole"
}

expect in_words(2, [:blank, :matched, :missing, :blank])
  == "A sheet 2 squares wide. Hole at column 2, row 1. Missing hole at column 1, row 2."
