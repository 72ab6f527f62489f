// The practice puzzles, from easiest to hardest. Each teaches one idea.
import ../../share/method { Method, Step }
import ../../share/paper_color { PaperColor }
import ../../share/pattern { SheetSize }

pub table WarmUp | title: Str  | size: SheetSize | color: PaperColor {
  button         | "Button"    | 4               | :butter
  ticket         | "Ticket"    | 4               | :coral
  ladder         | "Ladder"    | 6               | :mint
  comet          | "Comet"     | 6               | :lilac
  snowflake      | "Snowflake" | 8               | :sky
}

pub table WarmUp.hint(self) -> Str {
  :button    => "Holes that mirror each other can be punched together."
  :ticket    => "A fold doesn't have to be down the middle."
  :ladder    => "Keep folding the same way, and the layers pile up."
  :comet     => "Punch before you fold, and that hole stays single."
  :snowflake => "Find the creases, and then look at just one quarter."
}

table WarmUp.steps(self) -> List<Step> {
  :button    => [:fold(:left, 2), :fold(:top, 2), :punch(0, 0)]
  :ticket    => [:fold(:left, 1), :fold(:bottom, 2), :punch(0, 0)]
  :ladder    => [:fold(:right, 3), :fold(:bottom, 3), :fold(:top, 1), :fold(:top, 1), :punch(1, 0)]
  :comet     => [:punch(1, 1), :punch(2, 2), :fold(:right, 4), :fold(:bottom, 4), :punch(3, 3)]
  :snowflake => [
    :fold(:right, 4), :fold(:bottom, 4), :punch(3, 0), :punch(0, 3), :punch(1, 1), :punch(3, 2),
    :punch(2, 3),
  ]
}

pub fn WarmUp.solution(self) -> Method {
  Method(@size, @steps()) catch _ { panic("a practice puzzle's steps are legal") }
}

expect WarmUp.all.map(it => it.solution().pattern.hole_count()) == [4, 4, 12, 6, 20]
