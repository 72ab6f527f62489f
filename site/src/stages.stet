// What to draw and say after each step of a method.
import ../../share/method { Step }
import ../../share/pattern { SheetSize }
import ../../share/sheet { Edge, Sheet }

// Whole squares on the mat, which is as large as the flat sheet.
pub data Area { left: Int, top: Int, width: Int, height: Int }

pub data Stage { paper: Sheet, area: Area, words: Text }

// The flat sheet comes first, and then a stage for each step. The steps have to be legal.
pub fn of(size: SheetSize, steps: [Step]) -> List<Stage> {
  flat = Area { left: 0, top: 0, width: size, height: size }
  var all: List<Stage> = [
    Stage { paper: Sheet(size), area: flat, words: "Start with a flat sheet" },
  ]
  for i, step in steps { all.push(all[i].next(step)) }
  all
}

fn Stage.next(self, step: Step) -> Stage {
  var paper = @paper
  method.apply(edit paper, step) catch _ { panic("only legal steps are drawn") }
  area = match step {
    :fold(edge, line) => @area_after(edge, line, paper)
    :punch(_, _) => @area
  }

  Stage { paper, area, words: @describe(step) }
}

// The crease stays where it was, unless a wide flap would then hang off the mat.
fn Stage.area_after(self, edge: Edge, line: Int, folded: Sheet) -> Area {
  (width, height) = (folded.width(), folded.height())
  var area = Area { ..@area, width, height }
  match edge {
    :left => area.left = min(area.left + line, folded.size - width)
    :right => area.left = max(area.left + line - width, 0)
    :top => area.top = min(area.top + line, folded.size - height)
    :bottom => area.top = max(area.top + line - height, 0)
  }

  area
}

// How many columns or rows a fold would lift.
pub fn Stage.flap_depth(self, edge: Edge, line: Int) -> Int {
  match edge {
    :left | :top => line
    :right => @area.width - line
    :bottom => @area.height - line
  }
}

// The part of an area that's within `depth` squares of one edge.
pub fn Area.along(self, edge: Edge, depth: Int) -> Area {
  match edge {
    :left => Area { ..self, width: depth }
    :right => Area { ..self, left: @left + @width - depth, width: depth }
    :top => Area { ..self, height: depth }
    :bottom => Area { ..self, top: @top + @height - depth, height: depth }
  }
}

pub fn Stage.describe(self, step: Step) -> Text {
  match step {
    :fold(edge, line) => {
      (one, many) = if edge is :left | :right { ("column", "columns") } else { ("row", "rows") }
      "Fold {@flap_depth(edge, line).with_noun(one, many)} from the {edge.name}"
    }
    :punch(x, y) => "Punch column {x + 1}, row {y + 1}"
  }
}
