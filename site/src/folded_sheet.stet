// The diagram of a folded sheet on a cutting mat. The mat is a CSS grid, with a margin of one
// square for the arrows that fold the sheet, and the numbers of its columns and rows.
import icons { Icon }
import widgets/list_keys
import ../../share/method { Step }
import ../../share/paper_color { PaperColor }
import ../../share/pattern { SheetSize }
import ../../share/sheet { Edge }
import ./stages { Area, Stage }

// `is_animated` shows the last step happening, which would mislead after an undo.
pub view FoldedSheet(
  size: SheetSize,
  steps: List<Step>,
  color: PaperColor,
  is_animated: Bool,
  may_fold: Bool = false,
  may_punch: Bool = false,
  on.step: Step,
) {
  live all = stages.of(size, steps)
  live stage = @all[steps.size]

  <div
    class="mat paper-{color.name}"
    role="group"
    aria-label="The folded sheet, {@stage.area.width} wide and {@stage.area.height} high"
    style.--tracks={size + 2}
  >
    <Patch class="shadow" area={@stage.area}/>
    <Rulers area={@stage.area}/>
    <Squares stage={@stage} may_punch={may_punch} on.step={on.step(value)}/>
    if is_animated and steps.last() is some(:fold(edge, line)) {
      flap = @stage.area.along(edge, @all[steps.size - 1].flap_depth(edge, line))
      <Patch class="flap from-{edge.name}" key={steps.size} area={flap}/>
    }
    if may_fold {
      for edge in Edge.all {
        for line in 1..size if @stage.paper.can_fold(edge, line) {
          <FoldArrow stage={@stage} edge={edge} line={line} on.step={on.step(value)}/>
        }
      }
    }
  </div>
}

view Patch(area: Area, ...div) {
  <div
    style.grid-area="{area.top + 2} / {area.left + 2} / span {area.height} / span {area.width}"
    ...
  ></div>
}

// These numbers lie on the mat, so that they can't be taken for the counts of layers on the paper.
// A screen reader gets them from each square's label instead.
view Rulers(area: Area) {
  for column in 1..=area.width {
    <span
      class="column-number"
      aria-hidden="true"
      style.grid-area="{area.top + 1} / {area.left + column + 1}"
    >
      "{column}"
    </span>
  }
  for row in 1..=area.height {
    <span
      class="row-number"
      aria-hidden="true"
      style.grid-area="{area.top + row + 1} / {area.left + 1}"
    >
      "{row}"
    </span>
  }
}

// The Tab key stops at one square, and the arrow keys move to the others.
view Squares(stage: Stage, may_punch: Bool, on.step: Step) {
  var last_focused = (0, 0)
  live area = stage.area
  live cursor = (min(@last_focused.0, @area.width - 1), min(@last_focused.1, @area.height - 1))

  for y in 0..@area.height {
    for x in 0..@area.width {
      stack = stage.paper.stack_at(x, y)
      is_usable = may_punch and not stack.is_pierced_through()
      <button
        type="button"
        id="square-{x}-{y}"
        class="plain square"
        class.pierced={stack.is_pierced_through()}
        class.partly-pierced={0 < stack.pierced < stack.layers}
        style.grid-area="{@area.top + y + 2} / {@area.left + x + 2}"
        style.--layers={stack.layers}
        aria-label={stage.describe(:punch(x, y))}
        aria-description="{stack.layers.with_noun("layer", "layers")}, {stack.pierced} pierced"
        aria-disabled={not is_usable}
        tabindex={if (x, y) == @cursor { 0 } else { -1 }}
        on.focus={@last_focused = (x, y)}
        on.click={if is_usable { on.step(:punch(x, y)) }}
        on.keydown={
          to = (moved(x, @area.width, event.key, :row), moved(y, @area.height, event.key, :column))
          if to == (x, y) { return }
          event.prevent_default()
          Window.focus("square-{to.0}-{to.1}")
        }
      >
        if stack.layers > 1 { <span>"{stack.layers}"</span> }
      </button>
    }
  }
}

fn moved(from: Size, count: Size, key: Str, axis: list_keys.Axis) -> Int {
  move = list_keys.move_for(key, axis) else return from
  list_keys.item_after(move, from, count, :stop, _ => true) else from
}

// Each grid line has an arrow at either end, one for each way to fold along it. Pointing at an
// arrow shades the flap that it would lift.
view FoldArrow(stage: Stage, edge: Edge, line: Int, on.step: Step) {
  live area = arrow_area(stage.area, edge, line)

  <button
    type="button"
    class="plain arrow from-{edge.name}"
    style.grid-area="{@area.top + 2} / {@area.left + 2} / span {@area.height} / span {@area.width}"
    aria-label={stage.describe(:fold(edge, line))}
    on.click={on.step(:fold(edge, line))}
  >
    <Icon name={icons.arrow_right}/>
  </button>
  <Patch class="aim from-{edge.name}" area={stage.area.along(edge, stage.flap_depth(edge, line))}/>
}

// An arrow is centered on the two squares that lie beyond the end of its line.
fn arrow_area(paper: Area, edge: Edge, line: Int) -> Area {
  Area { left, top, width, height } = paper
  match edge {
    :left => Area { left: left + line - 1, top: top - 1, width: 2, height: 1 }
    :right => Area { left: left + line - 1, top: top + height, width: 2, height: 1 }
    :top => Area { left: left - 1, top: top + line - 1, width: 1, height: 2 }
    :bottom => Area { left: left + width, top: top + line - 1, width: 1, height: 2 }
  }
}
