// Where a method is put together, by a setter or a solver. It only ever adds legal steps.
import icons { Icon }
import router
import widgets/shortcuts
import ../../share/method { Step, fold_count, max_folds, max_punches, punch_count }
import ../../share/paper_color { PaperColor }
import ../../share/pattern { SheetSize }
import ./draft { Draft }
import ./folded_sheet { FoldedSheet }
import ./stages

type Command = undo | redo | clear

const commands = [
  shortcuts.Command { id: Command.undo, label: "Undo", keys: "mod+z" },
  shortcuts.Command { id: Command.redo, label: "Redo", keys: "mod+shift+z" },
]

// `children` goes below the list of steps, and has the button that hands them in.
pub view Workbench(
  size: SheetSize,
  color: PaperColor,
  edit work: Draft,
  punch_limit: Int = max_punches,
  is_handed_in: Bool = false,
  children: view(),
) {
  live steps = @work.steps
  var listener = shortcuts.Listener()
  var is_animated = false

  task ask_before_losing_steps {
    run while not @steps.is_empty() and not is_handed_in

    await router.ask_before_leaving("Your steps haven't been handed in. Leave and lose them?")
  }

  fn add(step: Step) {
    // A second press may arrive before the sheet has been drawn again.
    _ = method.sheet_after(size, @steps + [step]) catch _ { return }
    if punch_count(@steps + [step]) > punch_limit { return }
    @work.set(@steps + [step])
    @is_animated = true
  }

  fn run(command: Command) {
    @is_animated = false
    match command {
      :undo => @work.undo()
      :redo => @work.redo()
      :clear => @work.set([])
    }
  }

  <div
    class="workbench"
    on.keydown={if @listener.press(event, commands) is some(command) { run(command) }}
  >
    <figure>
      <FoldedSheet
        size={size}
        steps={@steps}
        color={color}
        is_animated={@is_animated}
        may_fold={fold_count(@steps) < max_folds}
        may_punch={punch_count(@steps) < punch_limit}
        on.step={add(value)}
      />
      <figcaption>
        "Press an arrow to fold along its line, or a square to punch it. The white numbers name the columns and rows. Those on the paper count its layers, and a dotted ring is a hole in only some of them."
      </figcaption>
    </figure>
    <div class="card stack">
      <hgroup>
        <h2>"Your steps"</h2>
        <p role="status">
          "{fold_count(@steps)} of {max_folds} folds · {punch_count(@steps)} of {punch_limit.with_noun("punch", "punches")}"
        </p>
      </hgroup>
      <div class="row tools">
        <button type="button" class="small" disabled={not @work.can_undo()} on.click={run(:undo)}>
          <Icon name={icons.undo_2}/>"Undo"
        </button>
        <button type="button" class="small" disabled={not @work.can_redo()} on.click={run(:redo)}>
          <Icon name={icons.redo_2}/>"Redo"
        </button>
        <button type="button" class="small" disabled={@steps.is_empty()} on.click={run(:clear)}>
          "Clear"
        </button>
      </div>
      if @steps.is_empty() {
        <p class="muted">"The sheet is flat. Each fold and each punch is one step."</p>
      } else {
        <StepList size={size} steps={@steps}/>
      }
      children()
    </div>
  </div>
}

view StepList(size: SheetSize, steps: List<Step>) {
  <ol class="steps">
    for i, stage in stages.of(size, steps)[1..] key i { <li>{stage.words}</li> }
  </ol>
}
