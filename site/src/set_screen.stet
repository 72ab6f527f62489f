// Where a player makes a puzzle, and sees its holes as they go.
import icons { Icon }
import router
import ../../share/allowance { Allowance }
import ../../share/method { Step, punch_count }
import ../../share/paper_color { PaperColor }
import ../../share/pattern { Pattern, SheetSize }
import ../../share/round_kind { RoundKind }
import ../../src/puzzles { Design }
import ../../src/rounds
import ./draft { Draft }
import ./layout { BackLink, Field, Layout }
import ./name_text { contained }
import ./open_sheet { OpenSheet }
import ./stages
import ./workbench { Workbench }

const sizes: List<SheetSize> = [4, 6, 8]

view SetScreen(round_id: Text) at "/rounds/{round_id}/set" in Layout {
  live round = await Server.rounds.show(round_id)

  <title>"Set a puzzle"</title>
  <header>
    <hgroup>
      <BackLink href="/rounds/{round_id}" label={contained(@round.title)}/>
      <h1>"Set a puzzle"</h1>
      <p>
        "Your friends will see only the holes"
        if @round.kind is :challenge { " and the allowance" }
        ". Your steps stay secret until the round closes."
      </p>
    </hgroup>
  </header>
  if @round.puzzles_left == 0 {
    <p class="alert warning">"You can't set another puzzle in this round."</p>
  }
  <PuzzleMaker round_id={round_id} kind={@round.kind}/>
}

view PuzzleMaker(round_id: Text, kind: RoundKind) {
  var size: SheetSize = 6
  var color = PaperColor.butter
  var work = Draft()
  live steps = @work.steps
  live made = stages.of(@size, @steps)[@steps.size].paper.opened()

  // Undo would bring back steps that might not fit a sheet of another size.
  fn resize(to: SheetSize) {
    if to != @size { (@size, @work) = (to, Draft()) }
  }

  <div class="desk">
    <div class="card stack preview">
      <h2>"Opened out"</h2>
      <OpenSheet made={@made} color={@color}/>
      <div class="segmented" role="group" aria-label="Size">
        for choice in sizes {
          <button
            aria-pressed={choice == @size}
            disabled={choice != @size and not @steps.is_empty()}
            on.click={resize(choice)}
          >
            "{choice} × {choice}"
          </button>
        }
      </div>
      if not @steps.is_empty() {
        <small class="muted">"To change the size, clear your steps."</small>
      }
      <div class="row swatches" role="group" aria-label="Paper">
        for choice in PaperColor.all {
          <button
            class="plain swatch paper-{choice.name}"
            aria-label={choice.label}
            aria-pressed={choice == @color}
            on.click={@color = choice}
          ></button>
        }
      </div>
    </div>
    <Workbench size={@size} color={@color} work={edit @work}>
      <PostForm
        round_id={round_id}
        kind={kind}
        made={@made}
        design={Design { size: @size, color: @color, steps: @steps }}
      />
    </Workbench>
  </div>
}

view PostForm(round_id: Text, kind: RoundKind, made: Pattern, design: Design) {
  var chosen: Allowance? = none
  live is_ready = if kind is :challenge {
    @chosen is not none
  } else {
    punch_count(design.steps) > 0
  }

  <form
    on.submit={
      _ = await Server.puzzles.post(round_id, Design { ..design, allowance: @chosen }, form)
      router.push("/rounds/{round_id}")
    }
  >
    if kind is :challenge {
      <AllowancePicker steps={design.steps} made={made} chosen={edit @chosen}/>
    }
    <Field label="Puzzle's name" name="title" autocomplete="off" required/>
    <button class="primary" disabled={not @is_ready}>
      <Icon name={icons.send}/>"Send to the round"
    </button>
    <small class="muted">"Once it's sent, it can't be changed."</small>
  </form>
}

// This never chooses for the setter, since a default could tell the others about their method.
view AllowancePicker(steps: List<Step>, made: Pattern, edit chosen: Allowance?) {
  live choices = allowance.choices(steps, made)

  task clear_unfit_choice {
    run while @chosen is some(allowed) and not @choices.has(allowed)

    @chosen = none
  }

  if not @choices.is_empty() {
    <div class="stack allowances" role="group" aria-label="Allowance">
      <strong>"Choose an allowance"</strong>
      <div class="segmented">
        for choice in @choices {
          <button
            type="button"
            aria-label={allowance.in_words(choice)}
            aria-pressed={choice == @chosen}
            on.click={@chosen = choice}
          >
            "{choice}"
          </button>
        }
      </div>
      <small class="muted">"That's the most punches that a solver may use. Fewer is harder."</small>
    </div>
  } else if punch_count(steps) > 0 {
    <p class="alert warning" role="status">{allowance.needs_fold}</p>
  }
}
