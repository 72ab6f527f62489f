// Where a player makes a puzzle, and sees its holes as they go.
import icons { Icon }
import router
import ../../share/method { punch_count }
import ../../share/paper_color { PaperColor }
import ../../share/pattern { SheetSize }
import ../../src/puzzles { Design }
import ../../src/rounds
import ./draft { Draft }
import ./layout { BackLink, Field, Layout }
import ./open_sheet { OpenSheet }
import ./stages
import ./workbench { Workbench }

const sizes: List<SheetSize> = [4, 6, 8]

view SetScreen(round_id: Text) at "/rounds/{round_id}/set" in Layout {
  live round = await Server.rounds.show(round_id)

  <title>"Set a puzzle"</title>
  <header>
    <hgroup>
      <BackLink href="/rounds/{round_id}" label={@round.title}/>
      <h1>"Set a puzzle"</h1>
      <p>"Your friends will see only the holes. Your steps stay secret until the round closes."</p>
    </hgroup>
  </header>
  if @round.puzzles_left == 0 {
    <p class="alert warning">"You can't set another puzzle in this round."</p>
  }
  <PuzzleMaker round_id={round_id}/>
}

view PuzzleMaker(round_id: Text) {
  var size: SheetSize = 6
  var color = PaperColor.butter
  var work = Draft()
  live steps = @work.steps

  // Undo would bring back steps that might not fit a sheet of another size.
  fn resize(to: SheetSize) {
    if to != @size { (@size, @work) = (to, Draft()) }
  }

  <div class="desk">
    <div class="card stack preview">
      <h2>"Opened out"</h2>
      <OpenSheet made={stages.of(@size, @steps)[@steps.size].paper.opened()} color={@color}/>
      <div class="segmented" role="group" aria-label="Size">
        for choice in sizes {
          <button
            aria-pressed={choice == @size}
            disabled={choice != @size and not @steps.is_empty()}
            on.click={resize(choice)}
          >
            "{choice} × {choice}"
          </button>
        }
      </div>
      if not @steps.is_empty() {
        <small class="muted">"To change the size, clear your steps."</small>
      }
      <div class="row swatches" role="group" aria-label="Paper">
        for choice in PaperColor.all {
          <button
            class="plain swatch paper-{choice.name}"
            aria-label={choice.label}
            aria-pressed={choice == @color}
            on.click={@color = choice}
          ></button>
        }
      </div>
    </div>
    <Workbench size={@size} color={@color} work={edit @work}>
      <PostForm round_id={round_id} design={Design { size: @size, color: @color, steps: @steps }}/>
    </Workbench>
  </div>
}

view PostForm(round_id: Text, design: Design) {
  <form
    on.submit={
      _ = await Server.puzzles.post(round_id, design, form)
      router.push("/rounds/{round_id}")
    }
  >
    <Field label="Puzzle's name" name="title" autocomplete="off" required/>
    <button class="primary" disabled={punch_count(design.steps) == 0}>
      <Icon name={icons.send}/>"Send to the round"
    </button>
    <small class="muted">"Once it's sent, it can't be changed."</small>
  </form>
}
