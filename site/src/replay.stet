// Shows a finished method, one step at a time.
import icons { Icon }
import ../../share/method { Method }
import ../../share/paper_color { PaperColor }
import ./folded_sheet { FoldedSheet }
import ./stages

const time_per_step = 1100ms

// Give this a `key` if the method can change. `children` goes below the list of steps.
pub view Replay(heading: Str, shown: Method, color: PaperColor, children: view()) {
  var steps_taken = shown.steps.size
  var is_animated = false

  action play() {
    restart if running

    (@steps_taken, @is_animated) = (0, true)
    while @steps_taken < shown.steps.size {
      await sleep(time_per_step)
      @steps_taken += 1
    }
  }

  fn go_to(count: Size) {
    play.stop()
    @is_animated = count == @steps_taken + 1
    @steps_taken = count
  }

  <div class="workbench">
    <FoldedSheet
      size={shown.pattern.size}
      steps={shown.steps[..@steps_taken]}
      color={color}
      is_animated={@is_animated}
    />
    <div class="card stack">
      <h2>{heading}</h2>
      <button on.click={play()}><Icon name={icons.play}/>"Play the steps"</button>
      <ol class="steps" start="0">
        for i, stage in stages.of(shown.pattern.size, shown.steps) key i {
          <li>
            <button
              class="plain"
              aria-current={if i == @steps_taken { "step" }}
              on.click={go_to(i)}
            >
              {stage.words}
            </button>
          </li>
        }
      </ol>
      children()
    </div>
  </div>
}
