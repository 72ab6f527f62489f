// Puzzles to learn on. They need no account, have no limit on attempts, and aren't saved.
import icons { Icon }
import widgets/tabs
import ../../share/method { Method, Step }
import ./layout { Layout }
import ./solver { Solver }
import ./warm_ups { WarmUp }

view PracticeScreen(edit puzzle: WarmUp = :button) at "/practice" in Layout {
  <title>"Practice"</title>
  <header>
    <hgroup>
      <h1>"Practice"</h1><p>"Try these as often as you like. Nobody is keeping score."</p>
    </hgroup>
    <tabs.Tabs
      id="warm-ups"
      aria-label="Practice puzzles"
      items={WarmUp.all}
      selected={@puzzle}
      on.select={@puzzle = value}
    >
      view label(warm_up) { {warm_up.title} }
    </tabs.Tabs>
  </header>
  <tabs.Panel id="warm-ups" class="stack"><Practice key={@puzzle} warm_up={@puzzle}/></tabs.Panel>
}

view Practice(warm_up: WarmUp) {
  live solution = warm_up.solution()
  var attempts = List<Method>()

  fn record(steps: List<Step>) {
    attempt = Method(warm_up.size, steps) catch _ { panic("the workbench only takes legal steps") }
    if not @attempts.has(attempt) { @attempts.push(attempt) }
  }

  <p class="row hint">
    <Icon name={icons.lightbulb}/>
    <span>"{warm_up.hint()} This one can be done in {@solution.steps.size} steps."</span>
  </p>
  <Solver
    wanted={@solution.pattern}
    color={warm_up.color}
    attempts={@attempts}
    attempts_left={none}
    on.attempt={record(value)}
  />
}
