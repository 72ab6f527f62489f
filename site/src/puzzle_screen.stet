// One puzzle in a round. Until that closes, its setter sees their method and the others try it.
import ../../share/allowance
import ../../src/attempts
import ../../src/puzzles { ShownPuzzle }
import ../../src/results
import ./layout { BackLink, Layout }
import ./name_text { contained }
import ./open_sheet { OpenSheet }
import ./replay { Replay }
import ./revealed { Revealed }
import ./solver { Solver }

view PuzzleScreen(id: Text) at "/puzzles/{id}" in Layout {
  live desk = await Server.puzzles.desk(id)
  live all_methods = await Server.results.methods(id)
  live turnout = await Server.results.final_turnout(id)
  live puzzle = @desk.puzzle
  live is_revealed = not @all_methods.is_empty()

  <title>{@puzzle.title}</title>
  <header>
    <hgroup>
      <BackLink href="/rounds/{@desk.round_id}" label={contained(@desk.round_title)}/>
      <h1>{contained(@puzzle.title)}</h1>
      <p>{byline(@puzzle, @is_revealed)}</p>
    </hgroup>
    if @puzzle.allowance is some(allowed) {
      <strong class="allowance">{allowance.in_words(allowed)}</strong>
    }
  </header>
  if @turnout is some(counted) {
    <div class="alert turnout">
      "{counted.tried} tried · {counted.matched} matched · {contained(@puzzle.setter)} got {counted.setting_points} for setting"
    </div>
  }
  if @is_revealed {
    <Revealed methods={@all_methods} wanted={@puzzle.pattern} color={@puzzle.color}/>
  } else if @puzzle.progress is not :mine {
    <Solver
      wanted={@puzzle.pattern}
      color={@puzzle.color}
      attempts={@desk.own_methods}
      attempts_left={@desk.attempt_limit - @desk.own_methods.size}
      allowance={@puzzle.allowance}
      on.attempt={await Server.attempts.make(id, value)}
    />
  } else if @desk.own_methods.first() is some(solution) {
    <div class="desk">
      <div class="card stack preview">
        <h2>"What your friends see"</h2>
        <OpenSheet made={@puzzle.pattern} color={@puzzle.color}/>
      </div>
      <Replay heading="Your steps" shown={solution} color={@puzzle.color}></Replay>
    </div>
  }
}

fn byline(puzzle: ShownPuzzle, is_revealed: Bool) -> Text {
  if is_revealed {
    return "From {contained(puzzle.setter)}. The round has closed, so choose any method to see how it goes."
  }

  if puzzle.progress is :mine {
    return "You set this one. Nobody sees your steps until the round closes."
  }

  "From {contained(puzzle.setter)}. Nobody sees your attempts until the round closes."
}
