// One puzzle in a round.
import ../../src/attempts
import ../../src/puzzles
import ./layout { BackLink, PlayerLayout }
import ./solver { Solver }

view PuzzleScreen(id: Text) at "/puzzles/{id}" in PlayerLayout {
  live desk = await Server.puzzles.desk(id)
  live puzzle = @desk.puzzle

  <title>{@puzzle.title}</title>
  <header>
    <hgroup>
      <BackLink href="/rounds/{@desk.round_id}" label={@desk.round_title}/>
      <h1>{@puzzle.title}</h1>
      <p>"From {@puzzle.setter}. Nobody sees your attempts until the round closes."</p>
    </hgroup>
  </header>
  if @puzzle.progress is not :mine {
    <Solver
      wanted={@puzzle.pattern}
      color={@puzzle.color}
      attempts={@desk.own_methods}
      attempts_left={@desk.attempt_limit - @desk.own_methods.size}
      on.attempt={await Server.attempts.make(id, value)}
    />
  }
}
