// One round, with its puzzles and its players.
import ../../src/puzzles
import ../../src/results
import ../../src/rounds
import ./layout { BackLink, Layout }
import ./name_text { contained }
import ./players_panel { InvitationPanel, PlayersPanel }
import ./puzzle_tiles { PuzzleTiles }
import ./round_buttons { CloseButton, NextRoundButton }
import ./running_score { RunningScoreCard }
import ./standings_table { StandingsTable }

view RoundScreen(id: Text) at "/rounds/{id}" in Layout {
  live round = await Server.rounds.show(id)
  live posted = await Server.puzzles.list(id)
  live standings = await Server.results.final_standings(id)

  <title>{@round.title}</title>
  <header>
    <hgroup>
      <BackLink href="/" label="Your rounds"/>
      <h1>{contained(@round.title)}</h1>
      <small class="kind">"{@round.kind.label} round"</small>
      <p>
        "Hosted by {contained(@round.host)} · {@round.attempt_limit.with_noun("attempt", "attempts")} at each puzzle"
      </p>
    </hgroup>
    if not @round.is_open { <span class="badge">"Closed"</span> }
    if @round.may_host {
      <CloseButton round={@round} puzzles_drawn={@posted.size}/>
    }
    <NextRoundButton round={@round}/>
  </header>
  <div class="with-sidebar">
    <div class="stack">
      // RunningScoreCard is placed twice on purpose. A card fetches the score once, as it appears.
      // Closing the round replaces the lower card with the upper one, which fetches the new score.
      if not @round.is_open {
        if @posted.is_empty() {
          <p class="empty">"This round closed before anyone set a puzzle."</p>
        } else {
          <StandingsTable standings={@standings} kind={@round.kind}/>
        }
        <RunningScoreCard round_id={id}/>
        if not @posted.is_empty() { <h2>"Open a puzzle to see how everyone did it"</h2> }
      }
      <PuzzleTiles round={@round} posted={@posted}/>
      if @round.is_open { <RunningScoreCard round_id={id}/> }
    </div>
    <aside class="stack">
      <PlayersPanel round={@round}/>
      if @round.invitation is some(code) { <InvitationPanel round_id={id} code={code}/> }
    </aside>
  </div>
}
