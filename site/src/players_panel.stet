// Who is in a round.
import avatar { Avatar }
import ../../src/rounds { ShownPlayer, ShownRound }

pub view PlayersPanel(round: ShownRound) {
  <div class="card stack">
    <h2>"Players"</h2>
    <ul class="players" tabindex="-1">
      for player in round.players { <PlayerRow player={player}/> }
    </ul>
  </div>
}

view PlayerRow(player: ShownPlayer) {
  <li>
    <Avatar name={player.name}/>
    <span class="name">{player.name}</span>
    if player.is_host { <span class="badge">"Host"</span> }
  </li>
}
