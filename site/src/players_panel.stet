// Who is in a round, and how others can get in.
import avatar { Avatar }
import browser
import icons { Icon }
import router
import widgets/dialog
import widgets/toasts
import ../../src/players
import ../../src/rounds { ShownPlayer, ShownRound }
import ./name_text { contained }

pub view PlayersPanel(round: ShownRound) {
  var removing: ShownPlayer? = none

  <div class="card stack">
    <h2>"Players"</h2>
    <ul class="players" tabindex="-1">
      for player in round.players {
        <PlayerRow round={round} player={player} on.remove={@removing = player}/>
      }
    </ul>
    if round.is_open { <DoneSwitch round={round}/> }
    if round.may_leave {
      <button class="ghost small" on.click={await leave(round.id)}>"Leave this round"</button>
    }
  </div>
  if @removing is some(player) {
    <RemoveDialog round_id={round.id} player={player} on.close={@removing = none}/>
  }
}

// A `dialog.confirm` would go when its row did, so a player could dismiss it by leaving.
view RemoveDialog(round_id: Text, player: ShownPlayer, on.close) {
  <dialog.AlertDialog aria-label="Remove {player.name}?" on.close={on.close()}>
    <form
      on.submit={
        await Server.players.remove(round_id, player.id)
        await on.close()
      }
    >
      <hgroup>
        <h2>"Remove {contained(player.name)}?"</h2>
        <p>
          "Their puzzles and attempts will stay. The invitation link will be replaced by a new one."
        </p>
      </hgroup>
      <footer>
        <button type="button" autofocus on.click={on.close()}>"Cancel"</button>
        <button class="primary danger">"Remove"</button>
      </footer>
    </form>
  </dialog.AlertDialog>
}

view PlayerRow(round: ShownRound, player: ShownPlayer, on.remove) {
  <li>
    <Avatar name={player.name}/>
    <span class="name">{contained(player.name)}</span>
    if player.is_host { <span class="badge">"Host"</span> }
    if player.is_done and round.is_open { <span class="badge success">"Done"</span> }
    if player.has_left { <span class="badge">"Left"</span> }
    if round.may_host and not player.is_host {
      <button class="ghost icon small" aria-label="Remove {player.name}" on.click={on.remove()}>
        <Icon name={icons.x}/>
      </button>
    }
  </li>
}

view DoneSwitch(round: ShownRound) {
  live is_done = Server.players.set_done.pending_for(round.id)?.is_done
    else round.players.any(player => player.is_me and player.is_done)

  <label>
    <input
      type="checkbox"
      role="switch"
      checked={@is_done}
      on.change={Server.players.set_done(round.id, checked)}
    />
    "I'm done with this round"
  </label>
}

fn leave(round_id: Text) {
  detail =
    "Your puzzles and attempts will stay in it. To come back, you'll need the invitation link."
  if await dialog.confirm(
    "Leave this round?",
    detail: detail,
    accept: "Leave",
    is_destructive: true,
  ) {
    await Server.players.leave(round_id)
    router.push("/")
  }
}

pub view InvitationPanel(round_id: Text, code: Str) {
  // The server draws the first screen, and only the browser knows the site's address.
  var origin = ""
  live link: Text = "{@origin}/join/{code}"

  task find_origin { @origin = window.location.origin }

  <div class="card stack">
    <hgroup><h2>"Invite friends"</h2><p>"Anyone who has this link can join."</p></hgroup>
    <input aria-label="Invitation link" readonly value={@link}/>
    <button on.click={await copy_link(@link)}><Icon name={icons.link}/>"Copy the link"</button>
    <button class="ghost small" on.click={await replace_link(round_id)}>"Replace the link"</button>
  </div>
}

fn replace_link(round_id: Text) {
  detail = "The old one will stop working. Everyone who is in the round will stay."
  if await dialog.confirm("Replace the link?", detail: detail, accept: "Replace") {
    await Server.players.replace_link(round_id)
  }
}

fn copy_link(link: Text) {
  if await Clipboard.write(link) {
    toasts.show("The link has been copied.", kind: :success)
  } else {
    toasts.show(
      "This browser wouldn't copy it. Select the link and copy it yourself.",
      kind: :error,
    )
  }
}
