// Where an invitation link leads. A visitor signs in first, and then comes back here.
import icons { Icon }
import router
import ../../src/players
import ./layout { Layout }
import ./name_text { contained }

view JoinScreen(code: Text) at "/join/{code}" in Layout {
  live invitation = await Server.players.invitation(code)

  <title>"Join {contained(@invitation.title)}"</title>
  <div class="card stack invitation">
    <Icon name={icons.mail_open}/>
    <hgroup>
      <p>"{contained(@invitation.host)} invites you to"</p><h1>{contained(@invitation.title)}</h1>
    </hgroup>
    if @invitation.round_id is some(id) {
      <p>"You're in this round."</p>
      <a class="button primary" href="/rounds/{id}">"Go to the round"</a>
    } else if @invitation.is_open {
      <p>
        "Fold and punch a sheet for your friends to puzzle over, and work out how they made theirs."
      </p>
      <button
        class="primary"
        on.click={
          id = await Server.players.join(code)
          router.replace("/rounds/{id}")
        }
      >
        "Join the round"
      </button>
    } else {
      <p>
        "This round has been closed. Ask {contained(@invitation.host)} for the next one's link."
      </p>
    }
  </div>
}
