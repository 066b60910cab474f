import ../../src/invitations
import ./join_screen

// Invites the people of a finished game to the next.
pub view PlayAgain(code: Text) {
  live invitations = Server.invitations.to_play_again(code)

  <div class="row">
    for invitation in @invitations else [] {
      <button class="primary" on.click={await join_screen.join(invitation.code)}>
        "Join {invitation.host_name}'s "
        if invitation.kind is :expedition { "expedition" } else { "next game" }
      </button>
    }
    <a class="button" href="/carve?after={code}">"Carve the next passage"</a>
  </div>
}
