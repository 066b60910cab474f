// The two ways into a game: its link, and its code.
import router
import ../../src/invitations
import ./face { PhraseFace }
import ./kind_note { KindNote }
import ./layout { Shell }
import ./welcome { HowToPlay }

view JoinScreen(code: Text) at "/join/{code}" in Shell {
  live invitation = await Server.invitations.show(code)
  live gathered = @invitation.headcount.with_noun("person has", "people have")

  <title>"Join {@invitation.place}"</title>
  <main class="flow">
    <div class="with-aside">
      <PhraseFace text={@invitation.place}/>
      <div class="card stack">
        <h1>"You're invited"</h1>
        <p>"{@invitation.host_name} has carved a passage here, and {@gathered} gathered."</p>
        <KindNote kind={@invitation.kind}/>
        <button class="primary" on.click={await join(code)}>
          if @invitation.has_joined { "Back to the game" } else { "Join the game" }
        </button>
      </div>
    </div>
    <HowToPlay/>
  </main>
}

pub view JoinByCode() {
  <form class="row" on.submit={await join(form)}>
    <div>
      <input
        name="typed"
        aria-label="Game code"
        placeholder="Game code"
        size="11"
        required
        autocomplete="off"
      />
    </div>
    <button>"Join"</button>
  </form>
}

pub fn join(typed: Text) {
  code = typed.replace(" ", "").upper_ascii()
  await Server.invitations.join(code)
  router.push("/games/{code}")
}
