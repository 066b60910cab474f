import router
import widgets/dialog
import ../../share/kind { Kind }
import ../../share/pace { Pace }
import ../../src/gathering
import ./terms { Terms }

// Opens a new game with the passage of the finished game `code`.
pub view CarveAgain(code: Text) {
  var is_open = false

  <div class="row">
    <button on.click={@is_open = true}>"Carve this passage again"</button>
  </div>
  if @is_open {
    <dialog.Dialog aria-label="Carving again" on.close={@is_open = false}>
      <h2>"Carve it for a new game"</h2>
      <p>
        "You'll be the host, and friends join by a new link. "
        "The traveler has to be someone who hasn't seen this passage."
      </p>
      <form on.submit={await carve_again(code, form)}>
        <Terms/>
        <footer>
          <button type="button" on.click={@is_open = false}>"Cancel"</button>
          <button class="primary">"Carve it"</button>
        </footer>
      </form>
    </dialog.Dialog>
  }
}

fn carve_again(earlier: Text, pace: Pace, kind: Kind) {
  code = await Server.gathering.carve_again(earlier, pace, kind)
  router.push("/games/{code}")
}
