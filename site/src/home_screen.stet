// The first screen, which lists the user's games.
import ../../src/gathering
import ../../src/overview
import ./layout { Layout }

view HomeScreen() at "/" in Layout {
  live games = await Server.overview.open_games()

  <h1>"Your games"</h1>
  <button on.click={Server.sign_out("/")}>"Sign out"</button>
  <form on.submit={_ = await Server.gathering.carve(form)}>
    <label>"Passage" <textarea name="passage"></textarea></label>
    <button class="primary">"Carve it"</button>
  </form>
  <ul class="list">
    for game in @games { <li>{game.place}</li> }
  </ul>
}
