// The first screen, which lists the user's games.
import ../../src/gathering
import ../../src/overview
import ./layout { Shell }

view HomeScreen() at "/" in Shell {
  live games = await Server.overview.open_games()

  <main class="flow">
    <h1>"Your games"</h1>
    <form on.submit={_ = await Server.gathering.carve(form)}>
      <label>"Passage" <textarea name="passage"></textarea></label>
      <button class="primary">"Carve it"</button>
    </form>
    <ul class="list">
      for game in @games { <li>{game.place}</li> }
    </ul>
  </main>
}
