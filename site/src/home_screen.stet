// The first screen, which lists the user's games.
import ../../src/overview
import ./layout { Shell }
import ./join_screen { JoinByCode }

view HomeScreen() at "/" in Shell {
  live games = await Server.overview.open_games()

  <main class="flow">
    <h1>"Your games"</h1>
    <JoinByCode/>
    <a class="button primary" href="/carve">"Carve a passage"</a>
    <ul class="list">
      for game in @games { <li><a href="/games/{game.code}">{game.place}</a></li> }
    </ul>
  </main>
}
