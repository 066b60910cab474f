// One game. The server says which scene this person is in.
import ../../src/game_view
import ./layout { Shell }
import ./lobby { Lobby }

view GameScreen(code: Text) at "/games/{code}" in Shell {
  live game = await Server.game_view.show(code)

  <title>{@game.place}</title>
  <main class="flow">
    <h1>{@game.place}</h1>
    match @game.scene {
      :gathering(passage) => <Lobby game={@game} passage={passage}/>
      else => <p>"The game has begun."</p>
    }
  </main>
}
