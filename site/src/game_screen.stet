// One game. The server says which scene this person is in.
import ../../src/game_view { GameView }
import ./layout { Shell }
import ./lobby { Lobby }
import ./sides

view GameScreen(code: Text) at "/games/{code}" in Shell {
  live game = await Server.game_view.show(code)

  <title>{@game.place}</title>
  <main class="flow">
    <hgroup><h1>{@game.place}</h1><p id="status" role="status">{status(@game)}</p></hgroup>
    match @game.scene {
      :gathering(passage) => <Lobby game={@game} passage={passage}/>
      else => {}
    }
  </main>
}

fn status(game: GameView) -> Text {
  match game.scene {
    :gathering(_) if game.you.is_host =>
      sides.still_needed(game) else "Begin when everyone is here."
    :gathering(_) => "Friends are gathering. The host will name a traveler and begin."
    else => "The game has begun."
  }
}
