// Whose turn it is, and how many are left. The traveler sees this too.
import ../../src/deadlines
import ../../src/game_view { GameView, ShownTurn }
import ./person_row { PersonRow }
import ../../src/playing
import ./wording

// There's no turn once six words remain.
pub view Turns(game: GameView, turn: ShownTurn?) {
  <div class="card stack">
    if turn is some(current) {
      <h2>"{current.words_to_go.with_noun("turn", "turns")} to go"</h2>
      <small class="muted">{game.pace.label}</small>
      <progress
        aria-label="Words weathered"
        value={current.words_gone}
        max={current.words_gone + current.words_to_go}
      ></progress>
    }
    <ul class="list">
      for player in game.players {
        is_current = turn?.player_id == player.id
        <PersonRow person={player} class.to-move={is_current}>
          if is_current { <span class="badge primary">"Choosing"</span> }
        </PersonRow>
      }
      if game.traveler is some(traveler) {
        <PersonRow person={traveler}><span class="badge">"Traveler"</span></PersonRow>
      }
    </ul>
    if turn is some(current) and current.player_id != game.you.id {
      <SkipOffer game={game} turn={current}/>
    }
  </div>
}

view SkipOffer(game: GameView, turn: ShownTurn) {
  live overdue = Server.deadlines.overdue(game.code)

  if @overdue == :turn(turn.number) {
    <button on.click={await Server.playing.skip_turn(game.code, turn.number)}>
      "Skip {wording.player_name(game, turn.player_id)}'s turn"
    </button>
  }
}
