// A finished game: who won, what everyone was after, and how the face wore down.
import ../../share/mood { Mood }
import ../../src/game_view { GameView, ShownWord }
import ./mood_icon { MoodIcon }
import ./person_row { PersonRow }
import ./replay { Replay }
import ./wording

pub view Ending(game: GameView, words: List<ShownWord>, picked: Mood) {
  <div class="with-aside">
    <Replay game={game} words={words}/>
    <aside class="stack">
      <div class="card verdict first-on-phone">
        <blockquote>"“{wording.as_found(words)}”"</blockquote>
        <MoodIcon mood={picked}/>
        <p>"{wording.traveler_name(game)} found it {picked.name}."</p>
        <h2>{outcome(game, picked)}</h2>
      </div>
      <div class="card stack">
        <h2>"The secret moods"</h2>
        <ul class="list">
          for player in game.players {
            mood = player.mood else continue
            <PersonRow person={player}>
              <span class="badge" class.success={mood == picked}>{mood.label}</span>
            </PersonRow>
          }
        </ul>
      </div>
    </aside>
  </div>
}

fn outcome(game: GameView, picked: Mood) -> Text {
  winner = game.players.first_where(player => player.mood == picked)
    else return "Nobody held that mood. The mountain wins."
  if winner.is_you { "You win!" } else { "{winner.name} wins!" }
}
