// A finished game: who won, what everyone was after, and how the face wore down.
import ../../share/mood { Mood }
import ../../src/game_view { GameView, ShownWord }
import ./carve_again { CarveAgain }
import ./direction
import ./mood_icon { MoodIcon }
import ./person_row { PersonRow }
import ./replay { Replay }
import ./standings { Standings }
import ./wording
import ../../src/overview
import ./play_again { PlayAgain }
import ./remnants { Remnants }

pub view Ending(game: GameView, words: List<ShownWord>, picked: Mood?) {
  live remnant = wording.text_as_found(words)

  <div class="with-aside">
    <Replay game={game} words={words}/>
    <aside class="stack">
      <div class="card verdict first-on-phone">
        <blockquote dir={direction.of(@remnant)}>"“{@remnant}”"</blockquote>
        if picked is some(mood) {
          <MoodIcon mood={mood}/>
          <p>"{wording.traveler_name(game)} found it {mood.name}."</p>
          <h2>{outcome(game, mood)}</h2>
        } else {
          <p>"{wording.traveler_name(game)} didn't pick a mood in time."</p>
          <h2>"Unread. Nobody wins."</h2>
        }
      </div>
      <Standings game={game}/>
      <div class="card stack">
        <h2>"The secret moods"</h2>
        <ul class="list">
          for player in game.players {
            mood = player.mood else continue
            <PersonRow person={player}>
              <span class="badge" class.success={mood == picked}>{mood.label}</span>
            </PersonRow>
          }
        </ul>
      </div>
      if game.leg is none { <PlayAgain code={game.code}/> }
      <CarveAgain code={game.code}/>
    </aside>
  </div>
  if game.leg is some(leg) { <Legs code={leg.expedition}/> }
}

fn outcome(game: GameView, picked: Mood) -> Text {
  winner = game.players.first_where(player => player.mood == picked)
    else return "Nobody held that mood. The mountain wins."
  prize = if game.leg is none { "" } else { " the leg" }
  if winner.is_you { "You win{prize}!" } else { "{winner.name} wins{prize}!" }
}

// These are only sent once the expedition is over.
view Legs(code: Text) {
  live answer = Server.overview.legs(code)

  if @answer is some(legs) and not legs.is_empty() {
    <section><h2>"The expedition's legs"</h2><Remnants remnants={legs}/></section>
  }
}
