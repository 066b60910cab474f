// The traveler reads the remnant, and picks its mood.
import ../../share/mood { Mood }
import ../../src/game_view { GameView }
import ../../src/playing
import ./direction
import ./face { InReadingOrder }
import ./mood_icon { MoodIcon }
import ./mountainside { Mountainside }
import ./standings { Standings }

pub view Reading(game: GameView, remnant: List<Text>) {
  var chosen: Mood? = none
  live line = remnant.join(" ")

  <div class="reading">
    <div class="stack">
      <Mountainside>
        <div class="remnant carved">
          <InReadingOrder words={remnant}>
            view word(i) {
              <span class="word" style.animation-delay="{i * 350}ms">{remnant[i]}</span>
            }
          </InReadingOrder>
        </div>
      </Mountainside>
      // Capitals can make two words look alike, as they do "sinir" and "sınır".
      <p id="spelled" dir={direction.of(@line)}>{@line}</p>
    </div>
    <div class="card stack">
      <h2>"What is its mood?"</h2>
      <div class="moods">
        for mood in Mood.all {
          <button
            class="plain"
            aria-label={mood.label}
            aria-pressed={@chosen == mood}
            on.click={@chosen = mood}
          >
            <MoodIcon mood={mood}/>
            <span>
              <strong>{mood.label}</strong><small class="muted wide-only">{mood.hint}</small>
            </span>
          </button>
        }
      </div>
      if @chosen is some(mood) {
        <button class="primary" on.click={await Server.playing.pick_mood(game.code, mood)}>
          "Declare it {mood.name}"
        </button>
      } else {
        <button disabled>"Choose a mood above"</button>
      }
    </div>
    <Standings game={game}/>
  </div>
}
