// Shows the face wearing down, a word at a time.
import icons { Icon }
import ../../src/game_view { GameView, ShownWord }
import ./face { WornFace }
import ./wording

// The traveler has never seen the whole passage, so it's left up for long enough to read.
const time_to_read = 6s
const time_per_word = 900ms

pub view Replay(game: GameView, words: List<ShownWord>) {
  var step = 0
  var is_playing = true
  live last_step = words.count(word => word.gone_at is not none)

  task play {
    run while @is_playing

    if @step == 0 { await sleep(time_to_read) }
    while @step < @last_step {
      @step += 1
      await sleep(time_per_word)
    }

    @is_playing = false
  }

  fn go_to(wanted: Int) {
    @is_playing = false
    @step = wanted
  }

  fn toggle() {
    if not @is_playing and @step == @last_step { @step = 0 }
    @is_playing = not @is_playing
  }

  <div class="stack">
    <WornFace words={words} step={@step}/>
    <div class="card controls">
      <button on.click={toggle()}>
        if @is_playing {
          <Icon name={icons.pause}/>"Pause"
        } else if @step == @last_step {
          <Icon name={icons.rotate_ccw}/>"Replay"
        } else {
          <Icon name={icons.play}/>"Play"
        }
      </button>
      <p id="caption">{wording.removal(game, words, @step) else "As it was carved"}</p>
      <small class="muted number">"{words.size - @step} words"</small>
      <input
        type="range"
        aria-label="Words weathered"
        min="0"
        max={@last_step}
        value={@step}
        on.input={go_to(value)}
      />
    </div>
  </div>
}
