// A game as a player sees it.
import icons { Icon }
import ../../share/passage
import ../../src/game_view { GameView, ShownTurn, ShownWord }
import ../../src/playing
import ./direction
import ./face { ChoosableFace, WornFace }
import ./keep_clear { KeptClear, Tap }
import ./secret_mood { SecretMood }
import ./standings { Standings }
import ./turns { Turns }
import ./wording

// A player can try words out while they wait. Nothing is sent until they confirm one in their turn.
pub view Weathering(game: GameView, turn: ShownTurn, words: List<ShownWord>) {
  var tapped: Tap? = none

  // Someone else may have taken the word since.
  live chosen: Tap? = if @tapped is some(tap) and words[tap.position].gone_at is none {
    tap
  } else {
    none
  }

  fn choose(position: Int) {
    @tapped = if @chosen?.position == position { none } else { keep_clear.tap_on(position) }
  }

  <div class="with-aside">
    <div class="stack">
      <ChoosableFace words={words} chosen={@chosen?.position} on.choose={choose(value)}/>
      <MoveCard game={game} turn={turn} words={words} chosen={@chosen}/>
    </div>
    <Sidebar game={game} turn={turn} words={words}/>
  </div>
}

// What the rock would read without the chosen word, and the button that takes it.
view MoveCard(game: GameView, turn: ShownTurn, words: List<ShownWord>, chosen: Tap?) {
  live is_my_turn = turn.player_id == game.you.id
  live move: Tap? = if @is_my_turn { chosen } else { none }

  <KeptClear tap={@move} selector=".reads">
    view card(perch) {
      <div class="card reads" class.pinned={@move is not none and perch is none} tabindex="-1">
        <Reads
          label={if chosen is none { "It now reads" } else { "It would read" }}
          text={wording.text_as_found(words, chosen?.position)}
        />
        if not @is_my_turn {
          <button disabled>"Wait for your turn"</button>
        } else if chosen?.position is some(position) {
          <button
            class="primary"
            data-perch={perch?.name}
            on.click={await Server.playing.weather(game.code, turn.number, position)}
          >
            <Icon name={icons.wind}/>"Weather “{passage.bare(words[position].text)}”"
          </button>
        } else {
          <button disabled>"Choose a word above"</button>
        }
      </div>
    }
  </KeptClear>
}

pub view BeingRead(game: GameView, words: List<ShownWord>) {
  <div class="with-aside">
    <div class="stack">
      <WornFace words={words}/>
      <div class="card reads">
        <Reads label="{wording.traveler_name(game)} finds" text={wording.text_as_found(words)}/>
      </div>
    </div>
    <Sidebar game={game} turn={none} words={words}/>
  </div>
}

view Reads(label: Str, text: Str) {
  <div><small class="muted">{label}</small><p id="reads" dir={direction.of(text)}>{text}</p></div>
}

view Sidebar(game: GameView, turn: ShownTurn?, words: List<ShownWord>) {
  live last_step = words.count(word => word.gone_at is not none)

  <aside class="stack">
    if game.you.mood is some(mood) { <SecretMood mood={mood}/> }
    <Turns game={game} turn={turn}/>
    if @last_step > 0 {
      <div class="card stack">
        <h2>"The last round"</h2>
        <ul id="last-round">
          for ago in 0..game.players.size {
            if wording.removal(game, words, @last_step - ago) is some(line) { <li>{line}</li> }
          }
        </ul>
      </div>
    }
    <Standings game={game}/>
  </aside>
}
