// A game as a player sees it.
import icons { Icon }
import ../../share/passage
import ../../src/game_view { GameView, ShownTurn, ShownWord }
import ../../src/playing
import ./direction
import ./face { CarvedWord, ChoosableWord, Face }
import ./secret_mood { SecretMood }
import ./standings { Standings }
import ./turns { Turns }
import ./wording

// A player can try words out while they wait. Nothing is sent until they confirm one in their turn.
pub view Weathering(game: GameView, turn: ShownTurn, words: List<ShownWord>) {
  var clicked: Int? = none

  // Someone else may have taken the word since.
  live chosen: Int? = if @clicked is some(at) and words[at].gone_at is none { at } else { none }
  live is_my_turn = turn.player_id == game.you.id

  <div class="with-aside">
    <div class="stack">
      <Face text={wording.as_carved(words)}>
        for position, word in words key position {
          <ChoosableWord
            text={word.text}
            position={position}
            is_gone={word.gone_at is not none}
            is_chosen={@chosen == position}
            on.choose={@clicked = if @chosen == position { none } else { position }}
          />
        }
      </Face>
      <div class="card reads" class.pinned={@chosen is not none and @is_my_turn} tabindex="-1">
        <Reads
          label={if @chosen is none { "It now reads" } else { "It would read" }}
          text={wording.as_found(words, @chosen)}
        />
        if not @is_my_turn {
          <button disabled>"Wait for your turn"</button>
        } else if @chosen is some(position) {
          <button
            class="primary"
            on.click={await Server.playing.weather(game.code, turn.number, position)}
          >
            <Icon name={icons.wind}/>"Weather “{passage.bare(words[position].text)}”"
          </button>
        } else {
          <button disabled>"Choose a word above"</button>
        }
      </div>
    </div>
    <Sidebar game={game} turn={turn} words={words}/>
  </div>
}

pub view BeingRead(game: GameView, words: List<ShownWord>) {
  <div class="with-aside">
    <div class="stack">
      <Face text={wording.as_carved(words)}>
        for position, word in words key position {
          <CarvedWord text={word.text} is_gone={word.gone_at is not none}/>
        }
      </Face>
      <div class="card reads">
        <Reads label="{wording.traveler_name(game)} finds" text={wording.as_found(words)}/>
      </div>
    </div>
    <Sidebar game={game} turn={none} words={words}/>
  </div>
}

view Reads(label: Str, text: Str) {
  <div><small class="muted">{label}</small><p id="reads" dir={direction.of(text)}>{text}</p></div>
}

view Sidebar(game: GameView, turn: ShownTurn?, words: List<ShownWord>) {
  live last_step = words.count(word => word.gone_at is not none)

  <aside class="stack">
    if game.you.mood is some(mood) { <SecretMood mood={mood}/> }
    <Turns game={game} turn={turn}/>
    if @last_step > 0 {
      <div class="card stack">
        <h2>"The last round"</h2>
        <ul id="last-round">
          for ago in 0..game.players.size {
            if wording.removal(game, words, @last_step - ago) is some(line) { <li>{line}</li> }
          }
        </ul>
      </div>
    }
    <Standings game={game}/>
  </aside>
}
