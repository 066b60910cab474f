// A game as a player sees it.
import icons { Icon }
import page { Rect }
import ../../share/passage
import ../../src/game_view { GameView, ShownTurn, ShownWord }
import ../../src/playing
import ./direction
import ./face { CarvedWord, ChoosableWord, Face }
import ./keep_clear { Perch }
import ./secret_mood { SecretMood }
import ./standings { Standings }
import ./turns { Turns }
import ./wording

// A player can try words out while they wait. Nothing is sent until they confirm one in their turn.
pub view Weathering(game: GameView, turn: ShownTurn, words: List<ShownWord>) {
  var clicked: Int? = none
  var clicked_spot: Rect? = none

  // Where the button for the move floats, if its card is in the way.
  var perch: Perch? = none

  // Someone else may have taken the word since.
  live chosen: Int? = if @clicked is some(at) and words[at].gone_at is none { at } else { none }
  live is_my_turn = turn.player_id == game.you.id
  live can_move = @chosen is not none and @is_my_turn

  fn choose(position: Int) {
    @clicked = if @chosen == position { none } else { position }
    @clicked_spot = page.rect("#word-{position}")
  }

  // A move can't be undone, so its button stays off the chosen word, and off the spot where that
  // was clicked. The page may have scrolled since, or shifted as the turn came.
  task keep_button_clear {
    run while @can_move
    restart on @chosen

    @perch = none
    loop {
      await next_draw()
      (some(cover), some(word), some(spot)) = (
        page.rect(if @perch is none { ".reads" } else { ".reads button" }),
        page.rect(".word[aria-pressed=true]"),
        @clicked_spot,
      ) else return

      if keep_clear.is_near(cover, word) or keep_clear.is_near(cover, spot) {
        @perch = keep_clear.perch_away_from(word, spot, Window.size().1)
      }

      await Window.wait_for(["scroll", "resize"])
    }
  }

  <div class="with-aside">
    <div class="stack">
      <Face words={wording.as_carved(words)}>
        view word(position) {
          <ChoosableWord
            text={words[position].text}
            position={position}
            is_gone={words[position].gone_at is not none}
            is_chosen={@chosen == position}
            on.choose={choose(position)}
          />
        }
      </Face>
      <div class="card reads" class.pinned={@can_move and @perch is none} tabindex="-1">
        <Reads
          label={if @chosen is none { "It now reads" } else { "It would read" }}
          text={wording.as_found(words, @chosen)}
        />
        if not @is_my_turn {
          <button disabled>"Wait for your turn"</button>
        } else if @chosen is some(position) {
          <button
            class="primary"
            data-perch={@perch?.name}
            on.click={await Server.playing.weather(game.code, turn.number, position)}
          >
            <Icon name={icons.wind}/>"Weather “{passage.bare(words[position].text)}”"
          </button>
        } else {
          <button disabled>"Choose a word above"</button>
        }
      </div>
    </div>
    <Sidebar game={game} turn={turn} words={words}/>
  </div>
}

pub view BeingRead(game: GameView, words: List<ShownWord>) {
  <div class="with-aside">
    <div class="stack">
      <Face words={wording.as_carved(words)}>
        view word(position) {
          <CarvedWord text={words[position].text} is_gone={words[position].gone_at is not none}/>
        }
      </Face>
      <div class="card reads">
        <Reads label="{wording.traveler_name(game)} finds" text={wording.as_found(words)}/>
      </div>
    </div>
    <Sidebar game={game} turn={none} words={words}/>
  </div>
}

view Reads(label: Str, text: Str) {
  <div><small class="muted">{label}</small><p id="reads" dir={direction.of(text)}>{text}</p></div>
}

view Sidebar(game: GameView, turn: ShownTurn?, words: List<ShownWord>) {
  live last_step = words.count(word => word.gone_at is not none)

  <aside class="stack">
    if game.you.mood is some(mood) { <SecretMood mood={mood}/> }
    <Turns game={game} turn={turn}/>
    if @last_step > 0 {
      <div class="card stack">
        <h2>"The last round"</h2>
        <ul id="last-round">
          for ago in 0..game.players.size {
            if wording.removal(game, words, @last_step - ago) is some(line) { <li>{line}</li> }
          }
        </ul>
      </div>
    }
    <Standings game={game}/>
  </aside>
}
