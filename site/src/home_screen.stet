// The first screen has the games that the user is in, and the remnants of those that are over.
import icons { Icon }
import widgets/relative_time { RelativeTime }
import ../../src/overview { OpenGame, Record, Remnant }
import ./face { CarvedWord, Face }
import ./join_screen { JoinByCode }
import ./layout { Shell }
import ./mood_icon { MoodIcon }
import ./welcome { HowToPlay }

const page_size = 12

view HomeScreen(edit shown: Size = page_size) at "/" in Shell {
  live games = await Server.overview.open_games()
  live history = await Server.overview.history(@shown)

  <main class="flow">
    <header>
      <h1>"Your games"</h1>
      <JoinByCode/>
      <a class="button primary" href="/carve"><Icon name={icons.pickaxe}/>"Carve a passage"</a>
    </header>
    if @games.is_empty() {
      <div class="empty">
        <Icon name={icons.mountain_snow}/>
        <p>"The mountains are quiet. Carve a passage, or join a friend's game with its code."</p>
      </div>
    } else {
      <div class="tiles">
        for game in @games { <OpenGameTile game={game}/> }
      </div>
    }
    if @history.remnants.is_empty() {
      <section><HowToPlay/></section>
    } else {
      <section>
        <header><h2>"Remnants"</h2><RecordLine record={@history.record}/></header>
        <div class="tiles">
          for remnant in @history.remnants { <RemnantTile remnant={remnant}/> }
        </div>
        if @history.has_more {
          <button on.click={@shown += page_size}>"Show older remnants"</button>
        }
      </section>
    }
  </main>
}

view OpenGameTile(game: OpenGame) {
  <a class="card open-game" href="/games/{game.code}">
    <h2>{game.place}</h2>
    if game.leg_number is some(number) { <small class="leg">"Leg {number} of an expedition"</small> }
    <small class="muted">{game.names.join(", ")}</small>
    <span class="badge" class.primary={game.needs_you}>{game.status}</span>
  </a>
}

view RecordLine(record: Record) {
  <p class="row" id="record">
    if record.played > 0 {
      <span class="badge">"Won {record.won} of {record.played}"</span>
    }
    if record.readings > 0 {
      <span class="badge">
        "Found a player's mood in {record.true_readings} of {record.readings}"
      </span>
    }
  </p>
}

view RemnantTile(remnant: Remnant) {
  <a class="remnant" href="/games/{remnant.code}">
    <Face text={remnant.words}><CarvedWord text={remnant.words}/></Face>
    <div class="caption">
      if remnant.picked is some(mood) { <MoodIcon mood={mood}/> }
      <div>
        <strong>{result_of(remnant)}</strong>
        <small class="muted">
          "{remnant.place}, " <RelativeTime at={remnant.finished_at} is_past={true}/>
        </small>
      </div>
    </div>
  </a>
}

fn result_of(remnant: Remnant) -> Text {
  mood = remnant.picked else return "Unread"
  "{mood.label}: {remnant.winner else "the mountain"} won"
}
