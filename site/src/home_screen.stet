// The first screen has the games that the user is in, and the remnants of those that are over.
import icons { Icon }
import ../../src/overview { OpenGame, Record }
import ./join_screen { JoinByCode }
import ./layout { Shell }
import ./remnants { Remnants }
import ./welcome { HowToPlay }

const page_size = 12

view HomeScreen(edit shown: Size = page_size) at "/" in Shell {
  live games = await Server.overview.open_games()
  live history = await Server.overview.history(@shown)

  <main class="flow">
    <header>
      <h1>"Your games"</h1>
      <JoinByCode/>
      <a class="button primary" href="/carve"><Icon name={icons.pickaxe}/>"Carve a passage"</a>
    </header>
    if @games.is_empty() {
      <div class="empty">
        <Icon name={icons.mountain_snow}/>
        <p>"The mountains are quiet. Carve a passage, or join a friend's game with its code."</p>
      </div>
    } else {
      <div class="tiles">
        for game in @games { <OpenGameTile game={game}/> }
      </div>
    }
    if @history.remnants.is_empty() {
      <section><HowToPlay/></section>
    } else {
      <section>
        <header><h2>"Remnants"</h2><RecordLine record={@history.record}/></header>
        <Remnants remnants={@history.remnants}/>
        if @history.has_more {
          <button on.click={@shown += page_size}>"Show older remnants"</button>
        }
      </section>
    }
  </main>
}

view OpenGameTile(game: OpenGame) {
  <a class="card open-game" href="/games/{game.code}">
    <h2>{game.place}</h2>
    if game.leg_number is some(number) { <small>"Leg {number} of an expedition"</small> }
    <small class="muted">{game.names.join(", ")}</small>
    <span class="badge" class.primary={game.needs_you}>{game.status}</span>
  </a>
}

view RecordLine(record: Record) {
  <p class="row" id="record">
    if record.played > 0 {
      <span class="badge">"Won {record.won} of {record.played}"</span>
    }
    if record.readings > 0 {
      <span class="badge">
        "Found a player's mood in {record.true_readings} of {record.readings}"
      </span>
    }
  </p>
}
