// One game. The server says which scene this person is in.
import tab
import ../../src/game_view { GameView }
import ./layout { Shell }
import ./lobby { Lobby }
import ./weathering { BeingRead, Weathering }
import ./wording
import ./approach { Approach }
import ./reading { Reading }
import ./ending { Ending }
import ./host_tools { CallOff }
import ./standings { StandingsCard }
import ./time_to_pick { TimeToPick }
import ./whats_next { WhatsNext }

view GameScreen(code: Text) at "/games/{code}" in Shell {
  live destination = await Server.game_view.at_address(code)

  // A hidden tab doesn't follow changes, but its title should still say when it's your turn.
  task keep_title_fresh {
    run while not tab.visible

    loop {
      await sleep(10s)
      Server.refresh()
    }
  }

  <main class="flow">
    match @destination {
      :game(game) => <Game game={game}/>
      :called_off_leg(expedition) => <CalledOffLeg expedition={expedition}/>
    }
  </main>
}

view Game(game: GameView) {
  <title>
    {if wording.is_your_move(game) { "Your turn at {game.place}" } else { game.place }}
  </title>
  <header>
    <hgroup>
      <h1>
        {game.place}
        if game.leg is some(leg) { " " <span id="leg" class="badge">"Leg {leg.number}"</span> }
      </h1>
      <p id="status" role="status" class.your-move={wording.is_your_move(game)}>
        {wording.status(game)}
      </p>
    </hgroup>
    if game.you.is_host and game.scene is :gathering(_) | :weathering(_, _) {
      <CallOff code={game.code} leg_number={game.leg?.number}/>
    }
  </header>
  if game.scene is :being_read(_) | :reading(_) { <TimeToPick game={game}/> }
  if game.scene is :finished(_, _) and game.leg is some(leg) { <WhatsNext code={leg.expedition}/> }
  match game.scene {
    :gathering(passage) => <Lobby game={game} passage={passage}/>
    :weathering(turn, words) => <Weathering game={game} turn={turn} words={words}/>
    :being_read(words) => <BeingRead game={game} words={words}/>
    :approaching(turn) => <Approach game={game} turn={turn}/>
    :reading(remnant) => <Reading game={game} remnant={remnant}/>
    :finished(words, picked) => <Ending game={game} words={words} picked={picked}/>
  }
}

view CalledOffLeg(expedition: Text) {
  <title>"This leg was called off"</title>
  <h1>"This leg was called off"</h1>
  <WhatsNext code={expedition}/>
  <div class="with-aside"><StandingsCard code={expedition}/></div>
}
