// Carving and playing an expedition's later legs.
import calls { Edit }
import tasks
import server/scenarios { move_clock }
import ../share/mood
import ../share/pace { Pace }
import ./account { joined }
import ./beginning
import ./chance
import ./friends { kings_boast, other_passage }
import ./gathering
import ./invitations
import ./main { play }
import ./overview
import ./party { after_first_leg, set_out }
import ./playing

with scenarios

test "four friends each travel once, and their legs count in history and records" {
  play(() => {
    party = after_first_leg()
    _ = party.play_leg("Cy", "Bo", :unheld)
    _ = party.play_leg("Bo", "Di", :mood_of("Cy"))
    stale = party.carving()
    _ = party.play_leg("Di", "Ann", :mood_of("Di"))
    expect party.standings() == "Cy 3, Di 3, Bo 2, Ann 1"
    expect party.seen_by("Bo").outlook is :over(winners)
      and winners.map(it => it.name) == ["Cy", "Di"]

    for _, member in party.members {
      expect member.send(stale) fails e and e.message == "This expedition is over."
      expect member.send(party.leaving()) fails e and e.message == "This expedition is over."
    }

    history = party.who("Bo").send(Server.overview.history(9))
    expect history.remnants.size == 4
    expect history.record == overview.Record { played: 3, won: 1, readings: 1, true_readings: 0 }
  })
}

test "only the next carver carves, and the leg is then an ordinary game that has begun" {
  pace = each(Pace.together, Pace.slow)
  play(() => {
    (party, ed) = (after_first_leg(pace), joined("Ed"))
    carving = party.carving()
    for name in ["Ann", "Bo"] {
      expect party.who(name).send(carving) fails e and e.message == "It isn't your turn to carve."
    }

    expect ed.send(carving) fails e and e.kind is :not_found
    cy = party.who("Cy")
    leg = cy.send(carving)
    game = party.leg_seen_by("Cy", leg)
    expect game.you.is_host and game.pace == pace and game.leg?.number == 2
    expect game.players.map(it => it.name) == ["Cy", "Di", "Ann"]
    expect mood.are_all_different(
      ["Ann", "Cy", "Di"].map(name => party.leg_seen_by(name, leg).you.mood else never)
    )
    expect party.leg_seen_by("Bo", leg).scene is :approaching(turn) and turn.words_to_go == 34

    expect cy.send(
      Server.gathering.rewrite(leg, Edit.of(other_passage.replace("\n", " "), kings_boast))
    ) fails e and e.message == "The game has already begun."
    expect cy.send(Server.beginning.name_traveler(leg, game.players[1].id)) fails e
      and e.message == "The game has already begun."
    expect ed.send(Server.invitations.join(leg)) fails e and e.kind is :not_found
    expect party.standings() == "Bo 2, Cy 1, Di 0, Ann 0"
  })
}

test "a lot decides who goes first, and turns then follow the rota" {
  (lot, expected) = each((0, "Cy Di Ann Cy"), (1, "Di Ann Cy Di"), (839, "Ann Cy Di Ann"))
  play(() => {
    party = after_first_leg()
    carving = party.carving()
    chance.fix_leg(lot: lot)
    leg = party.who("Cy").send(carving)
    var movers = List<Text>()
    for position in 0..4 {
      game = party.leg_seen_by("Ann", leg)
      :weathering(turn, _) = game.scene else never
      mover = game.players.first_where(it => it.id == turn.player_id)?.name else never
      party.who(mover).send(Server.playing.weather(leg, turn.number, position))
      movers.push(mover)
    }

    expect movers.join(" ") == expected
  })
}

test "of two carves that come at once, just one begins a leg" {
  set_time_limit(2m)
  play(() => {
    party = after_first_leg()
    (cy, carving) = (party.who("Cy"), party.carving())
    var statuses = List<Int>()
    simulate(only: [], () => {
      statuses = tasks.map_index(2, _ => cy.post_call(carving).status())
    })

    expect statuses.sorted() == [200, 403]
    expect party.who("Bo").send(Server.overview.open_games()).size == 1
  })
}

test "a leg counts toward its carver's hundred games in a day" {
  play(() => {
    party = after_first_leg(:slow)
    cy = party.who("Cy")
    for _ in 0..100 { _ = cy.send(Server.gathering.carve(kings_boast)) }
    expect cy.send(party.carving()) fails e and e.message.starts_with("You've carved 100 passages")

    move_clock(24h)
    _ = cy.send(party.carving())
    for _ in 0..99 { _ = cy.send(Server.gathering.carve(kings_boast)) }
    expect cy.send(Server.gathering.carve(kings_boast)) fails e and e.kind is :invalid
  })
}

test "a party of nine plays nine legs, and each carves once and travels once" {
  set_time_limit(2m)
  play(() => {
    party = set_out(["Bo", "Cy", "Di", "Ed", "Flo", "Gus", "Hal", "Ivy"])
    party.finish(party.code, :mood_of("Ann"))
    rota = ["Cy", "Bo", "Di", "Ed", "Flo", "Gus", "Hal", "Ivy", "Ann"]
    for i in 1..9 { _ = party.play_leg(rota[i - 1], rota[i], :mood_of("Cy")) }
    expect party.seen_by("Ann").outlook is :over([winner]) and winner.name == "Cy"
    expect party.standings() == "Cy 17, Ann 3, Bo 1, Di 1, Ed 1, Flo 1, Gus 1, Hal 1, Ivy 1"
  })
}
