// Skipping a player who has run out of time. deadlines.tests tries it with a device's clock wrong.
import tasks
import test_tabs
import server/scenarios { wait }
import ./account { joined }
import ./friends { begun }
import ./main { play }
import ./playing
import ../share/pace { Pace }

with scenarios

test "a turn can be skipped only once its time is up, and the next gets its full time" {
  (pace, limit) = each((Pace.together, 2m), (Pace.slow, 24h))
  play(() => {
    friends = begun(pace)
    next_player = friends.id_of(friends.waiting_player())
    wait(limit - 5s)
    expect friends.cy.send(Server.playing.skip_turn(friends.code, 1)) fails e
      and e.message == "They still have time to choose."
    wait(5s)
    friends.cy.send(Server.playing.skip_turn(friends.code, 1))
    expect friends.turn().player_id == next_player and friends.turn().words_gone == 0
    expect friends.cy.send(Server.playing.skip_turn(friends.code, 2)) fails e
      and e.message == "They still have time to choose."
  })
}

test "a late player can't pass or be skipped by a stranger, and can still move" {
  play(() => {
    friends = begun()
    wait(3m)
    skipping = Server.playing.skip_turn(friends.code, 1)
    expect friends.player_to_move().send(skipping) fails e
      and e.message == "You can't skip your own turn."
    expect joined("Di").send(skipping) fails e and e.kind is :not_found
    friends.weather(0)
  })
}

test "two skips and a late move that come at once end just one turn" {
  play(() => {
    friends = begun()
    wait(3m)
    skipping = Server.playing.skip_turn(friends.code, 1)
    racers = [
      (friends.cy, skipping),
      (friends.waiting_player(), skipping),
      (friends.player_to_move(), friends.weathering(0)),
    ]
    simulate(only: [], () => {
      replies = tasks.map_index(racers.size, i => racers[i].0.post_call(racers[i].1))
      expect replies.count(reply => reply.status() == 200) == 1
    })

    expect friends.turn().number == 2
  })
}

test "the others are offered a skip when the time is up" with test_tabs {
  play(() => {
    friends = begun()
    label = "Skip {friends.seen_by(friends.player_to_move()).you.name}'s turn"
    (late, other) =
      (friends.tab_of(friends.player_to_move()), friends.tab_of(friends.waiting_player()))
    wait(100s)
    expect not other.is_visible(label)
    wait(25s)
    expect not late.is_visible(label)
    other.click(label)
    wait(1s)
    expect other.title().starts_with("Your turn") and not late.screen().contains("Skip")
  })
}
