import server/scenarios { anonymous, kill, start }
import ./account { joined }
import ./main { play }
import ./overview
import ./friends { kings_boast }
import ./game_view

with scenarios

test "a game is carved once, even if the call is sent again after a restart" {
  play(() => {
    ann = joined("Ann")
    same_call = ann.with_header("idempotency-key", "k1")
    code = same_call.send(Server.gathering.carve(kings_boast))
    kill()
    start([])
    expect same_call.send(Server.gathering.carve(kings_boast)) == code
    expect ann.send(Server.overview.open_games()).map(game => game.code) == [code]
    expect joined("Bo").send(Server.overview.open_games()).is_empty()
    expect anonymous().send(Server.overview.open_games()) fails e and e.kind is :signed_out
  })
}

test "the host sees the passage, and a stranger can't find the game" {
  play(() => {
    ann = joined("Ann")
    show = Server.game_view.show(ann.send(Server.gathering.carve(kings_boast)))
    expect ann.send(show).scene == :gathering(kings_boast.replace("\n", " "))
    expect joined("Bo").send(show) fails e and e.kind is :not_found
  })
}
