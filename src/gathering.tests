import server/scenarios { anonymous, kill, start }
import ./account { joined }
import ./main { play }
import ./overview

with scenarios

test "a game is carved once, even if the call is sent again after a restart" {
  play(() => {
    ann = joined("Ann")
    same_call = ann.with_header("idempotency-key", "k1")
    code = same_call.send(Server.gathering.carve())
    kill()
    start([])
    expect same_call.send(Server.gathering.carve()) == code
    expect ann.send(Server.overview.open_games()).map(game => game.code) == [code]
    expect joined("Bo").send(Server.overview.open_games()).is_empty()
    expect anonymous().send(Server.overview.open_games()) fails e and e.kind is :signed_out
  })
}
