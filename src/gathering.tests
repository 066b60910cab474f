import test_tabs
import server/scenarios { anonymous, kill, start }
import ./account { joined }
import ./main { play }
import ./overview
import ./friends { kings_boast }
import ./game_view
import ./friends { on_the_rock }

with scenarios

test "a game is carved once, even if the call is sent again after a restart" {
  play(() => {
    ann = joined("Ann")
    same_call = ann.with_header("idempotency-key", "k1")
    code = same_call.send(Server.gathering.carve(kings_boast))
    kill()
    start([])
    expect same_call.send(Server.gathering.carve(kings_boast)) == code
    expect ann.send(Server.overview.open_games()).map(game => game.code) == [code]
    expect joined("Bo").send(Server.overview.open_games()).is_empty()
    expect anonymous().send(Server.overview.open_games()) fails e and e.kind is :signed_out
  })
}

test "the host sees the passage, and a stranger can't find the game" {
  play(() => {
    ann = joined("Ann")
    show = Server.game_view.show(ann.send(Server.gathering.carve(kings_boast)))
    expect ann.send(show).scene == :gathering(kings_boast.replace("\n", " "))
    expect joined("Bo").send(show) fails e and e.kind is :not_found
  })
}

// ## Through the page

test "the host's words are counted as they're typed, and too few are refused" with test_tabs {
  play(() => {
    tab = joined("Ann").open_tab("/")
    tab.click("Carve a passage")
    tab.type("Passage", "Here lies - a king")
    expect tab.is_visible("4 words, add 26") and on_the_rock(tab) == "Here lies a king"
    tab.click("Carve it")
    expect tab.is_visible("Carve between 30 and 50 words.")
    tab.type("Passage", "rock ".repeat(53))
    expect tab.is_visible("53 words, cut 3")

    tab.click("Suggest one")
    suggested = tab.value("Passage")
    expect tab.is_visible("40 words")
    tab.click("Carve it")
    expect tab.address().starts_with("/games/") and on_the_rock(tab) == suggested
  })
}
