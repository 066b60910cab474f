// Carving a finished game's passage again.
import tasks
import test_tabs { browser_only, css }
import server/scenarios { TestClient, move_clock, wait }
import ./account { joined }
import ./chance
import ./friends {
  Friends, begun, first_seven, gathered, kings_boast, on_the_rock, other_passage, won_by_bo,
  worn_down,
}
import ./game_view
import ./gathering
import ./invitations
import ./main { play }
import ./overview
import ./party { Party, after_first_leg }
import ./playing

with scenarios

fn passage_in_lobby(host: TestClient, code: Text) -> Text {
  :gathering(some(text)) = host.send(Server.game_view.show(code)).scene else panic("it has begun")
  text
}

test "whoever carves it again is alone in a new lobby with every word, and nobody is invited" {
  play(() => {
    first = won_by_bo()
    code = first.bo.send(first.carving_again(:slow))
    lobby = first.bo.send(Server.game_view.show(code))
    expect code != first.code and lobby.pace is :slow and lobby.leg is none
    expect lobby.you.is_host and lobby.players == [lobby.you] and lobby.traveler is none
    expect passage_in_lobby(first.bo, code) == kings_boast.replace("\n", " ")

    for other in [copy first.ann, copy first.cy] {
      expect other.send(Server.overview.open_games()).is_empty()
      expect other.send(Server.invitations.to_play_again(first.code)).is_empty()
      expect other.send(Server.game_view.show(code)) fails e and e.kind is :not_found
    }
  })
}

test "the new game has its own name, even if the first game's is drawn again" {
  play(() => {
    company = gathered()
    chance.fix_place()
    first = company.in_new_game()
    first.begin()
    first.finish()
    for _ in 0..2 { chance.fix_place() }
    second = Friends { ..first, code: first.bo.send(first.carving_again()) }
    expect first.seen_by(first.bo).place == "Raven Pass"
    expect second.seen_by(first.bo).place != "Raven Pass"
  })
}

test "each game has its own remnant, replay and winner, and the second can be carved again too" {
  play(() => {
    (first, ed) = (won_by_bo(), joined("Ed"))
    as_it_ended = first.seen_by(first.bo)
    second = first.carved_again(first.bo, first.ann, ed)
    second.begin()
    second.finish([20, 21, 22, 23, 24, 26], second.mood_of(first.ann))

    expect results(first.bo) == ["I am sorry for the winter: Ann", "I loved only you come home: Bo"]
    expect results(ed) == ["I am sorry for the winter: Ann"]
    expect first.seen_by(first.bo) == as_it_ended
    expect second.seen_by(ed).scene is :finished(words, _)
      and words[15].gone_at == 16
      and words[20].gone_at is none

    expect ed.send(first.carving_again()) fails e and e.kind is :not_found
    expect passage_in_lobby(ed, ed.send(second.carving_again())) == kings_boast.replace("\n", " ")
  })
}

fn results(viewer: TestClient) -> List<Text> {
  viewer.send(Server.overview.history(12)).remnants
    .map(it => "{it.words}: {it.winner else "nobody"}")
}

test "carved again as an expedition, it's the first leg's passage, and the next is written afresh" {
  play(() => {
    (first, ed, flo) = (won_by_bo(), joined("Ed"), joined("Flo"))
    code = first.cy.send(first.carving_again(kind: :expedition))
    for guest in [copy ed, copy flo] { guest.send(Server.invitations.join(code)) }
    Friends { ann: first.cy, bo: ed, cy: flo, code }.begin()
    party = Party { members: Map.of([("Cy", first.cy), ("Ed", ed), ("Flo", flo)], it => it), code }
    expect party.words_of_leg("Ed", code) == kings_boast.replace("\n", " ")

    party.finish(code, :mood_of("Ed"))
    second = party.play_leg("Flo", "Ed", :unheld)
    expect party.words_of_leg("Ed", second) == other_passage.replace("\n", " ")
  })
}

fn Party.words_of_leg(self, viewer: Str, leg: Text) -> Text {
  :weathering(_, words) | :finished(words, _) = @leg_seen_by(viewer, leg).scene else never
  words.map(word => word.text).join(" ")
}

test "a finished leg is carved again while its expedition goes on, but only by those who were in it" {
  play(() => {
    party = after_first_leg()
    bo = party.who("Bo")
    bo.send(party.leaving())
    second = party.play_leg("Cy", "Di", :unheld)
    as_it_stood = party.seen_by("Ann")

    (first_again, second_again) = (
      Server.gathering.carve_again(party.code, :slow, :single),
      Server.gathering.carve_again(second, :slow, :single),
    )
    expect passage_in_lobby(bo, bo.send(first_again)) == kings_boast.replace("\n", " ")
    expect bo.send(second_again) fails e and e.kind is :not_found
    di = party.who("Di")
    expect passage_in_lobby(di, di.send(second_again)) == other_passage.replace("\n", " ")
    expect party.seen_by("Ann") == as_it_stood
  })
}

test "someone who wasn't in the game is refused just as for a code that doesn't exist" {
  play(() => {
    (first, gus) = (won_by_bo(), joined("Gus"))
    real = gus.post_call(first.carving_again())
    made_up = gus.post_call(Server.gathering.carve_again("22222222", :together, :single))
    expect real.status() == 404 and made_up.status() == 404 and real.body == made_up.body
    expect gus.send(Server.overview.open_games()).is_empty()
  })
}

test "it's refused at seven words and at six, and accepted once the game has ended unread" {
  play(() => {
    first = begun()
    host_and_traveler = [copy first.ann, copy first.cy]
    first.wear_down_to(first_seven)
    for words_left in [7, 6] {
      if words_left == 6 { first.weather(6) }
      move_clock(10m)
      for asker in host_and_traveler {
        expect asker.send(first.carving_again()) fails e
          and e.message == "That game isn't over yet."
      }
    }

    first.bo.send(Server.playing.end_unread(first.code))
    for asker in host_and_traveler {
      expect passage_in_lobby(asker, asker.send(first.carving_again()))
        == kings_boast.replace("\n", " ")
    }
  })
}

test "rewriting the new game and calling it off leave the first as it was" {
  play(() => {
    first = won_by_bo()
    as_it_ended = first.seen_by(first.bo)
    second = Friends { ..first, code: first.ann.send(first.carving_again()) }
    _ = first.ann.send(second.rewriting("rock ".repeat(35)))
    expect passage_in_lobby(first.ann, second.code) == "rock ".repeat(35).trim()
    first.ann.send(Server.gathering.call_off(second.code))

    expect first.seen_by(first.bo) == as_it_ended
    expect results(first.bo) == ["I loved only you come home: Bo"]
    expect passage_in_lobby(first.bo, first.bo.send(first.carving_again()))
      == kings_boast.replace("\n", " ")
  })
}

// Ann has carved 99 games today, counting the one that Bo won.
fn one_short_of_a_hundred() -> Friends {
  first = won_by_bo()
  for _ in 0..98 { _ = first.ann.send(Server.gathering.carve(other_passage)) }
  first
}

test "it counts toward the day's hundred, and only once if it's sent twice" {
  play(() => {
    first = one_short_of_a_hundred()
    same_call = first.ann.with_header("idempotency-key", "k1")
    code = same_call.send(first.carving_again())
    expect same_call.send(first.carving_again()) == code
    expect first.ann.send(first.carving_again()) fails e
      and e.message.starts_with("You've carved 100 passages today.")
    expect first.ann.send(Server.overview.open_games()).size == 99
  })
}

test "of four tries at once for the day's last game, one gets it" {
  play(() => {
    first = one_short_of_a_hundred()
    statuses = tasks.map_index(4, _ => first.ann.post_call(first.carving_again()).status())
    expect statuses.sorted() == [200, 400, 400, 400]
  })
}

// ## Through the page

const offer = "Carve this passage again"

test "Bo carves it again at a day a turn, and neither game's page leads to the other"
    with test_tabs {
  play(() => {
    first = won_by_bo()
    (ann, bo) = (first.tab_of(first.ann), first.tab_of(first.bo))
    bo.click(offer)
    bo.type("Pace", "Slowly: a day a turn")
    bo.click("Carve it")
    second = Friends { ..first, code: bo.address().replace("/games/", "") }
    expect second.code != first.code and second.seen_by(first.bo).pace is :slow
    expect on_the_rock(bo) == kings_boast.replace("\n", " ") and bo.count(css(".word")) == 40
    expect bo.texts(css(".person .name")) == ["Bo"] and bo.is_visible("Rewrite the passage")
    expect bo.texts(css("#kind strong")) == ["A single game."] and not bo.is_visible(offer)

    wait(2s)
    expect ann.is_visible(offer) and not ann.received_text().contains(second.code)
    ed = joined("Ed").open_tab("/join/{second.code}")
    ed.click("Join the game")
    expect not ed.received_text().contains(first.code)
  })
}

test "it's offered to the host, a player and the traveler, once the game has ended, even unread"
    with test_tabs {
  play(() => {
    first = worn_down()
    tabs = [first.tab_of(first.ann), first.tab_of(first.bo), first.tab_of(first.cy)]
    move_clock(10m)
    for tab in tabs { expect not tab.is_visible(offer) }
    first.bo.send(Server.playing.end_unread(first.code))
    wait(2s)
    for tab in tabs {
      expect tab.is_visible(offer) and tab.is_visible("Carve the next passage")
    }

    tabs[2].click(offer)
    tabs[2].click("Cancel")
    expect not tabs[2].is_visible("Carve it")
    expect first.cy.send(Server.overview.open_games()).is_empty()
  })
}

test "a later leg's screen carves that leg's passage again, here as an expedition" with test_tabs {
  play(() => {
    party = after_first_leg()
    tab = party.tab_of("Di", party.play_leg("Cy", "Bo", :unheld))
    tab.click(offer)
    tab.type("Play", "An expedition")
    tab.click("Carve it")
    expect on_the_rock(tab) == other_passage.replace("\n", " ")
    expect tab.texts(css("#leg")) == ["Leg 1"] and tab.texts(css(".person .name")) == ["Di"]
  })
}

test "if the reply is lost there's one new game, and the page says why the next is refused"
    with test_tabs {
  play(() => {
    first = one_short_of_a_hundred()
    tab = first.tab_of(first.ann)
    tab.click(offer)
    tab.set_network(:lost_reply(1))
    tab.click("Carve it")
    wait(30s)
    expect tab.is_visible("Rewrite the passage")

    tab.visit("/games/{first.code}")
    tab.click(offer)
    tab.click("Carve it")
    expect tab.is_visible("You've carved 100 passages today. Rest your chisel.")
    expect first.ann.send(Server.overview.open_games()).size == 99
  })
}

test "the host is told why an old friend can't be the traveler" with test_tabs {
  play(() => {
    first = won_by_bo()
    tab = first.carved_again(first.bo, first.ann, joined("Ed")).tab_of(first.bo)
    tab.click("Make Ann the traveler")
    expect tab.screen().contains("Ann has met this passage before")
    tab.click("Make Ed the traveler")
    expect tab.texts(css("#traveler .name")) == ["Ed"]
  })
}

test "the offer and its choices fit a phone and a wide screen" with test_tabs {
  browser_only()
  play(() => {
    first = won_by_bo()
    tab = first.tab_of(first.bo)
    for width in [390, 1100] {
      tab.resize(width, 800)
      tab.screenshot("offer-{width}", whole_page: true)
      tab.click(offer)
      tab.screenshot("carving-again-{width}")
      expect not tab.overflows_horizontally(css("html"))
        and not tab.overflows_horizontally(css("dialog"))
      tab.click("Cancel")
    }
  })
}
