import test_tabs { css }
import server/scenarios { wait }
import ./friends { begun, gathered, kings_boast, worn_down }
import ./gathering
import ./invitations
import ./main { play }
import ./party { Party, after_first_leg }

with scenarios, test_tabs

test "games that wait for you come first, and each says whose turn it is" {
  play(() => {
    friends = begun()
    friends.give_turn_to(friends.bo)
    wait(1s)
    _ = friends.in_new_game()
    expect friends.bo.open_tab("/").texts(css(".open-game .badge"))
      == ["Your turn", "Gathering friends"]
    tab = friends.cy.open_tab("/")
    expect tab.texts(css(".open-game .badge")) == ["Gathering friends", "Bo's turn"]
    expect tab.texts(css(".open-game small")) == ["Ann, Bo, Cy", "Ann, Bo, Cy"]
    expect tab.count(css(".remnant")) == 0
  })
}

test "at six words, the traveler is told that it's time to read" {
  play(() => {
    friends = worn_down()
    expect friends.cy.open_tab("/").texts(css(".open-game .primary")) == ["Ready for you to read"]
    expect friends.bo.open_tab("/").texts(css(".open-game .badge")) == ["The traveler is reading"]
  })
}

test "finished games are listed newest first, and add up to each person's record" {
  play(() => {
    friends = gathered()
    var moods = List<Mood>()
    for i, kept in [[0, 1, 2, 3, 4, 33], [20, 21, 22, 23, 28, 29], [15, 16, 17, 18, 35, 36]] {
      game = friends.in_new_game()
      game.begin()
      moods.push(if i == 1 { game.unheld_mood() } else { game.mood_of(game.bo) })
      game.finish(kept, moods[i])
      wait(1s)
    }

    tab = friends.bo.open_tab("/?shown=2")
    expect tab.count(css(".remnant")) == 2 and tab.texts(css("#record span")) == ["Won 2 of 3"]
    tab.click("Show older remnants")
    wait(1s)
    expect tab.texts(css(".remnant .word")) == [
      "I loved only you come home",
      "I am sorry for the wolves",
      "I was the greatest king still",
    ]
    expect tab.texts(css(".remnant strong")) == [
      "{moods[2].label}: Bo won",
      "{moods[1].label}: the mountain won",
      "{moods[0].label}: Bo won",
    ]
    expect tab.count(css(".open-game")) == 1 and not tab.is_visible("Show older remnants")

    expect friends.ann.open_tab("/").texts(css("#record span")) == ["Won 0 of 3"]
    expect friends.cy.open_tab("/").texts(css("#record span"))
      == ["Found a player's mood in 2 of 3"]
  })
}

fn Party.listed_for(self, name: Str) -> List<Text> {
  @who(name).open_tab("/").texts(css(".open-game small, .open-game .badge"))
}

test "an expedition is listed once, between legs too, and comes first when it's yours to carve" {
  play(() => {
    party = after_first_leg()
    expect party.listed_for("Di")
      == ["Leg 2 of an expedition", "Cy, Bo, Di, Ann", "Cy's turn to carve"]

    second = party.who("Cy").send(party.carving())
    party.wear_down(second)
    expect party.listed_for("Bo")
      == ["Leg 2 of an expedition", "Cy, Di, Ann, Bo", "Ready for you to read"]

    party.end(second, :unheld)
    party.who("Cy").send(party.leaving())
    expect party.listed_for("Cy").is_empty()

    wait(1s)
    newer = party.who("Di").send(Server.gathering.carve(kings_boast))
    party.who("Bo").send(Server.invitations.join(newer))
    tab = party.who("Bo").open_tab("/")
    expect tab.texts(css(".open-game .badge")) == ["Your turn to carve", "Gathering friends"]
    tab.click(css(".open-game:first-child"))
    expect tab.address() == "/games/{second}" and tab.is_visible("Carve leg 3")

    party.who("Bo").send(party.leaving())
    expect party.listed_for("Ann").is_empty()
  })
}
