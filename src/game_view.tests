// What each person's page shows as a game is played.
import test_tabs { css }
import server/scenarios { wait }
import ./friends { begun, first_six, gathered, kings_boast, on_the_rock, worn_down }
import ./main { play }
import ./playing

with scenarios, test_tabs

test "a player weathers the third “I”, and the other sees just that one go" {
  play(() => {
    friends = begun()
    name = friends.seen_by(friends.player_to_move()).you.name
    (mover, other) =
      (friends.tab_of(friends.player_to_move()), friends.tab_of(friends.waiting_player()))
    expect mover.is_visible("It's your turn. Choose a word to weather away.")
      and mover.is_visible("34 turns to go")
    expect other.is_visible("{name} is choosing a word.")
      and other.texts(css(".to-move .name")) == [name]

    mover.click("I (word 16)")
    expect mover.has_text(css("#reads"), "known I built ten towers and loved only you Mara I am")
    expect friends.turn().words_gone == 0
    mover.click("Weather “I”")
    wait(1s)
    expect on_the_rock(other).contains("known. I built ten towers and loved only you, Mara. I am")
    expect other.count(css(".word:not(.gone)")) == 39 and other.is_visible("33 turns to go")
    expect other.texts(css("#last-round li")) == ["{name} took “I”"]
    expect other.attribute(css("progress"), "value") == "1"
    expect mover.is_disabled("Wait for your turn")
  })
}

test "a word that's chosen while waiting is kept, unless someone else takes it" {
  play(() => {
    friends = begun()
    tab = friends.tab_of(friends.waiting_player())
    tab.click("king (word 5)")
    expect not tab.is_visible("Weather “king”")
    taken = each(3, 4)
    friends.weather(taken)
    wait(1s)
    expect tab.is_visible("Weather “king”") == (taken == 3)
  })
}

test "a hidden tab's title says when it's your turn" {
  play(() => {
    friends = begun()
    tab = friends.tab_of(friends.waiting_player())
    tab.hide()
    expect not tab.title().starts_with("Your turn")
    friends.weather(0)
    wait(15s)
    expect tab.title().starts_with("Your turn")
  })
}

test "one word goes, whatever the network does" {
  play(() => {
    friends = begun()
    tab = friends.tab_of(friends.player_to_move())
    tab.click("king (word 5)")
    tab.set_network(each(:lost_request(1), :lost_reply(1), :repeat(5s)))
    tab.click("Weather “king”")
    wait(45s)
    expect friends.turn().words_gone == 1 and tab.is_visible("33 turns to go")
  })
}

test "a player sees their own mood, and can cover it" {
  play(() => {
    friends = begun()
    mood = friends.mood_of(friends.bo)
    tab = friends.tab_of(friends.bo)
    expect tab.texts(css("#my-mood")) == [mood.label]
    tab.click("Cover")
    expect tab.count(css("#my-mood")) == 0
  })
}

test "at six words, the players see what the traveler finds, and the last round" {
  play(() => {
    friends = worn_down()
    tab = friends.tab_of(friends.bo)
    expect tab.is_visible("Six words remain, and Cy is reading them for the first time.")
    expect tab.texts(css("#reads")) == ["I loved only you come home"]
    expect tab.texts(css("#last-round li")) is [newest, older]
      and newest.ends_with("“melts”")
      and older.ends_with("“snow”")
  })
}

test "the traveler walks up the trail seeing no words, then reads six and picks a mood" {
  play(() => {
    friends = begun()
    tab = friends.tab_of(friends.cy)
    expect tab.attribute(css("#walker"), "transform") == "translate(60 496)"
    for position in 0..17 { friends.weather(position) }
    wait(1s)
    expect tab.is_visible("17 turns to go") and on_the_rock(tab) == ""
    expect tab.attribute(css("progress"), "max") == "34"
    expect tab.attribute(css("#walker"), "transform") == "translate(350 414)"

    for position in 17..34 { friends.weather(position) }
    wait(2s)
    expect on_the_rock(tab) == "so come home when snow melts"
    expect tab.count(css(".moods button")) == 12
    tab.click("Homesick")
    tab.click("Declare it homesick")
    expect friends.seen_by(friends.ann).scene is :finished(_, :homesick)
  })
}

test "whoever holds the mood that's picked wins, and every mood is shown" {
  play(() => {
    friends = worn_down()
    (anns_mood, bos_mood) = (friends.mood_of(friends.ann), friends.mood_of(friends.bo))
    (ann, bo) = (friends.tab_of(friends.ann), friends.tab_of(friends.bo))
    friends.cy.send(Server.playing.pick_mood(friends.code, bos_mood))
    wait(1s)
    expect ann.is_visible("Bo wins!") and bo.is_visible("You win!")
    expect ann.is_visible("“I loved only you come home”")
      and ann.is_visible("Cy found it {bos_mood.name}.")
    expect ann.texts(css(".person .badge")) == [anns_mood.label, bos_mood.label]
  })
}

test "nobody wins with a mood that nobody holds" {
  play(() => {
    friends = worn_down()
    friends.cy.send(Server.playing.pick_mood(friends.code, friends.unheld_mood()))
    expect friends.tab_of(friends.cy).is_visible("Nobody held that mood. The mountain wins.")
  })
}

test "the replay removes words in the order that they were taken, and says who took each" {
  play(() => {
    friends = begun()
    (first, second) = if friends.turn().player_id == friends.id_of(friends.ann) {
      ("Ann", "Bo")
    } else {
      ("Bo", "Ann")
    }

    for position in reverse 6..40 { friends.weather(position) }
    friends.cy.send(Server.playing.pick_mood(friends.code, :boastful))

    tab = friends.tab_of(friends.cy)
    expect on_the_rock(tab) == kings_boast.replace("\n", " ") and tab.is_visible("40 words")
    wait(6.4s)
    tab.click("Pause")
    wait(5s)
    expect tab.is_visible("{first} took “melts”") and on_the_rock(tab).ends_with("when snow")

    tab.type("Words weathered", "30")
    expect on_the_rock(tab) == "I was the greatest king these mountains have ever known."
    expect tab.is_visible("{second} took “I”") and tab.is_visible("10 words")

    tab.click("Play")
    wait(10s)
    expect on_the_rock(tab) == "I was the greatest king these"
    tab.click("Replay")
    expect tab.is_visible("As it was carved")
  })
}

test "the traveler and the list of remnants lose a word's symbols, and the replay keeps them" {
  play(() => {
    friends = gathered().in_new_game(passage: "I owe you $100 or 50%" + " rock".repeat(24))
    friends.begin()
    friends.wear_down_to(first_six)
    tab = friends.tab_of(friends.cy)
    expect on_the_rock(tab) == "I owe you 100 or 50"
    expect tab.texts(css("#spelled")) == ["I owe you 100 or 50"]

    tab.click("Sorry")
    tab.click("Declare it sorry")
    wait(1m)
    expect on_the_rock(tab) == "I owe you $100 or 50%"
    tab.visit("/")
    expect tab.texts(css(".remnant .word")) == ["I owe you 100 or 50"]
  })
}
