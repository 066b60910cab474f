// What each person's page shows as a game is played.
import test_tabs { css }
import server/scenarios { wait }
import ./friends { begun, on_the_rock, worn_down }
import ./main { play }

with scenarios, test_tabs

test "a player weathers the third “I”, and the other sees just that one go" {
  play(() => {
    friends = begun()
    name = friends.seen_by(friends.player_to_move()).you.name
    (mover, other) =
      (friends.tab_of(friends.player_to_move()), friends.tab_of(friends.waiting_player()))
    expect mover.is_visible("It's your turn. Choose a word to weather away.")
      and mover.is_visible("34 turns to go")
    expect other.is_visible("{name} is choosing a word.")
      and other.texts(css(".to-move .name")) == [name]

    mover.click("I (word 16)")
    expect mover.has_text(css("#reads"), "known I built ten towers and loved only you Mara I am")
    expect friends.turn().words_gone == 0
    mover.click("Weather “I”")
    wait(1s)
    expect on_the_rock(other).contains("known. I built ten towers and loved only you, Mara. I am")
    expect other.count(css(".word:not(.gone)")) == 39 and other.is_visible("33 turns to go")
    expect other.texts(css("#last-round li")) == ["{name} took “I”"]
    expect mover.is_disabled("Wait for your turn")
  })
}

test "a word that's chosen while waiting is kept, unless someone else takes it" {
  play(() => {
    friends = begun()
    tab = friends.tab_of(friends.waiting_player())
    tab.click("king (word 5)")
    expect not tab.is_visible("Weather “king”")
    taken = each(3, 4)
    friends.weather(taken)
    wait(1s)
    expect tab.is_visible("Weather “king”") == (taken == 3)
  })
}

test "one word goes, whatever the network does" {
  play(() => {
    friends = begun()
    tab = friends.tab_of(friends.player_to_move())
    tab.click("king (word 5)")
    tab.set_network(each(:lost_request(1), :lost_reply(1), :repeat(5s)))
    tab.click("Weather “king”")
    wait(45s)
    expect friends.turn().words_gone == 1 and tab.is_visible("33 turns to go")
  })
}

test "a player sees their own mood, and can cover it" {
  play(() => {
    friends = begun()
    mood = friends.seen_by(friends.bo).you.mood else never
    tab = friends.tab_of(friends.bo)
    expect tab.texts(css("#my-mood")) == [mood.label]
    tab.click("Cover")
    expect tab.count(css("#my-mood")) == 0
  })
}

test "at six words, the players see what the traveler finds, and the last round" {
  play(() => {
    friends = worn_down()
    tab = friends.tab_of(friends.bo)
    expect tab.is_visible("Six words remain, and Cy is reading them for the first time.")
    expect tab.texts(css("#reads")) == ["I loved only you come home"]
    expect tab.texts(css("#last-round li")) is [newest, older]
      and newest.ends_with("“melts”")
      and older.ends_with("“snow”")
  })
}

test "the traveler walks up the trail seeing no words, then reads six and picks a mood" {
  play(() => {
    friends = begun()
    tab = friends.tab_of(friends.cy)
    expect tab.attribute(css("#walker"), "transform") == "translate(60 496)"
    for position in 0..17 { friends.weather(position) }
    wait(1s)
    expect tab.is_visible("17 turns to go") and on_the_rock(tab) == ""
    expect tab.attribute(css("progress"), "max") == "34"
    expect tab.attribute(css("#walker"), "transform") == "translate(350 414)"

    for position in 17..34 { friends.weather(position) }
    wait(2s)
    expect on_the_rock(tab) == "so come home when snow melts"
    expect tab.count(css(".moods button")) == 12
    tab.click("Homesick")
    tab.click("Declare it homesick")
    expect friends.seen_by(friends.ann).scene is :finished(_, :homesick)
  })
}
