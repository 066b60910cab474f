// The rock is in capitals, which can make two words look alike, so the traveler is also shown how
// they were spelled.
import test_tabs { BrowserTab, css }
import server/scenarios { wait }
import ./friends { gathered, in_turkish }
import ./main { play }

with scenarios, test_tabs

fn off_the_rock(tab: BrowserTab) -> List<Text> { tab.texts(css("main p:not(.carved, .carved *)")) }

test "the traveler is shown six Turkish words as they were carved, and none while there are seven" {
  play(() => {
    friends = gathered().in_new_game(passage: in_turkish)
    friends.begin()
    friends.wear_down_to([0, 1, 2, 3, 4, 5, 6])
    tab = friends.tab_of(friends.cy)
    expect tab.is_visible("1 turn to go") and not tab.received_text().contains("sinir")

    friends.weather(6)
    wait(1s)
    expect off_the_rock(tab).has("sinir kir sık sınır kır bitti")
    expect tab.is_disabled("Choose a mood above")
  })
}
