// Choosing a word and weathering it with a finger. These need a real layout, so they run in
// Chromium.
import test_tabs { BoundingBox, BrowserTab, css }
import server/scenarios { TestClient, wait }
import ../share/passage { Passage }
import ./friends { Friends, gathered, kings_boast }
import ./main { play }

with scenarios, test_tabs

const chosen_word = css(".word[aria-pressed=true]")
const weather_button = css(".reads button")

// The host's screen has the most above the rock. A test's tab only puts the rock in capitals while
// it's measuring, so the passage is in capitals already, to keep its words still.
fn on_hosts_turn() -> Friends {
  friends = gathered().in_new_game(passage: Passage.of(kings_boast.upper_ascii()) else never)
  friends.begin()
  if friends.turn().player_id != friends.id_of(friends.ann) { friends.weather(39) }
  friends
}

fn Friends.screen_of(self, viewer: TestClient, width: Int, height: Int) -> BrowserTab {
  tab = @tab_of(viewer)
  tab.resize(width, height)
  tab
}

// Taps whatever is at the middle of this part of the window.
fn tap(tab: BrowserTab, spot: BoundingBox) {
  page = tab.bounding_box(css("html"))
  (x, y) = (spot.x + spot.width / 2.0, spot.y + spot.height / 2.0)
  tab.finger_down(css("html"), x - page.x, y - page.y)
  tab.finger_up()
}

test "a second tap on a word near a phone's foot unchooses it, and a move still takes two taps" {
  play(() => {
    friends = on_hosts_turn()
    (tab, gone) = (friends.screen_of(friends.ann, 390, 664), friends.turn().words_gone)
    sorry = tab.bounding_box("SORRY (word 23)")
    expect 590.0 < sorry.y < 664.0 - sorry.height

    tap(tab, sorry)
    tab.screenshot("chosen-on-a-phone")
    wait(2s)
    tap(tab, sorry)
    expect friends.turn().words_gone == gone and tab.count(chosen_word) == 0

    wait(2s)
    tap(tab, sorry)
    expect tab.bounding_box(chosen_word) == sorry
    tap(tab, tab.bounding_box(weather_button))
    expect friends.turn().words_gone == gone + 1
  })
}
