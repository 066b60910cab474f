// Choosing a word and weathering it with a finger. These need a real layout, so they run in
// Chromium.
import test_tabs { BoundingBox, BrowserTab, css }
import server/scenarios { TestClient, wait }
import ../share/passage { Passage }
import ./friends { Friends, gathered, kings_boast }
import ./main { play }

with scenarios, test_tabs

const chosen_word = css(".word[aria-pressed=true]")
const weather_button = css(".reads button")

// The host's screen has the most above the rock. A test's tab only puts the rock in capitals while
// it's measuring, so the passage is in capitals already, to keep its words still.
fn on_hosts_turn() -> Friends {
  friends = gathered().in_new_game(passage: Passage.of(kings_boast.upper_ascii()) else never)
  friends.begin()
  friends.give_turn_to(friends.ann, 39)
  friends
}

fn Friends.screen_of(self, viewer: TestClient, width: Int, height: Int) -> BrowserTab {
  tab = @tab_of(viewer)
  tab.resize(width, height)
  tab
}

// Taps whatever is at the middle of this part of the window.
fn tap(tab: BrowserTab, spot: BoundingBox) {
  page = tab.bounding_box(css("html"))
  (x, y) = (spot.x + spot.width / 2.0, spot.y + spot.height / 2.0)
  tab.finger_down(css("html"), x - page.x, y - page.y)
  tab.finger_up()
}

test "a second tap on a word near a phone's foot unchooses it, and a move still takes two taps" {
  play(() => {
    friends = on_hosts_turn()
    (tab, gone) = (friends.screen_of(friends.ann, 390, 664), friends.turn().words_gone)
    sorry = tab.bounding_box("SORRY (word 23)")
    expect 590.0 < sorry.y < 664.0 - sorry.height

    tap(tab, sorry)
    tab.screenshot("chosen-on-a-phone")
    wait(2s)
    tap(tab, sorry)
    expect friends.turn().words_gone == gone and tab.count(chosen_word) == 0

    wait(2s)
    tap(tab, sorry)
    expect tab.bounding_box(chosen_word) == sorry
    tap(tab, tab.bounding_box(weather_button))
    expect friends.turn().words_gone == gone + 1
  })
}

fn scroll_to(tab: BrowserTab, y: F64) {
  page = tab.bounding_box(css("html"))
  tab.scroll_by(css("html"), 0.0, y + page.y)
}

// The button can be tapped without scrolling, and neither it nor its card covers the chosen word or
// the spot that was tapped.
fn expect_button_clear_of(tab: BrowserTab, spot: BoundingBox, width: Int, height: Int) {
  (button, word) = (tab.bounding_box(weather_button), tab.bounding_box(chosen_word))
  expect tab.is_enabled(weather_button)
  expect 0.0 <= button.y <= F64(height) - button.height
    and 0.0 <= button.x <= F64(width) - button.width
  expect not button.overlaps(spot) and not button.overlaps(word)
  expect not tab.bounding_box(css(".reads")).overlaps(word)
  tab.point_at(weather_button, 10.0, 10.0)  // This fails if something is over it.
}

// A phone, one on its side, a tablet and a laptop.
const windows = [(390, 664), (844, 340), (768, 600), (1100, 560)]

test "wherever the page is scrolled to, a second tap on any word only unchooses it" {
  set_time_limit(5m)
  (width, height) = each(windows)
  play(() => {
    friends = on_hosts_turn()
    (tab, gone) = (friends.screen_of(friends.ann, width, height), friends.turn().words_gone)
    for y in [0.0, 75.0, 190.0, 420.0] {
      scroll_to(tab, y)

      // In a wide window, the bar along the top stays there, over any words.
      bar = tab.bounding_box(css(".shell > header"))
      top = max(0.0, bar.y + bar.height)

      // The button's place depends only on a word's line, so this takes one word from each.
      var last_line = -1000.0
      for spot in tab.bounding_boxes(css(".word:enabled")) {
        middle = spot.y + spot.height / 2.0
        if spot.y == last_line or not (top < middle < F64(height)) { continue }
        last_line = spot.y
        tap(tab, spot)
        wait(2s)
        expect tab.bounding_box(chosen_word) == spot
        expect_button_clear_of(tab, spot, width, height)
        tap(tab, spot)
        wait(1s)
        expect tab.count(chosen_word) == 0
      }
    }

    expect friends.turn().words_gone == gone
  })
}

test "the button keeps clear of a word that's chosen before the turn comes, as the page scrolls" {
  set_time_limit(5m)
  (width, height) = each(windows)
  is_at_foot = each(true, false)
  play(() => {
    friends = on_hosts_turn()
    friends.weather(0)
    tab = friends.screen_of(friends.ann, width, height)
    word = tab.bounding_box("WOLVES. (word 30)")
    scrolls = [word.y + word.height - F64(height), word.y - 60.0]
    scroll_to(tab, scrolls[if is_at_foot { 0 } else { 1 }])
    spot = tab.bounding_box("WOLVES. (word 30)")
    tap(tab, spot)
    scroll_to(tab, scrolls[if is_at_foot { 1 } else { 0 }])
    friends.weather(1)
    wait(2s)
    expect_button_clear_of(tab, spot, width, height)
    for y in [0.0, 100.0, 200.0, 300.0] {
      scroll_to(tab, y)
      expect_button_clear_of(tab, spot, width, height)
    }
  })
}

test "the button for the longest word fits a phone, in its card or floating" {
  play(() => {
    friends = gathered().in_new_game(passage: "{"W".repeat(30)} ".repeat(50))
    friends.begin()
    tab = friends.screen_of(friends.player_to_move(), 390, 664)
    for spot in tab.bounding_boxes(css(".word"))[..3] {
      tap(tab, spot)
      expect_button_clear_of(tab, spot, 390, 664)
    }
  })
}
