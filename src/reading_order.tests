// The order in which words are read, in a passage that mixes scripts. These need a real layout, so
// they run in Chromium.
import test_tabs { BoundingBox, BrowserTab, css }
import server/scenarios { wait }
import ../share/passage { Passage }
import ./friends { Friends, gathered }
import ./main { play }
import ./playing

with scenarios, test_tabs

// Each line of the rock, with its words as they stand from left to right.
fn lines_on_the_rock(tab: BrowserTab) -> List<Text> {
  (texts, boxes) = (tab.texts(css(".carved .word")), tab.bounding_boxes(css(".carved .word")))
  var lines = Map<Int, List<(Int, Text)>>()
  for i, box in boxes {
    lines.get_or_insert(pixel(box.y), []).push((pixel(box.x), texts[i]))
  }

  lines.values().map(line => line.sorted().map(word => word.1).join(" "))
}

fn pixel(length: F64) -> Int { length.round().to_int() else never }

// Plays a game down to its first six words, and looks at each screen that sets them out one by one.
fn on_each_rock(text: Text, width: Int, look: fn(Str, BrowserTab)) {
  friends = gathered().in_new_game(passage: Passage.of(text) else never)
  (host, traveler) = (friends.tab_of(friends.ann), friends.tab_of(friends.cy))
  for tab in [host, traveler] { tab.resize(width, 800) }
  look("lobby", host)
  friends.begin()
  wait(1s)
  look("players", host)
  friends.wear_down_to([0, 1, 2, 3, 4, 5])
  wait(1s)
  look("worn", host)
  look("traveler", traveler)
  friends.cy.send(Server.playing.pick_mood(friends.code, :sorry))
  wait(1s)
  look("replay", traveler)
}

const one = "אחת"
const two = "שתיים"
const three = "שלוש"
const four = "ארבע"

test "an English phrase among Hebrew words reads from the left, and they read from the right" {
  set_time_limit(2m)
  width = each(390, 1100)
  text = "dog bites man " + "{one} {two} {three} {four} ".repeat(9) + "סוף"
  play(() => on_each_rock(text, width, (screen, tab) => {
    tab.screenshot("mixed-{screen}-{width}")
    lines = lines_on_the_rock(tab)
    expect lines[0].contains("dog bites man")
    for backwards in ["{one} {two}", "{two} {three}"] {
      expect not lines.any(line => line.contains(backwards))
    }
  }))
}

test "with four Hebrew words, the traveler still reads “love you”" {
  set_time_limit(2m)
  width = each(390, 1100)
  play(
    () => on_each_rock(
      "love you " + "{one} {two} {three} {four} ".repeat(7),
      width,
      (screen, tab) => {
        if screen == "traveler" { expect lines_on_the_rock(tab)[0].ends_with("love you") }
      },
    )
  )
}
