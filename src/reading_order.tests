// Which way words run, and the order in which they're read when a passage mixes scripts. The tests
// that measure them need a real layout, so they run in Chromium.
import random
import test_tabs { BoundingBox, BrowserTab, css }
import server/scenarios { wait }
import ../share/passage { Passage }
import ./friends { Friends, first_seven, first_six, gathered }
import ./main { play }
import ./playing

with scenarios, test_tabs

// Each line of the rock, with its words as they stand from left to right.
fn lines_on_the_rock(tab: BrowserTab) -> List<Text> {
  (texts, boxes) = (tab.texts(css(".carved .word")), tab.bounding_boxes(css(".carved .word")))
  var lines = Map<Int, List<(Int, Text)>>()
  for i, box in boxes {
    lines.get_or_insert(pixel(box.y), []).push((pixel(box.x), texts[i]))
  }

  lines.values().map(line => line.sorted().map(word => word.1).join(" "))
}

fn pixel(length: F64) -> Int { length.round().to_int() else never }

// Plays a game down to its first six words, and looks at each screen that sets them out one by one.
fn on_each_rock(text: Text, width: Int, look: fn(Str, BrowserTab)) {
  friends = gathered().in_new_game(passage: Passage.of(text) else never)
  (host, traveler) = (friends.tab_of(friends.ann), friends.tab_of(friends.cy))
  for tab in [host, traveler] { tab.resize(width, 800) }
  look("lobby", host)
  friends.begin()
  wait(1s)
  look("players", host)
  friends.wear_down_to(first_six)
  wait(1s)
  look("worn", host)
  look("traveler", traveler)
  friends.cy.send(Server.playing.pick_mood(friends.code, :sorry))
  wait(1s)
  look("replay", traveler)
}

const one = "אחת"
const two = "שתיים"
const three = "שלוש"
const four = "ארבע"

const in_hebrew: Passage = "אחת שתיים שלוש ארבע חמש שש שבע שמונה תשע עשר ".repeat(4)

test "the traveler reads a Hebrew remnant from right to left" {
  play(() => {
    friends = gathered().in_new_game(passage: in_hebrew)
    friends.begin()
    friends.wear_down_to(first_six)
    boxes = friends.tab_of(friends.cy).bounding_boxes(css(".word"))
    expect boxes[0].y == boxes[1].y and boxes[0].x > boxes[1].x
  })
}

fn expect_words_to_run(tab: BrowserTab, direction: Str) {
  expect tab.count(css(".word")) > 0
  expect tab.count(css(".carved > [dir={direction}] .word")) == tab.count(css(".word"))
  for line in ["#reads", "#spelled", "blockquote"] {
    expect tab.count(css("{line}[dir={direction}]")) == tab.count(css(line))
  }
}

test "on every screen, words run the way that most of them are read, whatever the first one is" {
  (text, direction) = each(
    (in_hebrew, "rtl"),
    ("OK 1 2 3 " + "واحد اثنان ثلاثة ".repeat(12), "rtl"),
    ("שלום 1 2 3 " + "one two three ".repeat(12), "ltr"),
  )
  play(() => {
    friends = gathered()
    carving = friends.ann.open_tab("/carve")
    carving.type("Passage", text)
    expect_words_to_run(carving, direction)

    _ = friends.ann.send(friends.rewriting(text))
    friends.begin()
    friends.wear_down_to(first_seven)
    (player, traveler) = (friends.tab_of(friends.bo), friends.tab_of(friends.cy))
    expect_words_to_run(player, direction)
    friends.weather(6)
    wait(1s)
    for tab in [player, traveler] { expect_words_to_run(tab, direction) }
    friends.cy.send(Server.playing.pick_mood(friends.code, :sorry))
    wait(1s)
    for tab in [traveler, friends.bo.open_tab("/")] { expect_words_to_run(tab, direction) }
  })
}

test "an English phrase among Hebrew words reads from the left, and they read from the right" {
  set_time_limit(2m)
  width = each(390, 1100)
  text = "dog bites man " + "{one} {two} {three} {four} ".repeat(9) + "סוף"
  play(() => on_each_rock(text, width, (screen, tab) => {
    tab.screenshot("mixed-{screen}-{width}")
    lines = lines_on_the_rock(tab)
    expect lines[0].contains("dog bites man")
    for backwards in ["{one} {two}", "{two} {three}"] {
      expect not lines.any(line => line.contains(backwards))
    }
  }))
}

test "with four Hebrew words, the traveler still reads “love you”" {
  set_time_limit(2m)
  width = each(390, 1100)
  play(
    () => on_each_rock(
      "love you " + "{one} {two} {three} {four} ".repeat(7),
      width,
      (screen, tab) => {
        if screen == "traveler" { expect lines_on_the_rock(tab)[0].ends_with("love you") }
      },
    )
  )
}

test "a word that's gone still parts its neighbors on the players' rock, but not the traveler's" {
  set_time_limit(2m)
  play(() => {
    friends = gathered().in_new_game(passage: "love {one} you" + " {two}".repeat(27))
    friends.begin()
    friends.wear_down_to([0, 2, 3, 4, 5, 6])
    (player, traveler) = (friends.tab_of(friends.bo), friends.tab_of(friends.cy))
    for tab in [player, traveler] { tab.resize(1100, 800) }

    [love, scar, you, ..] = player.bounding_boxes(css(".carved .word")) else never
    expect love.y == scar.y == you.y and you.x < scar.x < love.x
    expect player.texts(css(".word.gone"))[0] == one
    expect lines_on_the_rock(traveler)[0].ends_with("love you")
  })
}

type Script = latin | hebrew | arabic | digits

table sample(script: Script) -> Str {
  :latin  => "dog"
  :hebrew => "אחת"
  :arabic => "اثنان"
  :digits => ""
}

// Unicode's levels for an ordinary line of text, in which the odd ones are read from the right. A
// number goes with the word before it.
fn levels_of(scripts: [Script]) -> List<Int> {
  is_from_right = scripts.count(it => it is :hebrew | :arabic) > scripts.count(it => it is :latin)
  var level = if is_from_right { 1 } else { 0 }
  var levels = List<Int>()
  for script in scripts {
    if script is :hebrew | :arabic { level = 1 }
    if script is :latin {
      level = if is_from_right { 2 } else { 0 }
    }

    levels.push(level)
  }

  levels
}

// Two words on a line read from the right if the lowest level from one to the other is odd.
fn expect_ordinary_order(boxes: [BoundingBox], scripts: [Script]) {
  levels = levels_of(scripts)
  for later, box in boxes {
    for earlier, other in boxes[..later] {
      expect pixel(other.y) <= pixel(box.y)
      if pixel(other.y) == pixel(box.y) {
        expect (other.x > box.x) == (levels[earlier..=later].min() == 1)
      }
    }
  }
}

test "any mix of scripts and numbers reads as an ordinary line does, and stays put as it weathers" {
  set_time_limit(5m)
  seed = each(0..8)
  var rng = random.new(seed), scripts = List<Script>()
  while scripts.size < 30 {
    scripts.extend(List.filled(1 + rng.below(3), Script.all[rng.below(Script.all.size)]))
    scripts.extend(List.filled(rng.below(2), Script.latin))
  }

  text = List.filled_by(scripts.size, i => "{sample(scripts[i])}{i},").join(" ")
  play(() => {
    var places = List<(Int, Int)>()
    on_each_rock(text, if seed % 2 == 0 { 390 } else { 1100 }, (screen, tab) => {
      boxes = tab.bounding_boxes(css(".carved .word"))
      expect boxes.size == if screen == "traveler" { 6 } else { scripts.size }
      expect_ordinary_order(boxes, scripts[..boxes.size])
      from_first = boxes.map(box => (pixel(box.x - boxes[0].x), pixel(box.y - boxes[0].y)))
      if screen == "players" { places = from_first }
      if screen == "worn" { expect from_first == places }
    })
  })
}

test "a remnant in a list is one ordinary line, which runs the way that most of its words do" {
  (phrase, direction) = each(("dog bites man", "ltr"), ("love you", "rtl"))
  play(() => {
    text = "{phrase} " + "{one} {two} {three} {four} ".repeat(7)
    friends = gathered().in_new_game(passage: Passage.of(text) else never)
    friends.begin()
    friends.finish()
    tab = friends.bo.open_tab("/")
    tab.screenshot("mixed-list-{direction}")
    expect tab.texts(css(".remnant span[dir={direction}] > .word"))
      == [text.words().list()[..6].join(" ")]
  })
}
