import test_tabs { BrowserTab, browser_only, css }
import server/scenarios { anonymous, kill, start, wait }
import ./account { joined }
import ./main { play }
import ./overview
import ./game_view
import ./friends {
  begun, first_seven, gathered, kings_boast, on_the_rock, other_passage, worn_down,
}
import ./playing

with scenarios

test "a game is carved once, even if the call is sent again after a restart" {
  play(() => {
    ann = joined("Ann")
    same_call = ann.with_header("idempotency-key", "k1")
    code = same_call.send(Server.gathering.carve(kings_boast))
    kill()
    start([])
    expect same_call.send(Server.gathering.carve(kings_boast)) == code
    expect ann.send(Server.overview.open_games()).map(game => game.code) == [code]
    expect joined("Bo").send(Server.overview.open_games()).is_empty()
    expect anonymous().send(Server.overview.open_games()) fails e and e.kind is :signed_out
  })
}

test "someone can host a hundred games in a day, and no more until the next" {
  play(() => {
    (ann, carving) = (joined("Ann"), Server.gathering.carve(kings_boast))
    codes = List.filled_by(100, _ => ann.send(carving))
    kill()
    start([])
    expect ann.send(carving) fails e and e.message.starts_with("You've carved 100 passages today.")
    expect joined("Bo").send(carving) succeeds

    ann.send(Server.gathering.call_off(codes[0]))
    expect ann.send(carving) succeeds
    expect ann.send(carving) fails e and e.kind is :invalid
    wait(24h)
    expect ann.send(carving) succeeds
  })
}

test "the host sees the passage, and a stranger can't find the game" {
  play(() => {
    ann = joined("Ann")
    show = Server.game_view.show(ann.send(Server.gathering.carve(kings_boast)))
    expect ann.send(show).scene == :gathering(kings_boast.replace("\n", " "))
    expect joined("Bo").send(show) fails e and e.kind is :not_found
  })
}

test "only the host rewrites the passage, and only before the game begins" {
  play(() => {
    friends = gathered()
    rewriting = friends.rewriting(other_passage)
    expect friends.bo.send(rewriting) fails e and e.message == "Only the host can do that."
    friends.begin()
    expect friends.ann.send(rewriting) fails e and e.message == "The game has already begun."
  })
}

test "only the host calls a game off, and not once it's finished" {
  play(() => {
    friends = worn_down()
    calling_off = Server.gathering.call_off(friends.code)
    expect friends.bo.send(calling_off) fails e and e.message == "Only the host can do that."
    friends.cy.send(Server.playing.pick_mood(friends.code, :weary))
    expect friends.ann.send(calling_off) fails e and e.message == "This game is over."
  })
}

// ## Through the page

test "the host's words are counted as they're typed, and too few are refused" with test_tabs {
  play(() => {
    tab = joined("Ann").open_tab("/")
    tab.click("Carve a passage")
    tab.type("Passage", "Here lies - a king")
    expect tab.is_visible("4 words, add 26") and on_the_rock(tab) == "Here lies a king"
    tab.click("Carve it")
    expect tab.is_visible("Carve between 30 and 50 words.")
    tab.type("Passage", "rock ".repeat(53))
    expect tab.is_visible("53 words, cut 3")

    tab.click("Suggest one")
    tab.click("Replace it")
    suggested = tab.value("Passage")
    expect tab.is_visible("40 words")
    tab.click("Carve it")
    expect tab.address().starts_with("/games/") and on_the_rock(tab) == suggested
  })
}

test "words with no space between them are counted as they're carved" with test_tabs {
  play(() => {
    tab = joined("Ann").open_tab("/carve")
    nine_words = "wait...what well--no king,and 1,000 U.S. well-known"
    tab.type("Passage", nine_words + " rock".repeat(42))
    tab.click("Carve it")
    expect tab.is_visible("51 words, cut 1") and tab.is_visible("Carve between 30 and 50 words.")

    tab.type("Passage", nine_words + " rock".repeat(21))
    expect tab.is_visible("30 words")
    tab.click("Carve it")
    expect tab.address().starts_with("/games/") and tab.count(css(".word")) == 30
    expect on_the_rock(tab).starts_with("wait... what well-- no king, and 1,000 U.S. well-known")
  })
}

test "a dash or an ellipsis before a word isn't carved, but three dots are" with test_tabs {
  play(() => {
    tab = joined("Ann").open_tab("/carve")
    five_words = "“…and —Hola ...so me & you"
    tab.type("Passage", five_words + " rock".repeat(24))
    tab.click("Carve it")
    expect tab.is_visible("Carve between 30 and 50 words.")

    tab.type("Passage", five_words + " rock".repeat(25))
    tab.click("Carve it")
    expect tab.address().starts_with("/games/") and tab.count(css(".word")) == 30
    expect on_the_rock(tab) == "and Hola ...so me you" + " rock".repeat(25)
  })
}

test "the host rewrites the passage while friends gather" with test_tabs {
  play(() => {
    friends = gathered()
    tab = friends.tab_of(friends.ann)
    tab.click("Rewrite the passage")
    tab.type("Passage", other_passage)
    tab.click("Carve it again")
    expect on_the_rock(tab) == other_passage.replace("\n", " ")
  })
}

test "a rewrite is refused for the same reasons as a new passage" with test_tabs {
  set_time_limit(2m)
  (text, reason) = each(
    ("rock ".repeat(29), "Carve between 30 and 50 words."),
    ("rock ".repeat(51), "Carve between 30 and 50 words."),
    ("rock ".repeat(39) + "é".repeat(31), "Keep each word to 30 characters."),
    ("rock ".repeat(30) + ". ".repeat(5000), "That's far too long. Carve between 30 and 50 words."),
  )
  is_rewrite = each(false, true)
  play(() => {
    tab = with_unsaved_words(is_rewrite)
    tab.type("Passage", "")
    tab.paste("Passage", text)
    tab.click(if is_rewrite { "Carve it again" } else { "Carve it" })
    expect tab.is_visible(reason) and tab.value("Passage") == text
  })
}

// The host has written `other_passage`, and hasn't saved it.
fn with_unsaved_words(is_rewrite: Bool) -> BrowserTab {
  friends = gathered()
  tab = if is_rewrite { friends.tab_of(friends.ann) } else { friends.ann.open_tab("/carve") }
  if is_rewrite { tab.click("Rewrite the passage") }
  tab.type("Passage", other_passage)
  tab
}

test "unless it carves or cancels, no one button or key loses the host's words" with test_tabs {
  is_rewrite = each(false, true)
  play(() => {
    tab = with_unsaved_words(is_rewrite)
    buttons = tab.texts(css("form button"))
      .filter(label => label is not "Carve it" | "Carve it again" | "Cancel")
    slip = each(0..=buttons.size)
    if buttons.get(slip) is some(label) { tab.click(label) } else { tab.press("escape") }
    wait(1s)
    expect tab.count(css("textarea")) == 1 and tab.value("Passage") == other_passage
  })
}

test "a suggestion asks before it replaces the host's own words, and only then" with test_tabs {
  play(() => {
    tab = with_unsaved_words(is_rewrite: false)
    tab.click("Suggest one")
    tab.click("Keep writing")
    expect tab.value("Passage") == other_passage

    tab.type("Passage", "")
    for _ in 0..2 {
      tab.click("Suggest one")
      expect tab.is_visible("40 words") and not tab.is_visible("Replace it")
    }
  })
}

test "Escape asks before it discards a rewrite, unless nothing has changed" with test_tabs {
  play(() => {
    tab = with_unsaved_words(is_rewrite: true)
    tab.press("escape")
    tab.click("Keep writing")
    expect tab.value("Passage") == other_passage
    tab.press("escape")
    tab.click("Discard them")
    expect tab.count(css("textarea")) == 0 and on_the_rock(tab) == kings_boast.replace("\n", " ")

    tab.click("Rewrite the passage")
    tab.press("escape")
    expect tab.count(css("textarea")) == 0
  })
}

test "a game that's called off is gone, and its traveler never sees the passage" with test_tabs {
  play(() => {
    friends = begun()
    expect not friends.tab_of(friends.bo).is_visible("Call off the game")
    tab = friends.tab_of(friends.ann)
    tab.click("Call off the game")
    tab.click("Call it off")
    expect tab.address() == "/"
    expect friends.seen_by(friends.cy) fails e and e.kind is :not_found
  })
}

// Bo's page, after Ann has called off the game that he had open.
fn called_off_page() -> BrowserTab {
  friends = begun()
  tab = friends.tab_of(friends.bo)
  friends.ann.send(Server.gathering.call_off(friends.code))
  wait(2s)
  tab
}

test "a game that's called off leaves two links, each in its own paragraph" with test_tabs {
  play(() => {
    expect called_off_page().texts(css("main p"))
      == ["Were you invited? Open the invitation", "Go to your games"]
  })
}

test "those links are set apart, on a phone and on a wide screen" with test_tabs {
  browser_only()
  play(() => {
    tab = called_off_page()
    for width in [390, 1100] {
      tab.resize(width, 800)
      tab.screenshot("called-off-{width}")
      expect tab.bounding_boxes(css("main a")) is [first, second]
        and second.y >= first.y + first.height + 8.0
    }
  })
}

test "at six words the host can't call the game off, even from a stale screen" with test_tabs {
  play(() => {
    friends = begun()
    friends.wear_down_to(first_seven)
    stale = friends.tab_of(friends.ann)
    stale.set_network(:offline)
    stale.click("Call off the game")
    friends.weather(6)
    stale.click("Call it off")
    stale.set_network(:ok)
    wait(10s)
    expect stale.screen().contains("Only six words remain, so the game can't be called off.")
    expect not friends.tab_of(friends.ann).is_visible("Call off the game")

    friends.cy.send(Server.playing.pick_mood(friends.code, :sorry))
    expect friends.bo.send(Server.overview.history(1)).record.played == 1
  })
}
