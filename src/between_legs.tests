// What the party's pages show and offer between legs.
import test_tabs { BrowserTab, browser_only, css, role }
import server/scenarios { move_clock, wait }
import ./account { joined }
import ./friends { on_the_rock, other_passage }
import ./main { play, play_with_wrong_clocks }
import ./party { Party, after_first_leg, offers, set_out, shown_standings, whats_next }

with scenarios, test_tabs

// Cy has written the second leg, but hasn't sent it.
fn Party.cy_writing(self) -> BrowserTab {
  tab = @tab_of("Cy", @code)
  tab.click("Carve leg 2")
  tab.type("Passage", other_passage)
  tab
}

test "everyone is told who carves, for whom and by when, and is then offered the way in" {
  play(() => {
    party = after_first_leg()
    [cy, bo, di] = ["Cy", "Bo", "Di"].map(name => party.tab_of(name, party.code)) else never
    expect whats_next(cy).starts_with("You carve leg 2 for Bo, by Mar 1, 2027, 9:10")
    expect whats_next(bo).starts_with("Cy carves leg 2 for you, by Mar 1, 2027, 9:10")
    expect whats_next(di).starts_with("Cy carves leg 2 for Bo, by Mar 1, 2027, 9:10")
    expect offers(cy) == ["Leave the expedition", "Carve leg 2"]
      and cy.title() == "Your turn to carve"
    expect offers(bo) == ["Leave the expedition"] and bo.title() != cy.title()

    cy.click("Carve leg 2")
    cy.type("Passage", "rock ".repeat(29))
    cy.click("Carve it")
    expect cy.is_visible("Carve between 30 and 50 words.") and party.next_leg().number == 2
    cy.type("Passage", other_passage)
    cy.click("Carve it")
    expect on_the_rock(cy) == other_passage.replace("\n", " ")
      and cy.texts(css("#leg")) == ["Leg 2"]
    expect not cy.is_visible("Rewrite the passage")

    wait(2s)
    expect offers(bo) == ["Go to leg 2"]
    bo.click("Go to leg 2")
    expect bo.address() == cy.address() and bo.count(css(".word")) == 0
    expect shown_standings(bo) == "Bo 2, Cy 1, Di 0, Ann 0"
      and not bo.received_text().contains("goats")

    outsider = joined("Ed").open_tab("/expeditions/{party.code}/carve")
    expect outsider.is_visible("This expedition has been called off, or you aren't in it.")
  })
}

test "if Bo leaves as Cy writes for him, she keeps her writing and is told that it's now for Di" {
  has_page_heard = each(true, false)
  play(() => {
    party = after_first_leg()
    cy = party.cy_writing()
    expect cy.is_visible("Carve leg 2 for Bo")
    if not has_page_heard { cy.set_network(:offline) }
    party.who("Bo").send(party.leaving())
    wait(2s)
    expect cy.is_visible("Carve leg 2 for Di") == has_page_heard
    cy.click("Carve it")
    cy.set_network(:ok)
    wait(10s)
    expect cy.screen().contains("The party has changed, and this leg is now for Di.")
    expect cy.value("Passage") == other_passage and party.next_leg().number == 2
    expect cy.is_visible("Carve leg 2 for Di") and cy.is_visible("The party is Cy, Di, Ann.")

    cy.click("Carve it")
    expect cy.texts(css("#leg")) == ["Leg 2"]
      and cy.texts(css(".person .name")) == ["Cy", "Ann", "Di"]
  })
}

test "a second tab that sends the leg too is refused, and is then offered the way in" {
  play(() => {
    party = after_first_leg()
    (first, second) = (party.cy_writing(), party.cy_writing())
    second.set_network(:late_request(1s))
    second.click("Carve it")
    first.click("Carve it")
    second.set_network(:ok)
    wait(5s)
    second.click("Go to leg 2")
    expect second.address() == first.address()
  })
}

test "a carve whose reply is lost begins one leg, and takes its carver there" {
  play(() => {
    party = after_first_leg()
    cy = party.cy_writing()
    cy.set_network(:lost_reply(1))
    cy.click("Carve it")
    wait(30s)
    expect cy.address() == "/games/{party.leg_in_play()}" and cy.texts(css("#leg")) == ["Leg 2"]
    cy.visit("/")
    expect cy.count(css(".open-game")) == 1
  })
}

test "a member is asked before leaving, and is then shown as gone" {
  play(() => {
    party = after_first_leg()
    bo = party.tab_of("Bo", party.code)
    bo.click("Leave the expedition")
    bo.click("Stay")
    expect party.standings() == "Bo 2, Cy 1, Di 0, Ann 0"

    bo.click("Leave the expedition")
    bo.click("Leave it")
    expect shown_standings(bo) == "Bo Gone 2, Cy 1, Di 0, Ann 0"
    expect whats_next(bo).starts_with("You're no longer in this expedition. Cy carves leg 2 for Di")
    move_clock(10m)
    wait(3s)
    expect offers(bo).is_empty()

    _ = party.who("Cy").send(party.carving())
    wait(2s)
    expect whats_next(bo).ends_with("Leg 2 is being played.") and offers(bo).is_empty()
  })
}

test "going on without the carver is offered on time, whatever the device's clock says" {
  play_with_wrong_clocks(each(-1h, 1h), () => {
    party = after_first_leg()
    di = party.tab_of("Di", party.code)
    move_clock(10m - 10s)
    wait(8s)
    expect offers(di) == ["Leave the expedition"]
    wait(5s)
    expect offers(di) == ["Leave the expedition", "Go on without Cy"]
  })
}

test "a member is asked before going on, and the carver who is left behind keeps her writing" {
  play(() => {
    party = after_first_leg()
    (cy, di, bo) =
      (party.cy_writing(), party.tab_of("Di", party.code), party.tab_of("Bo", party.code))
    move_clock(10m)
    wait(3s)
    di.click("Go on without Cy")
    di.click("Keep waiting")
    expect party.standings() == "Bo 2, Cy 1, Di 0, Ann 0"

    bo.click("Go on without Cy")
    di.click("Go on without Cy")
    di.click("Go on")
    wait(2s)
    expect whats_next(di).starts_with("Ann carves leg 2 for Bo, by Mar 1, 2027, 9:20")
    expect offers(di) == ["Leave the expedition"] and bo.count(role(:button, "Go on")) == 0
    expect whats_next(cy).starts_with("You're no longer in this expedition.")
    expect cy.value("Passage") == other_passage and not cy.is_visible("Carve it")
  })
}

test "a host is warned of what calling off a leg does to the expedition" {
  play(() => {
    party = set_out()
    ann = party.tab_of("Ann", party.code)
    ann.click("Call off the game")
    expect ann.screen().contains("There will be no expedition.")
    ann.click("Keep playing")

    party.finish(party.code, :mood_of("Bo"))
    cy = party.tab_of("Cy", party.who("Cy").send(party.carving()))
    cy.click("Call off the game")
    expect cy.screen().contains("That counts as leaving the expedition")
    cy.click("Call it off")
    wait(2s)
    expect shown_standings(ann) == "Bo 2, Cy Gone 1, Di 0, Ann 0"
    expect whats_next(ann).starts_with("You carve leg 2 for Bo")
  })
}

test "nine people's standings can be read on a phone, even with a long name" {
  browser_only()
  play(() => {
    long = "W".repeat(60)
    party = Party.led_by(
      ["Ann", "Bo", long, "Di", "Ed", "Flo", "Gus", "Hal", "Ivy"],
      :together,
      other_passage,
    )
    party.finish(party.code, :mood_of("Bo"))
    party.who("Ed").send(party.leaving())
    move_clock(10m)
    tab = party.tab_of("Di", party.code)
    tab.resize(390, 800)
    wait(3s)
    tab.screenshot("standings-on-a-phone", whole_page: true)
    cells = tab.bounding_boxes(css("#standings tbody td"))
    expect cells.size == 18 and cells.all(cell => cell.x >= 0.0 and cell.x + cell.width <= 390.0)
    expect tab.is_visible("Go on without {long}") and not tab.overflows_horizontally(css("html"))
  })
}
