// What the party is shown and offered once an expedition is over.
import test_tabs { BrowserTab, css }
import server/scenarios { move_clock, wait }
import ./account { joined }
import ./friends { kings_boast }
import ./gathering
import ./invitations
import ./main { play }
import ./overview
import ./party { Reading, after_first_leg, set_out, shown_standings }

with scenarios, test_tabs

fn verdict(tab: BrowserTab) -> Text { tab.texts(css("#whats-next h2")).join(" ") }

// A leg's mood is dealt at random, so this leaves it out.
fn results(tab: BrowserTab) -> List<Text> {
  tab.texts(css(".remnant strong")).map(result => Text(result.cut(':').1?.trim() else result))
}

const first_remnant = "so come home when snow melts"
const later_remnant = "dry socks never sing before breakfast"

test "the end names the winners and shows each leg, and history leads back there" {
  play(() => {
    party = after_first_leg()
    _ = party.play_leg("Cy", "Bo", :unheld)
    third = party.play_leg("Bo", "Di", :mood_of("Cy"))
    tab = party.tab_of("Bo", third)
    expect results(tab).is_empty()

    _ = party.play_leg("Di", "Ann", :mood_of("Di"))
    wait(2s)
    expect verdict(tab) == "Cy and Di share the win!"

    tab.visit("/")
    expect tab.count(css(".remnant")) == 4 and tab.count(css(".open-game")) == 0
    expect tab.texts(css("#record span")) == ["Won 1 of 3", "Found a player's mood in 0 of 1"]
    expect tab.has_text(css(".remnant:last-child"), ", leg 1, ")
    tab.click(css(".remnant:last-child"))
    expect verdict(tab) == "Cy and Di share the win!" and not tab.is_visible("Leave the expedition")
    expect shown_standings(tab) == "Cy 3, Di 3, Bo 2, Ann 1"
    expect results(tab) == ["Bo won", "the mountain won", "Cy won", "Di won"]
    expect tab.texts(css(".remnant .word"))
      == [first_remnant, later_remnant, later_remnant, later_remnant]
  })
}

test "someone who left sees the end, with only their own legs, and an outsider sees nothing" {
  play(() => {
    party = after_first_leg()
    party.who("Bo").send(party.leaving())
    _ = party.play_leg("Cy", "Di", :unread)
    last = party.play_leg("Di", "Ann", :unread)
    expect results(party.tab_of("Ann", last)) == ["Bo won", "Unread", "Unread"]

    bo = party.tab_of("Bo", party.code)
    expect verdict(bo) == "Cy wins it!" and shown_standings(bo) == "Bo Gone 2, Cy 1, Di 0, Ann 0"
    expect bo.is_visible("You win the leg!")
    expect bo.texts(css(".remnant .word")) == [first_remnant]
    expect not bo.received_text().contains("socks") and not bo.received_text().contains(last)
    expect joined("Ed").send(Server.overview.legs(party.code)) fails e and e.kind is :not_found
  })
}

test "when a party of three loses one, the page names the winner, if anyone has scored" {
  (reading, expected) =
    each((Reading.mood_of("Ann"), "Ann wins it!"), (Reading.unread, "Nobody wins it."))
  play(() => {
    party = set_out(["Bo", "Cy"])
    party.finish(party.code, reading)
    party.who("Bo").send(party.leaving())
    expect verdict(party.tab_of("Cy", party.code)) == expected
  })
}

test "going on without the carver ends an expedition of three" {
  play(() => {
    party = set_out(["Bo", "Cy"])
    party.finish(party.code, :mood_of("Bo"))
    ann = party.tab_of("Ann", party.code)
    move_clock(10m)
    wait(3s)
    ann.click("Go on without Cy")
    ann.click("Go on")
    expect ann.is_visible("The expedition is over.") and verdict(ann) == "Bo wins it!"
    expect shown_standings(ann) == "Bo 2, Cy Gone 1, Ann 0"
  })
}

test "playing again is only offered at the end, and then on whichever leg someone has open" {
  play(() => {
    party = set_out(["Bo", "Cy"])
    party.finish(party.code, :unheld)
    bo = party.tab_of("Bo", party.code)
    expect not bo.is_visible("Carve the next passage")
    expect party.who("Ann").send(Server.gathering.carve(kings_boast, :slow, party.code)) fails e
      and e.message == "That expedition isn't over yet."
    expect party.who("Ann").send(Server.invitations.to_play_again(party.code)) fails e
      and e.kind is :forbidden

    _ = party.play_leg("Cy", "Bo", :unheld)
    ann = party.tab_of("Ann", party.play_leg("Bo", "Ann", :unheld))
    ann.click("Carve the next passage")
    ann.type("Passage", kings_boast)
    ann.click("Carve it")
    wait(2s)
    bo.click("Join Ann's next game")
    expect bo.address() == ann.address()
  })
}
