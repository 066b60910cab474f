// What the page of a later leg shows once it's been called off.
import test_tabs { BrowserTab, css }
import server/scenarios { kill, move_clock, start, wait }
import ./account { joined }
import ./gathering
import ./main { play }
import ./party { Party, after_first_leg, offers, set_out, whats_next }

with scenarios, test_tabs

// Cy carves the second leg, and calls it off while these people have it open.
fn Party.calling_off_before(self, names: [Text]) -> List<BrowserTab> {
  leg = @who("Cy").send(@carving())
  tabs = names.map(name => @tab_of(name, leg))
  move_clock(5m)
  @who("Cy").send(Server.gathering.call_off(leg))
  wait(2s)
  tabs
}

test "a called-off leg's page says who carves next, and then offers the way into their leg" {
  since = each("nothing", "a reload", "a restart")
  play(() => {
    party = after_first_leg()
    [ann, bo, di] = party.calling_off_before(["Ann", "Bo", "Di"]) else never
    if since == "a restart" {
      kill()
      start([])
    }

    if since != "nothing" {
      for tab in [ann, bo, di] { tab.reload() }
    }

    expect whats_next(ann).starts_with("You carve leg 2 for Bo, by Mar 1, 2027, 9:15")
    expect whats_next(bo).starts_with("Ann carves leg 2 for you, by Mar 1, 2027, 9:15")
    expect whats_next(di).starts_with("Ann carves leg 2 for Bo, by Mar 1, 2027, 9:15")
    expect ann.title() == "Your turn to carve" and bo.title() != ann.title()
    expect di.count(css(".word, #my-mood")) == 0 and not bo.received_text().contains("goats")

    ann.click("Carve leg 2")
    ann.type("Passage", "rock ".repeat(30))
    ann.click("Carve it")
    wait(2s)
    for tab in [bo, di] {
      tab.click("Go to leg 2")
      expect tab.address() == ann.address()
    }
  })
}

test "if calling a leg off ends the expedition, its page names the winners" {
  play(() => {
    party = set_out(["Bo", "Cy"])
    party.finish(party.code, :mood_of("Bo"))
    for tab in party.calling_off_before(["Ann", "Bo"]) {
      expect tab.is_visible("The expedition is over.") and tab.is_visible("Bo wins it!")
    }
  })
}

test "someone outside the party can't tell a called-off leg from a code that doesn't exist" {
  play(() => {
    address = after_first_leg().calling_off_before(["Ann"])[0].address()
    ed = joined("Ed")
    (tab, nowhere) = (ed.open_tab(address), ed.open_tab("/games/ZZZZZZZZ"))
    expect tab.is_visible("This game has been called off, or you aren't in it.")
    expect tab.screen().replace(address, nowhere.address()) == nowhere.screen()
      and tab.title() == nowhere.title()
  })
}
