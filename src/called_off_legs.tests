// What the page of a later leg shows once it's been called off.
import test_tabs { BrowserTab, css }
import server/scenarios { kill, move_clock, start, wait }
import ./account { joined }
import ./gathering
import ./main { play }
import ./party { Party, after_first_leg, offers, set_out, shown_standings, whats_next }

with scenarios, test_tabs

// Cy carves the second leg, and calls it off while these people have it open.
fn Party.calling_off_before(self, names: [Text]) -> List<BrowserTab> {
  leg = @who("Cy").send(@carving())
  tabs = names.map(name => @tab_of(name, leg))
  move_clock(5m)
  @who("Cy").send(Server.gathering.call_off(leg))
  wait(2s)
  tabs
}

test "a called-off leg's page says who carves next, and then offers the way into their leg" {
  since = each("nothing", "a reload", "a restart")
  play(() => {
    party = after_first_leg()
    [ann, bo, di] = party.calling_off_before(["Ann", "Bo", "Di"]) else never
    if since == "a restart" {
      kill()
      start([])
    }

    if since != "nothing" {
      for tab in [ann, bo, di] { tab.reload() }
    }

    expect whats_next(ann).starts_with("You carve leg 2 for Bo, by Mar 1, 2027, 9:15")
    expect whats_next(bo).starts_with("Ann carves leg 2 for you, by Mar 1, 2027, 9:15")
    expect whats_next(di).starts_with("Ann carves leg 2 for Bo, by Mar 1, 2027, 9:15")
    expect ann.title() == "Your turn to carve" and bo.title() != ann.title()
    expect di.count(css(".word, #my-mood")) == 0 and not bo.received_text().contains("goats")

    ann.click("Carve leg 2")
    ann.type("Passage", "rock ".repeat(30))
    ann.click("Carve it")
    wait(2s)
    for tab in [bo, di] {
      tab.click("Go to leg 2")
      expect tab.address() == ann.address()
    }
  })
}

test "if calling a leg off ends the expedition, its page names the winners" {
  play(() => {
    party = set_out(["Bo", "Cy"])
    party.finish(party.code, :mood_of("Bo"))
    for tab in party.calling_off_before(["Ann", "Bo"]) {
      expect tab.is_visible("The expedition is over.") and tab.is_visible("Bo wins it!")
    }
  })
}

test "if calling a leg off ends the expedition, the party can play again from its page" {
  play(() => {
    party = set_out(["Bo", "Cy"])
    party.finish(party.code, :mood_of("Bo"))
    [ann, bo] = party.calling_off_before(["Ann", "Bo"]) else never
    ann.click("Carve the next passage")
    ann.type("Passage", "rock ".repeat(30))
    ann.click("Carve it")
    wait(2s)
    bo.click("Join Ann's next game")
    expect bo.address() == ann.address() and bo.texts(css(".person .name")) == ["Ann", "Bo"]
    expect bo.is_visible("The passage is hidden in mist until the game begins.")
  })
}

test "someone outside the party can't tell a called-off leg from a code that doesn't exist" {
  play(() => {
    address = after_first_leg().calling_off_before(["Ann"])[0].address()
    ed = joined("Ed")
    (tab, nowhere) = (ed.open_tab(address), ed.open_tab("/games/ZZZZZZZZ"))
    expect tab.is_visible("This game has been called off, or you aren't in it.")
    expect tab.screen().replace(address, nowhere.address()) == nowhere.screen()
      and tab.title() == nowhere.title()
  })
}

test "whoever calls a leg off, or leaves from its page, is told there that they're gone" {
  play(() => {
    party = after_first_leg()
    leg = party.who("Cy").send(party.carving())
    (cy, di) = (party.tab_of("Cy", leg), party.tab_of("Di", leg))
    cy.click("Call off the game")
    cy.click("Call it off")
    expect cy.address() == "/"
    cy.visit("/games/{leg}")
    expect whats_next(cy).starts_with("You're no longer in this expedition. Ann carves leg 2")
    expect offers(cy).is_empty()

    wait(2s)
    di.click("Leave the expedition")
    di.click("Leave it")
    expect whats_next(di) == "You're no longer in this expedition. The expedition is over."
    expect shown_standings(di) == "Bo 2, Cy Gone 1, Di Gone 0, Ann 0"
  })
}

// Every way that the carving can pass to someone.
type Event = leg_finishes | leg_is_called_off | carver_leaves | carver_is_late | traveler_leaves

// A remaining member, and the page that they have open.
data Watcher { name: Text, id: Text, tab: BrowserTab }

fn name_of(watchers: [Watcher], id: Text) -> Text {
  watchers.first_where(it => it.id == id)?.name else never
}

// Everyone goes to a leg's page as it begins, and otherwise stays where they are.
fn Party.go_through(edit self, event: Event, edit watchers: List<Watcher>) {
  next = @next_leg()
  (carver, traveler) = (name_of(watchers, next.carver_id), name_of(watchers, next.traveler_id))
  match event {
    :leg_finishes | :leg_is_called_off => {
      leg = @who(carver).send(@carving("rock ".repeat(30)))
      for watcher in watchers { watcher.tab.visit("/games/{leg}") }
      if event is :leg_finishes { return @finish(leg, :unheld) }
      @who(carver).send(Server.gathering.call_off(leg))
    }
    :carver_leaves => @who(carver).send(@leaving())
    :carver_is_late => {
      move_clock(10m)
      @who(traveler).send(@going_on())
    }
    :traveler_leaves => @who(traveler).send(@leaving())
  }

  gone = if event is :traveler_leaves { traveler } else { carver }
  watchers.retain(it => it.name != gone)
  @members.retain((name, _) => name != gone)
}

test "however the carving passes on, everyone's open page says whose it is, even in a hidden tab" {
  set_time_limit(5m)
  events = [each(Event.all), each(Event.all)]
  play(() => {
    var party = set_out(["Bo", "Cy", "Di", "Ed"])
    party.finish(party.code, :unheld)
    var watchers = party.seen_by("Ann").standings
      .map(it => Watcher { name: it.name, id: it.id, tab: party.tab_of(it.name, party.code) })

    for event in events {
      for watcher in watchers { watcher.tab.hide() }
      party.go_through(event, edit watchers)
      wait(15s)
      next = party.next_leg()
      for Watcher { id, tab, .. } in watchers {
        is_carver = id == next.carver_id
        who = if is_carver { "You carve" } else { "{name_of(watchers, next.carver_id)} carves" }
        whom = if id == next.traveler_id { "you" } else { name_of(watchers, next.traveler_id) }
        expect whats_next(tab).starts_with("{who} leg {next.number} for {whom}, by Mar 1")
        expect (tab.title() == "Your turn to carve") == is_carver
        expect offers(tab).has("Carve leg {next.number}") == is_carver
      }
    }
  })
}
