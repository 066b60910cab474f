import test_tabs { css }
import server/scenarios { kill, start, wait }
import ./account { joined, signed_in }
import ./friends { begun }
import ./gathering
import ./main { play }
import ./overview
import ./party { Reading, after_first_leg, set_out, shown_standings }

with scenarios, test_tabs

test "the picked mood's holder gets 2 and the traveler 1, but not before the leg is finished" {
  (reading, expected) = each(
    (Reading.mood_of("Ann"), "Ann 2, Cy 1, Bo 0, Di 0"),
    (Reading.unheld, "Cy 0, Bo 0, Di 0, Ann 0"),
    (Reading.unread, "Cy 0, Bo 0, Di 0, Ann 0"),
  )
  play(() => {
    party = set_out()
    party.wear_down(party.code)
    expect party.standings() == "Cy 0, Bo 0, Di 0, Ann 0"
    party.end(party.code, reading)
    kill()
    start([])
    expect party.standings("Di") == expected

    // However it ended, Cy has traveled.
    expect party.seen_by("Di").outlook is :between_legs(next)
      and next.number == 2
      and next.traveler_id == party.leg_seen_by("Bo", party.code).you.id
  })
}

test "an outsider can't see the standings, even an admin" {
  play(() => {
    party = after_first_leg()
    for outsider in [joined("Ed"), signed_in("admin")] {
      expect outsider.send(Server.expedition_view.show(party.code)) fails e and e.kind is :not_found
    }
  })
}

test "calling off the first leg leaves no expedition" {
  play(() => {
    party = set_out(["Bo", "Cy"])
    party.who("Ann").send(Server.gathering.call_off(party.code))
    for name, member in party.members {
      expect party.seen_by(name) fails e and e.kind is :not_found
      expect member.send(Server.overview.open_games()).is_empty()
      expect member.send(Server.overview.history(9)).remnants.is_empty()
    }
  })
}

test "at each stage of a leg, a player and the traveler see its number and the standings" {
  play(() => {
    party = set_out()
    tabs = ["Di", "Cy"].map(name => party.tab_of(name, party.code))
    expect tabs.all(tab => shown_standings(tab) == "Cy 0, Bo 0, Di 0, Ann 0")

    party.wear_down(party.code)
    wait(2s)
    expect tabs[0].is_visible("Cy finds") and tabs[1].is_visible("What is its mood?")
    expect tabs.all(tab => shown_standings(tab) == "Cy 0, Bo 0, Di 0, Ann 0")

    party.end(party.code, :mood_of("Bo"))
    wait(2s)
    for tab in tabs {
      expect shown_standings(tab) == "Bo 2, Cy 1, Di 0, Ann 0"
        and tab.texts(css("#leg")) == ["Leg 1"]
    }
  })
}

test "a single game has no standings" {
  play(() => {
    friends = begun()
    tab = friends.tab_of(friends.bo)
    expect tab.count(css("#standings, #leg")) == 0
    friends.finish()
    wait(2s)
    expect tab.is_visible("Carve the next passage") and tab.count(css("#standings, #leg")) == 0
    expect friends.bo.send(Server.expedition_view.show(friends.code)) fails e
      and e.kind is :not_found
  })
}
