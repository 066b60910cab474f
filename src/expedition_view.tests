import test_tabs
import server/scenarios { kill, start }
import ./account { joined, signed_in }
import ./gathering
import ./main { play }
import ./overview
import ./party { Reading, after_first_leg, set_out }

with scenarios, test_tabs

test "the picked mood's holder gets 2 and the traveler 1, but not before the leg is finished" {
  (reading, expected) = each(
    (Reading.mood_of("Ann"), "Ann 2, Cy 1, Bo 0, Di 0"),
    (Reading.unheld, "Cy 0, Bo 0, Di 0, Ann 0"),
    (Reading.unread, "Cy 0, Bo 0, Di 0, Ann 0"),
  )
  play(() => {
    party = set_out()
    party.wear_down(party.code)
    expect party.standings() == "Cy 0, Bo 0, Di 0, Ann 0"
    party.end(party.code, reading)
    kill()
    start([])
    expect party.standings("Di") == expected

    // However it ended, Cy has traveled.
    expect party.seen_by("Di").outlook is :between_legs(next)
      and next.number == 2
      and next.traveler_id == party.leg_seen_by("Bo", party.code).you.id
  })
}

test "an outsider can't see the standings, even an admin" {
  play(() => {
    party = after_first_leg()
    for outsider in [joined("Ed"), signed_in("admin")] {
      expect outsider.send(Server.expedition_view.show(party.code)) fails e and e.kind is :not_found
    }
  })
}

test "calling off the first leg leaves no expedition" {
  play(() => {
    party = set_out(["Bo", "Cy"])
    party.who("Ann").send(Server.gathering.call_off(party.code))
    for name, member in party.members {
      expect party.seen_by(name) fails e and e.kind is :not_found
      expect member.send(Server.overview.open_games()).is_empty()
      expect member.send(Server.overview.history(9)).remnants.is_empty()
    }
  })
}
