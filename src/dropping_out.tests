// Leaving an expedition, being left behind, and calling off a later leg.
import server/scenarios { kill, move_clock, start }
import ../share/pace { Pace }
import ./account { joined }
import ./friends { first_wins_race }
import ./gathering
import ./invitations
import ./main { play }
import ./overview
import ./party { Party, Reading, after_first_leg, set_out }

with scenarios

const you_are_gone = "You're no longer in this expedition."

fn Party.who_is_next(self) -> Text {
  (next, standings) = (@next_leg(), @seen_by("Ann").standings)
  names = [next.carver_id, next.traveler_id].map(
    id => standings.first_where(it => it.id == id)?.name else never
  )
  "{next.number}: {names.join(" for ")}"
}

fn Party.winners(self) -> List<Text> {
  :over(winners) = @seen_by("Ann").outlook else panic("it isn't over")
  winners.map(it => it.name)
}

test "someone who leaves keeps their points and their own legs, but can't win or see the rest" {
  play(() => {
    party = after_first_leg()
    bo = party.who("Bo")
    bo.send(party.leaving())
    expect bo.send(party.leaving()) fails e and e.message == you_are_gone

    second = party.who("Cy").send(party.carving())
    expect party.seen_by("Bo").outlook == :in_play(2, none)
    expect bo.send(Server.invitations.join(second)) fails e and e.kind is :not_found
    party.finish(second, :unread)
    third = party.play_leg("Di", "Ann", :unread)
    expect party.standings("Bo") == "Bo 2 gone, Cy 1, Di 0, Ann 0" and party.winners() == ["Cy"]

    for leg in [second, third] {
      expect party.leg_seen_by("Bo", leg) fails e and e.kind is :not_found
    }

    expect bo.send(Server.overview.history(9)).remnants.map(it => it.code) == [party.code]
  })
}

test "the others can go on without a carver once the time is up, which outlasts a restart" {
  (pace, limit) = each((Pace.together, 10m), (Pace.slow, 72h))
  play(() => {
    (ed, party) = (joined("Ed"), after_first_leg(pace))
    (carving, going_on, deadline) = (party.carving(), party.going_on(), party.next_leg().deadline)
    move_clock(limit / 2)
    kill()
    start([])
    move_clock(limit / 2 - 1s)
    expect party.who("Di").send(going_on) fails e and e.message == "They still have time to carve."
    move_clock(1s)
    expect party.who("Cy").send(going_on) fails e and e.message == "It's your turn to carve."
    expect ed.send(going_on) fails e and e.kind is :not_found
    party.who("Di").send(going_on)
    expect party.who_is_next() == "2: Ann for Bo"
      and party.standings() == "Bo 2, Cy 1 gone, Di 0, Ann 0"
    expect limit <= party.next_leg().deadline - deadline < limit + 1s

    // Bo's stale request is refused even once Ann is late too.
    for later in [1s, limit] {
      move_clock(later)
      expect party.who("Cy").send(carving) fails e and e.message == you_are_gone
      expect party.who("Bo").send(going_on) fails e
        and e.message.starts_with("The expedition has moved on")
    }

    expect party.who("Cy").send(party.going_on()) fails e and e.message == you_are_gone
  })
}

test "a request to go on without someone is for one leg, even if they're late for the next too" {
  play(() => {
    party = after_first_leg()
    stale = party.going_on()
    _ = party.play_leg("Cy", "Bo", :unheld)
    party.who("Bo").send(party.leaving())
    move_clock(10m)
    expect party.who_is_next() == "3: Cy for Di"
    expect party.who("Di").send(stale) fails e and e.kind is :invalid
  })
}

test "nobody leaves during a leg, but its host can call it off, and is then gone" {
  play(() => {
    party = after_first_leg()
    leg = party.who("Cy").send(party.carving())
    party.wear_down(leg, words_left: 20)
    expect party.who("Di").send(party.leaving()) fails e and e.message == "Leg 2 has already begun."
    expect party.who("Di").send(Server.invitations.leave(leg)) fails e and e.kind is :forbidden

    move_clock(1h)
    party.who("Cy").send(Server.gathering.call_off(leg))
    for name, member in party.members {
      expect party.leg_seen_by(name, leg) fails e and e.kind is :not_found
      expect member.send(Server.overview.history(9)).remnants.map(it => it.code) == [party.code]
    }

    expect party.standings() == "Bo 2, Cy 1 gone, Di 0, Ann 0"
      and party.who_is_next() == "2: Ann for Bo"
    expect party.who("Di").send(party.going_on()) fails e
      and e.message == "They still have time to carve."
    _ = party.play_leg("Ann", "Bo", :unheld)
  })
}

test "when a party of three loses one, it's over, and nobody wins with no points" {
  (reading, winners) = each((Reading.mood_of("Ann"), "Ann"), (Reading.unread, ""))
  play(() => {
    party = set_out(["Bo", "Cy"])
    party.finish(party.code, reading)
    party.who("Bo").send(party.leaving())
    expect party.winners().join(", ") == winners
  })
}

test "of a leaving and a carve that come at once, the first stands" {
  set_time_limit(2m)
  play(() => {
    party = after_first_leg()
    if first_wins_race((party.who("Bo"), party.leaving()), (party.who("Cy"), party.carving())) {
      expect party.who_is_next() == "2: Cy for Di"
    } else {
      :in_play(2, some(leg)) = party.seen_by("Bo").outlook else panic("the leg didn't begin")
      expect party.leg_seen_by("Bo", leg).traveler?.name == "Bo"
    }
  })
}

test "of a late carve and going on without it, the first stands" {
  set_time_limit(2m)
  play(() => {
    party = after_first_leg()
    move_clock(10m)
    if first_wins_race((party.who("Di"), party.going_on()), (party.who("Cy"), party.carving())) {
      expect party.who_is_next() == "2: Ann for Bo"
    } else {
      expect party.seen_by("Cy").outlook is :in_play(2, some(_))
    }
  })
}

test "of two who go on at once, just one succeeds, and just the carver is gone" {
  set_time_limit(2m)
  play(() => {
    party = after_first_leg()
    move_clock(10m)
    _ = first_wins_race((party.who("Di"), party.going_on()), (party.who("Bo"), party.going_on()))
    expect party.standings() == "Bo 2, Cy 1 gone, Di 0, Ann 0"
  })
}
