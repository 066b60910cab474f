import test_tabs { css }
import server/scenarios { wait }
import ./account { joined }
import ./friends { Friends, begun, first_wins_race, gathered }
import ./invitations
import ./main { play }

with scenarios

test "each player sees their own mood and no other, and the traveler has none" {
  play(() => {
    friends = begun()
    (anns, bos, cys) =
      (friends.seen_by(friends.ann), friends.seen_by(friends.bo), friends.seen_by(friends.cy))
    expect anns.players.map(it => it.mood is not none) == [true, false]
    expect bos.players.map(it => it.mood is not none) == [false, true]
    expect anns.you.mood != bos.you.mood
    expect cys.you.mood is none and cys.players.all(it => it.mood is none)
  })
}

test "the moods and the first turn differ from game to game" {
  play(() => {
    company = gathered()
    var hosts_moods = Set<Mood>(), first_players = Set<Text>()
    for _ in 0..30 {
      friends = company.in_new_game()
      friends.begin()
      hosts_moods.add(friends.mood_of(friends.ann))
      first_players.add(friends.turn().player_id)
    }

    expect hosts_moods.size > 4 and first_players.size == 2
  })
}

test "beginning shows the passage to the players, and not to the traveler" {
  play(() => {
    friends = begun()
    expect friends.seen_by(friends.bo).scene is :weathering(_, words)
      and words[3].text == "greatest"
    expect friends.seen_by(friends.cy).scene is :approaching(_)
  })
}

test "only the host names the traveler, who has to be someone else in the game" {
  play(() => {
    friends = gathered()
    Friends { ann, bo, cy, code } = friends
    expect bo.send(friends.naming(cy)) fails e and e.message == "Only the host can do that."
    expect ann.send(friends.naming(ann)) fails e and e.message.contains("can't be the traveler")
    expect ann.send(Server.beginning.name_traveler(code, "nobody")) fails e and e.kind is :invalid

    for traveler in [bo, cy, cy] { ann.send(friends.naming(traveler)) }
    seen = friends.seen_by(bo)
    expect seen.traveler?.name == "Cy" and seen.players.map(it => it.name) == ["Ann", "Bo"]
    expect seen.scene == :gathering(none)
  })
}

test "only the host begins, with three people, a traveler and a screen that's up to date" {
  play(() => {
    friends = gathered()
    Friends { ann, bo, cy, code } = friends
    expect ann.send(friends.beginning()) fails e and e.message == "Name a traveler first."
    ann.send(friends.naming(cy))
    as_it_was = friends.beginning()
    expect bo.send(as_it_was) fails e and e.message == "Only the host can do that."

    ann.send(friends.naming(bo))
    expect ann.send(as_it_was) fails e and e.message.contains("changed sides")
    bo.send(Server.invitations.leave(code))
    expect friends.seen_by(ann).traveler is none
    ann.send(friends.naming(cy))
    expect ann.send(friends.beginning()) fails e and e.message == "It takes 3 people to play."
  })
}

test "once a game has begun, nobody joins, leaves, changes sides or deals again" {
  play(() => {
    friends = begun()
    Friends { ann, bo, code, .. } = friends
    for call in [
      friends.naming(bo),
      friends.beginning(),
      Server.invitations.send_away(code, friends.id_of(bo)),
    ] {
      expect ann.send(call) fails e and e.message == "The game has already begun."
    }

    expect bo.send(Server.invitations.leave(code)) fails e
      and e.message == "The game has already begun."
    di = joined("Di")
    expect di.send(Server.invitations.join(code)) fails e and e.kind is :not_found
    expect di.send(Server.invitations.show(code)) fails e and e.kind is :not_found
  })
}

test "if the sides change just as the game begins, only one of the two happens" {
  is_joining = each(false, true)
  play(() => {
    friends = gathered()
    friends.ann.send(friends.naming(friends.cy))
    change = if is_joining {
      (joined("Di"), Server.invitations.join(friends.code))
    } else {
      (friends.ann, friends.naming(friends.bo))
    }

    has_begun = first_wins_race((friends.ann, friends.beginning()), change)

    seen = friends.seen_by(friends.bo)
    sides = (seen.players.map(it => it.name).join(" "), seen.traveler?.name else "")
    if has_begun {
      expect sides == ("Ann Bo", "Cy") and seen.scene is :weathering(_, _)
    } else {
      expect sides == if is_joining { ("Ann Bo Di", "Cy") } else { ("Ann Cy", "Bo") }
      expect seen.scene == :gathering(none)
    }
  })
}

test "the host names a traveler and begins, while a friend watches" with test_tabs {
  play(() => {
    friends = gathered()
    (host, guest) = (friends.tab_of(friends.ann), friends.tab_of(friends.bo))
    expect host.is_visible("Name one friend as the traveler.")
      and host.is_disabled("Deal the moods and begin")
    expect not guest.is_visible("Make Cy the traveler")
      and not guest.is_visible("Deal the moods and begin")

    host.click("Make Cy the traveler")
    joined("Di").send(Server.invitations.join(friends.code))
    wait(2s)
    expect guest.texts(css("#players .name")) == ["Ann", "Bo", "Di"]
    expect guest.texts(css("#traveler .name")) == ["Cy"]
    host.click("Deal the moods and begin")
    expect friends.seen_by(friends.cy).scene is :approaching(_)
  })
}
