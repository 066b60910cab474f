import tasks
import test_tabs { css, open_tab }
import server/scenarios { becomes_true, kill, start, wait }
import ./account { join_by_form, joined }
import ./friends { Friends, gathered, kings_boast, other_passage, won_by_bo }
import ./gathering
import ./main { play }
import ./game_view

with scenarios

test "friends who join can't see the passage, and joining twice takes one place" {
  play(() => {
    friends = gathered()
    friends.bo.send(Server.invitations.join(friends.code))
    seen = friends.seen_by(friends.bo)
    expect seen.players.map(person => person.name) == ["Ann", "Bo", "Cy"]
    expect seen.scene == :gathering(none)
  })
}

test "eight people race for the last six places, and six get in" {
  play(() => {
    friends = gathered()
    others = ["Di", "Ed", "Flo", "Gil", "Hal", "Ida", "Jo", "Kit"].map(name => joined(name))
    replies =
      tasks.map_index(others.size, i => others[i].post_call(Server.invitations.join(friends.code)))
    expect replies.count(reply => reply.contains("This game is full.")) == 2
    expect friends.seen_by(friends.ann).players.size == 9
  })
}

test "only the host sends someone away, and the host stays" {
  play(() => {
    friends = gathered()
    Friends { ann, bo, code, .. } = friends
    expect bo.send(Server.invitations.send_away(code, friends.id_of(friends.cy))) fails e
      and e.message == "Only the host can do that."
    expect ann.send(Server.invitations.send_away(code, friends.id_of(ann))) fails e
      and e.kind is :invalid
    expect ann.send(Server.invitations.send_away(code, "nobody")) fails e and e.kind is :invalid
    expect ann.send(Server.invitations.leave(code)) fails e and e.kind is :forbidden
  })
}

test "a stranger can't invite a game's people to play again, or see where they've gone" {
  play(() => {
    (friends, di) = (gathered(), joined("Di"))
    expect di.send(Server.gathering.carve(kings_boast, :slow, friends.code)) fails e
      and e.kind is :not_found
    expect di.send(Server.invitations.to_play_again(friends.code)) fails e and e.kind is :not_found
  })
}

test "someone who is sent away can't leave an invitation behind for the game's last screen" {
  play(() => {
    (friends, di) = (gathered(), joined("Di"))
    di.send(Server.invitations.join(friends.code))
    expect di.send(Server.gathering.carve(other_passage, :slow, friends.code)) fails e
      and e.message == "That game isn't over yet."
    expect di.send(Server.invitations.to_play_again(friends.code)) fails e and e.kind is :forbidden
    friends.ann.send(Server.invitations.send_away(friends.code, friends.id_of(di)))
    friends.begin()
    friends.finish()
    expect friends.ann.send(Server.invitations.to_play_again(friends.code)).is_empty()
  })
}

test "someone who is sent away from the next game is no longer invited to it" {
  play(() => {
    friends = won_by_bo()
    next = friends.cy.send(Server.gathering.carve(other_passage, :slow, friends.code))
    friends.bo.send(Server.invitations.join(next))
    friends.cy.send(Server.invitations.send_away(next, friends.id_of(friends.bo)))
    expect friends.bo.send(Server.invitations.to_play_again(friends.code)).is_empty()
    expect friends.ann.send(Server.invitations.to_play_again(friends.code)).size == 1
  })
}

test "however many games someone carves next, the others are invited to just the newest" {
  play(() => {
    friends = won_by_bo()
    carving = Server.gathering.carve(other_passage, :slow, friends.code)
    codes = List.filled_by(20, _ => friends.cy.send(carving))
    anns = friends.ann.send(carving)
    expect friends.bo.send(Server.invitations.to_play_again(friends.code)).map(it => it.code)
      == [anns, codes[19]]
  })
}

test "someone who is sent away can't come back" {
  play(() => {
    friends = gathered()
    friends.ann.send(Server.invitations.send_away(friends.code, friends.id_of(friends.bo)))
    expect friends.bo.send(Server.invitations.join(friends.code)) fails e
      and e.message == "The host has sent you away from this game."
  })
}

test "someone who is sent away stays away, whatever the host does next" {
  // A rewrite only saves the game's own row if its passage was carved again.
  is_carved_again = each(false, true)
  play(() => {
    friends = if is_carved_again {
      first = won_by_bo()
      first.carved_again(first.ann, first.bo, joined("Ed"))
    } else {
      gathered()
    }

    Friends { ann, bo, cy, code } = friends
    ann.send(Server.invitations.send_away(code, friends.id_of(bo)))
    for step in ["naming", "rewriting", "restarting", "sending another away"] {
      match step {
        "naming" => ann.send(friends.naming(cy))
        "rewriting" => _ = ann.send(friends.rewriting(other_passage))
        "restarting" => {
          kill()
          start([])
        }
        else => ann.send(Server.invitations.send_away(code, friends.id_of(cy)))
      }

      expect bo.send(Server.invitations.join(code)) fails e
        and e.message == "The host has sent you away from this game."
    }
  })
}

test "someone who leaves just as they're sent away can't come back either" {
  play(() => {
    friends = gathered()
    sending = Server.invitations.send_away(friends.code, friends.id_of(friends.bo))
    friends.bo.send(Server.invitations.leave(friends.code))
    friends.ann.send(sending)
    expect friends.bo.send(Server.invitations.join(friends.code)) fails e
      and e.message == "The host has sent you away from this game."
  })
}

// ## Through the page

test "a newcomer follows a link, makes an account, joins and leaves" with test_tabs {
  play(() => {
    ann = joined("Ann")
    code = ann.send(Server.gathering.carve(kings_boast))
    (host, guest) = (ann.open_tab("/games/{code}"), open_tab("/join/{code}"))
    join_by_form(guest, "Bo")
    expect guest.has_text(css("main"), "Ann has carved a passage here, and 1 person has gathered.")
    guest.click("Join the game")
    expect becomes_true(2s, () => host.texts(css(".person .name")) == ["Ann", "Bo"])
    expect host.screen().contains("greatest") and not guest.screen().contains("greatest")

    guest.click("Leave the game")
    expect guest.address() == "/"
    expect becomes_true(2s, () => host.texts(css(".person .name")) == ["Ann"])
  })
}

test "a code can be typed in any case, and a wrong one is explained" with test_tabs {
  play(() => {
    (friends, tab) = (gathered(), joined("Di").open_tab("/"))
    tab.type("Game code", "NOPE")
    tab.click("Join")
    expect tab.is_visible("No game is open to join with that code. It may have begun already.")
    tab.type("Game code", " {friends.code[..4]} {friends.code[4..].lower_ascii()}")
    tab.click("Join")
    expect tab.texts(css(".person .name")) == ["Ann", "Bo", "Cy", "Di"]
  })
}

test "someone who is sent away is told" with test_tabs {
  play(() => {
    friends = gathered()
    (host, guest) = (friends.tab_of(friends.ann), friends.tab_of(friends.bo))
    expect not guest.is_visible("Send Cy away")
    host.click("Send Cy away")
    host.click("Cancel")
    host.click("Send Bo away")
    host.click("Send away")
    expect becomes_true(
      2s,
      () => guest.is_visible("This game has been called off, or you aren't in it."),
    )
    expect host.texts(css(".person .name")) == ["Ann", "Cy"] and not host.is_visible("Send away")
  })
}

test "the host can still send someone away who leaves while the host is being asked"
    with test_tabs {
  play(() => {
    friends = gathered()
    friends.ann.send(friends.naming(friends.cy))
    (name, guest) = each(("Bo", friends.bo), ("Cy", friends.cy))
    host = friends.tab_of(friends.ann)
    host.click("Send {name} away")
    guest.send(Server.invitations.leave(friends.code))
    wait(2s)
    host.click("Send away")
    expect guest.send(Server.invitations.join(friends.code)) fails e and e.kind is :forbidden
  })
}

test "the traveler carves the next passage, and the others join from the last game" with test_tabs {
  play(() => {
    friends = won_by_bo()
    (ann, cy) = (friends.tab_of(friends.ann), friends.tab_of(friends.cy))
    cy.click("Carve the next passage")
    cy.type("Passage", other_passage)
    cy.type("Pace", "Slowly: a day a turn")
    cy.click("Carve it")
    wait(2s)
    next = friends.bo.send(Server.invitations.to_play_again(friends.code))
    expect next is [only] and friends.cy.send(Server.game_view.show(only.code)).pace is :slow

    ann.click("Join Cy's next game")
    expect ann.address() == cy.address() and ann.texts(css(".person .name")) == ["Cy", "Ann"]
    expect not ann.screen().contains("goats")
  })
}

test "the game's own address leads a friend to its invitation" with test_tabs {
  play(() => {
    tab = gathered().tab_of(joined("Di"))
    tab.click("Were you invited? Open the invitation")
    expect tab.has_text(css("main"), "3 people have gathered")
  })
}

test "the lobby gives the code and the link, and says how many more friends it takes"
    with test_tabs {
  play(() => {
    ann = joined("Ann")
    code = ann.send(Server.gathering.carve(kings_boast))
    tab = ann.open_tab("/games/{code}")
    expect tab.texts(css(".code")).map(text => text.replace(" ", "")) == [code]
    tab.click("Copy link")
    expect tab.copied() is some(link)
      and link.starts_with("http")
      and link.ends_with("/join/{code}")

    expect tab.is_visible("Invite at least 2 more friends.")
    joined("Bo").send(Server.invitations.join(code))
    expect becomes_true(2s, () => tab.is_visible("Invite at least 1 more friend."))
  })
}

test "the host chooses a single game or an expedition, and the invitation and lobby say which"
    with test_tabs {
  (choice, legs) = each(("A single game", List<Text>()), ("An expedition", ["Leg 1"]))
  play(() => {
    host = joined("Ann").open_tab("/carve")
    host.type("Passage", kings_boast)
    host.type("Play", choice)
    host.click("Carve it")
    guest = joined("Bo").open_tab(host.address().replace("/games/", "/join/"))
    expect guest.texts(css("#kind strong")) == ["{choice}."]

    guest.click("Join the game")
    for tab in [host, guest] {
      expect tab.texts(css("#kind strong")) == ["{choice}."] and tab.texts(css("#leg")) == legs
    }
  })
}

test "an invitation to play again says when it's to an expedition" with test_tabs {
  play(() => {
    friends = won_by_bo()
    _ = friends.cy.send(Server.gathering.carve(other_passage, :slow, friends.code, :expedition))
    tab = friends.tab_of(friends.ann)
    tab.click("Join Cy's expedition")
    expect tab.texts(css("#kind strong")) == ["An expedition."]
  })
}
