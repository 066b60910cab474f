// Ending a game whose traveler has run out of time.
import test_tabs { css }
import server/scenarios { kill, move_clock, start, wait }
import ./account { joined, signed_in }
import ./friends {
  begun, first_seven, first_wins_race, kings_boast, on_the_rock, other_passage, worn_down,
}
import ./gathering
import ./invitations
import ./main { play }
import ./overview
import ./playing
import ../share/pace { Pace }

with scenarios, test_tabs

test "if the traveler never picks, a player can still get to the moods and the replay" {
  play(() => {
    friends = worn_down()
    dealt = [friends.ann, friends.bo].map(player => Text(friends.mood_of(player).label))
    move_clock(10m)
    tab = friends.tab_of(friends.bo)
    tab.click("End the game unread")
    tab.click("End it unread")
    expect tab.texts(css(".person .badge")) == dealt
    expect on_the_rock(tab) == kings_boast.replace("\n", " ") and tab.is_visible("Pause")
  })
}

test "after ten minutes a player ends it, and everyone sees everything, with no winner" {
  play(() => {
    (di, friends) = (joined("Di"), worn_down())
    ending = Server.playing.end_unread(friends.code)
    dealt = [friends.ann, friends.bo].map(player => Text(friends.mood_of(player).label))
    move_clock(10m - 1s)
    expect friends.bo.send(ending) fails e and e.message == "The traveler still has time to pick."
    move_clock(1s)
    expect friends.cy.send(ending) fails e and e.message == "Only a player can end the game unread."
    for stranger in [di, signed_in("admin")] {
      expect stranger.send(ending) fails e and e.kind is :not_found
    }

    friends.bo.send(ending)
    for viewer in [copy friends.ann, copy friends.bo, copy friends.cy] {
      tab = friends.tab_of(viewer)
      expect on_the_rock(tab) == kings_boast.replace("\n", " ") and tab.is_visible("Pause")
      expect tab.texts(css(".person .badge")) == dealt and tab.count(css(".badge.success")) == 0
      expect tab.is_visible("Unread. Nobody wins.") and tab.is_visible("Carve the next passage")

      tab.visit("/")
      expect tab.texts(css(".remnant .word")) == ["I loved only you come home"]
      expect tab.texts(css(".remnant strong")) == ["Unread"] and tab.count(css(".open-game")) == 0
      expect viewer.send(Server.overview.history(1)).record == overview.Record {}
    }

    expect friends.cy.send(Server.playing.pick_mood(friends.code, :sorry)) fails e
      and e.message == "This game is over."
    expect friends.ann.send(ending) fails e and e.message == "This game is over."
  })
}

test "until someone ends it, the secrets are kept and a late traveler can pick" {
  play(() => {
    friends = worn_down()
    move_clock(30m)
    expect friends.seen_by(friends.ann).players[1].mood is none
    seen = friends.seen_by(friends.cy)
    expect seen.scene == :reading(["I", "loved", "only", "you", "come", "home"])
      and seen.players.all(player => player.mood is none)

    friends.cy.send(Server.playing.pick_mood(friends.code, friends.mood_of(friends.bo)))
    expect friends.ann.send(Server.playing.end_unread(friends.code)) fails e
      and e.message == "This game is over."
    expect friends.tab_of(friends.ann).is_visible("Bo wins!")
  })
}

test "a slow game's three days outlast a restart, and its traveler can invite the rest again" {
  play(() => {
    friends = worn_down(:slow)
    ending = Server.playing.end_unread(friends.code)
    move_clock(24h)
    kill()
    start([])
    move_clock(48h - 1s)
    expect friends.ann.send(ending) fails e and e.message == "The traveler still has time to pick."
    move_clock(1s)
    friends.ann.send(ending)

    next = friends.cy.send(Server.gathering.carve(other_passage, :slow, friends.code))
    for player in [copy friends.ann, copy friends.bo] {
      expect player.send(Server.invitations.to_play_again(friends.code)).map(it => it.code)
        == [next]
    }
  })
}

test "with seven words left it can't be ended unread, even after a week, but can be called off" {
  play(() => {
    friends = begun()
    friends.wear_down_to(first_seven)
    move_clock(24h * 7)
    expect friends.bo.send(Server.playing.end_unread(friends.code)) fails e
      and e.message == "Wait until only six words remain."
    friends.ann.send(Server.gathering.call_off(friends.code))
  })
}

test "of a late pick and an ending that come at once, the first stands" {
  set_time_limit(2m)
  play(() => {
    friends = worn_down()
    move_clock(10m)
    is_picked = first_wins_race(
      (friends.cy, Server.playing.pick_mood(friends.code, :sorry)),
      (friends.bo, Server.playing.end_unread(friends.code)),
    )
    expect friends.seen_by(friends.ann).scene is :finished(_, picked)
      and picked == if is_picked { some(:sorry) } else { none }
  })
}

test "everyone is told the traveler's time, and when it's up, only players are offered the end" {
  (pace, limit, told) = each(
    (Pace.together, 10m, "ten minutes to pick, until Mar 1, 2027, 9:10"),
    (Pace.slow, 72h, "three days to pick, until Mar 4, 2027, 9:00"),
  )
  play(() => {
    friends = worn_down(pace)
    tabs = [friends.ann, friends.bo, friends.cy].map(viewer => friends.tab_of(viewer))
    for i, tab in tabs {
      expect tab.has_text(
        css("#time-to-pick"),
        "{if i < 2 { "Cy has" } else { "You have" }} {told}",
      )
    }

    expect not tabs.any(tab => tab.is_visible("End the game unread"))
    move_clock(limit)
    wait(3s)
    expect tabs.all(tab => tab.has_text(css("#time-to-pick"), "time is up"))
    expect tabs.map(tab => tab.is_visible("End the game unread")) == [true, true, false]
  })
}

test "a player is asked before ending it, and a pick that comes meanwhile stands" {
  play(() => {
    friends = worn_down()
    move_clock(10m)
    tab = friends.tab_of(friends.bo)
    tab.click("End the game unread")
    tab.click("Keep waiting")
    expect friends.seen_by(friends.bo).scene is :being_read(_)

    tab.click("End the game unread")
    friends.cy.send(Server.playing.pick_mood(friends.code, :sorry))
    wait(2s)
    expect tab.is_visible("Cy found it sorry.") and not tab.is_visible("End it unread")
  })
}
