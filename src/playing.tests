import tasks
import server/scenarios { kill, start }
import ./account { joined, signed_in }
import ./friends { Friends, begun, first_seven, first_wins_race, gathered, worn_down }
import ./game_view
import ./main { play }
import ./invitations
import ./gathering

with scenarios

test "turns go round the players in order, and never to the traveler" {
  play(() => {
    (friends, di) = (gathered(), joined("Di"))
    di.send(Server.invitations.join(friends.code))
    friends.ann.send(friends.naming(friends.cy))
    friends.ann.send(friends.beginning())

    players = [copy friends.ann, copy friends.bo, di]
    first = players.find_where(it => friends.id_of(it) == friends.turn().player_id) else never
    for step in 0..7 { players[(first + step) % 3].send(friends.weathering(step)) }
    expect friends.turn().words_gone == 7 and friends.turn().words_to_go == 27
  })
}

test "only the player whose turn it is can weather a word" {
  play(() => {
    friends = begun()
    move = friends.weathering(0)
    expect friends.waiting_player().send(move) fails e and e.message == "It isn't your turn."
    expect friends.cy.send(move) fails e and e.message == "The traveler doesn't weather words."
    for stranger in [joined("Di"), signed_in("admin")] {
      expect stranger.send(move) fails e and e.kind is :not_found
      expect stranger.send(Server.game_view.show(friends.code)) fails e and e.kind is :not_found
    }
  })
}

test "nothing is weathered before the game begins" {
  play(() => {
    friends = gathered()
    expect friends.ann.send(Server.playing.weather(friends.code, 1, 0)) fails e
      and e.message == "The game hasn't begun yet."
  })
}

test "choosing a word that's gone or isn't there doesn't cost the turn" {
  play(() => {
    friends = begun()
    friends.weather(10)
    player = friends.player_to_move()
    expect player.send(friends.weathering(10)) fails e
      and e.message == "That word has already weathered away."
    for position in [-1, 40] {
      expect player.send(friends.weathering(position)) fails e
        and e.message == "There's no word there."
    }

    player.send(friends.weathering(0))
  })
}

test "a move from an earlier turn is refused, even when it's that player's turn again" {
  play(() => {
    friends = begun()
    late_move = friends.weathering(5)
    friends.weather(0)
    friends.weather(1)
    expect friends.player_to_move().send(late_move) fails e and e.message.contains("has moved on")
  })
}

test "of five moves that are sent at once for one turn, one counts" {
  play(() => {
    friends = begun()
    players = [friends.player_to_move(), friends.waiting_player()]
    simulate(only: [], () => {
      replies = tasks.map_index(
        5,
        i => players[i % 2].post_call(Server.playing.weather(friends.code, 1, i)),
      )
      expect replies.count(reply => reply.status() == 200) == 1
    })

    expect friends.turn().words_gone == 1
  })
}

test "a move is saved once, even if the server crashes or its disk fails" {
  play(() => {
    friends = begun()
    (player, move) =
      (friends.player_to_move().with_header("idempotency-key", "k1"), friends.weathering(3))
    _ = simulate(() => player.post_call(move))
    player.send(move)
    expect friends.turn().words_gone == 1 and friends.turn().number == 2
  })
}

test "the traveler gets no words at seven, and at six just those, without punctuation" {
  play(() => {
    friends = begun()
    friends.wear_down_to([15, 16, 17, 18, 19, 35, 36])
    kill()
    start([])
    expect friends.seen_by(friends.cy).scene is :approaching(turn) and turn.words_to_go == 1

    friends.weather(19)
    expect friends.seen_by(friends.cy).scene
      == :reading(["I", "loved", "only", "you", "come", "home"])
    for player in [copy friends.ann, copy friends.bo] {
      expect player.send(Server.playing.weather(friends.code, 35, 15)) fails e
        and e.message.contains("Only six words remain")
    }
  })
}

test "the traveler can't pick early, to get a look at the passage" {
  play(() => {
    friends = begun()
    expect friends.cy.send(Server.playing.pick_mood(friends.code, :sorry)) fails e
      and e.message == "Wait until only six words remain."
  })
}

test "only the traveler picks, just once, and then everyone sees everything" {
  play(() => {
    friends = worn_down()
    dealt = [friends.seen_by(friends.ann).you.mood, friends.seen_by(friends.bo).you.mood]
    picking = Server.playing.pick_mood(friends.code, :lovesick)
    expect friends.ann.send(picking) fails e and e.message == "Only the traveler picks the mood."
    friends.cy.send(picking)
    expect friends.cy.send(Server.playing.pick_mood(friends.code, :sorry)) fails e
      and e.message == "This game is over."

    for viewer in [copy friends.ann, copy friends.bo, copy friends.cy] {
      seen = friends.seen_by(viewer)
      expect seen.players.map(player => player.mood) == dealt
      expect seen.scene is :finished(words, :lovesick)
        and words.size == 40
        and words[19].gone_at == 16
    }
  })
}

test "a call-off that races the traveler's pick never stops it" {
  set_time_limit(2m)
  play(() => {
    friends = worn_down()
    expect first_wins_race(
      (friends.cy, Server.playing.pick_mood(friends.code, :sorry)),
      (friends.ann, Server.gathering.call_off(friends.code)),
    )
    expect friends.seen_by(friends.cy).scene is :finished(_, :sorry)
  })
}

test "a game that's called off just as the last word goes is either being read or gone" {
  set_time_limit(2m)
  play(() => {
    friends = begun()
    friends.wear_down_to(first_seven)
    is_worn_down = first_wins_race(
      (friends.player_to_move(), friends.weathering(6)),
      (friends.ann, Server.gathering.call_off(friends.code)),
    )
    if is_worn_down {
      expect friends.seen_by(friends.cy).scene is :reading(_)
    } else {
      expect friends.cy.send(Server.game_view.show(friends.code)) fails e and e.kind is :not_found
    }
  })
}

test "nine people play through the largest passage, in which every word is the same" {
  play(() => {
    people = ["Ann", "Bo", "Cy", "Di", "Ed", "Flo", "Gil", "Hal", "Ida"].map(name => joined(name))
    word = "é".repeat(30)
    code = people[0].send(Server.gathering.carve("{word} ".repeat(50)))
    for person in people { person.send(Server.invitations.join(code)) }
    friends = Friends { ann: people[0], bo: people[1], cy: people[2], code }
    friends.begin()

    ids = people.map(person => friends.id_of(person))
    for position in 3..47 {
      seat = ids.find(friends.turn().player_id) else never
      people[seat].send(friends.weathering(position))
    }

    expect friends.seen_by(friends.cy).scene == :reading(List.filled(6, word))
    friends.cy.send(Server.playing.pick_mood(code, :weary))
    expect Set.of(friends.seen_by(friends.cy).players.filter_map(player => player.mood)).size == 8
  })
}
