// Carving a passage, which opens a game for friends to gather in, and thinking better of it.
import calls { Edit }
import server/backend { After, Tx, User }
import server/private_rows { Private }
import ./chance
import ./game { Game, Leg }
import ./state { State }
import ../share/passage { Passage, remnant_size }
import ./inscription { Inscription }
import ../share/kind { Kind }
import ../share/pace { Pace }
import ./access

// A host plays in every game that they carve, so nobody who's playing comes near this.
const most_games_a_day = 100

// Returns the new game's code.
export mutation carve(
  _user: User,
  passage: Passage,
  pace: Pace = :together,
  follows: Text? = none,
  kind: Kind = :single,
) -> After<Carving, Text> {
  After(Carving {
    code: chance.new_code(),
    place: chance.new_place(),
    passage,
    pace,
    follows,
    kind,
  })
}

data Carving { code: Text, place: Text, passage: Passage, pace: Pace, follows: Text?, kind: Kind }

Carving is backend.Change {
  fn save(self, _user: User, edit db: State, edit tx: Tx) -> Text {
    // The stone has the passage's words, in their order.
    claim if succeeds {
      db.stone(result) is some(stone)
        and stone.words.map(word => word.text) == passage.words_of(@passage)
    }

    if @follows is some(earlier) { _ = access.game_for(db, tx.user_id, earlier, :play_again) }
    check_can_add(db, tx.user_id, @code, tx.now)
    game = new_lobby(@code, @place, @pace, @kind, tx.user_id, tx.now)
    db.games.insert(@code, Game { ..game, follows: @follows })
    db.stones.put(@code, Private(@code, Inscription(@passage)))
    @code
  }
}

// Opens a new game with the passage of the finished game `earlier`, and returns its code.
export mutation carve_again(
  _user: User,
  earlier: Text,
  pace: Pace,
  kind: Kind,
) -> After<Recarving, Text> {
  place = chance.new_place()
  spare_place = chance.place_other_than(place)
  After(Recarving { code: chance.new_code(), place, spare_place, earlier, pace, kind })
}

// `spare_place` is used if the earlier game happens to have the name `place`.
pub data Recarving {
  code: Text,
  place: Text,
  spare_place: Text,
  earlier: Text,
  pace: Pace,
  kind: Kind,
}

pub Recarving is backend.Change {
  fn save(self, _user: User, edit db: State, edit tx: Tx) -> Text {
    // Anyone who was in a finished game can carve its passage again, within their hundred.
    // `State.rules` sees to it that nobody else does, and that such a game has six words left.
    claim if (old db).games.row(@earlier) is some(row)
        and row.stage is :finished(_, _)
        and (row.players.has(tx.user_id) or row.traveler_id == tx.user_id)
        and (old db).stone(@earlier)?.words_left() == 6 {
      succeeds
        == ((old db).carved_today(tx.user_id, tx.now) < 100 and not (old db).games.has(@code))
    }

    // It looks only at a finished game, and only as the user, who was in it.
    claim before access.sight(_, viewer_id, read_code) {
      viewer_id == old tx.user_id
        and (old db).games.row(read_code) is some(row)
        and row.stage is :finished(_, _)
        and (row.players.has(viewer_id) or row.traveler_id == viewer_id)
    }

    // The stone has exactly the earlier one's words, in their order, with none worn away.
    claim if succeeds {
      (old db).stone(@earlier) is some(first)
        and db.stone(result) is some(stone)
        and stone.words.map(word => word.text) == first.words.map(word => word.text)
        and every word in stone.words { word.removal is none }
    }

    // The user is alone in a lobby of the pace and kind that they chose, and nobody is invited.
    claim if succeeds {
      db.games.row(result) is some(row)
        and row.stage is :gathering
        and row.host_id == tx.user_id
        and row.everyone() == [tx.user_id]
        and row.follows is none
        and row.pace == @pace
        and row.kind() == @kind
    }

    // The game is a new one, and no other game, stone, deal or expedition changes.
    claim if succeeds {
      not (old db).games.has(result)
        and db.games.differs_only_at((old db).games, result)
        and db.stones.differs_only_at((old db).stones, result)
        and identical(db.deals, (old db).deals)
        and identical(db.expeditions, (old db).expeditions)
    }

    source = access.game_for(db, tx.user_id, @earlier, :carve_again)
    check_can_add(db, tx.user_id, @code, tx.now)
    stone = access.whole_stone(db, tx.user_id, @earlier).unweathered()
    if stone.words_left() <= remnant_size {
      panic("a finished game began with more than six words")
    }

    place = if @place == source.place { @spare_place } else { @place }
    game = new_lobby(@code, place, @pace, @kind, tx.user_id, tx.now)
    db.games.insert(@code, Game {
      ..game,
      carved_from: @earlier,
      origin: source.origin else @earlier,
    })

    db.stones.put(@code, Private(@code, stone))
    @code
  }
}

fn new_lobby(code: Text, place: Text, pace: Pace, kind: Kind, host_id: Text, now: Moment) -> Game {
  Game {
    place,
    pace,
    host_id,
    players: [host_id],
    carved_at: now,
    leg: if kind is :expedition { Leg { expedition: code, number: 1 } } else { none },
  }
}

pub fn check_can_add(db: State, host_id: Text, code: Text, now: Moment) {
  if db.carved_today(host_id, now) >= most_games_a_day {
    fail calls.invalid("You've carved {most_games_a_day} passages today. Rest your chisel.")
  }

  if db.games.has(code) { fail calls.invalid("The chisel slipped. Please try again.") }
}

// The change is to a Text, since only the new words have to make a Passage.
export mutation rewrite(edit db: State, edit tx: Tx, code: Text, change: Edit<Text>) -> Text {
  // What's saved is a fresh stone that meets today's count, whatever it replaces.
  claim if succeeds {
    db.stone(code) is some(stone)
      and 30 <= stone.words_left() <= 50
      and every word in stone.words { word.removal is none }
  }

  // It looks at the stone only for the host, so nobody else can use it to try a guess. Its only
  // other look is at the finished game that this one was carved from, which the host was in.
  claim before access.sight(_, _, read_code) {
    (old db).games.row(code) is some(row)
      and row.host_id == old tx.user_id
      and (read_code == code
        or (row.carved_from == read_code
          and (old db).games.row(read_code) is some(source)
          and source.stage is :finished(_, _)
          and source.includes(row.host_id)))
  }

  var game = access.game_for(db, tx.user_id, code, :arrange)
  text = change.over(access.whole_stone(db, tx.user_id, code).as_carved())
  stone = Inscription(Passage.of(text) else fail calls.invalid(passage.explain_refusal(text)))
  if game.carved_from is some(earlier) {
    source = access.game_for(db, tx.user_id, earlier, :carve_again)
    is_same_passage = stone.is_same_passage(access.whole_stone(db, tx.user_id, earlier))
    game.origin = if is_same_passage { source.origin else earlier } else { none }
    db.games.put(code, game)
  }

  db.stones.put(code, Private(code, stone))
  stone.as_carved()
}

export mutation call_off(edit db: State, edit tx: Tx, code: Text) {
  // The host can call a game off until six words remain.
  claim succeeds
    == ((old db).games.row(code) is some(row)
      and row.host_id == tx.user_id
      and row.stage is :gathering | :weathering(_))

  game = access.game_for(db, tx.user_id, code, :call_off)
  if game.leg is some(leg) and game.has_begun() {
    var expedition = db.expedition_during(code, leg)
    if expedition.finished_legs.is_empty() {
      db.expeditions.remove(leg.expedition)
    } else {
      expedition.go_on_without(game.host_id, tx.now)
      db.expeditions.put(leg.expedition, expedition)
      db.called_off_legs.put(code, leg.expedition)
    }
  }

  db.games.remove(code)
  db.stones.remove(code)
  db.deals.remove(code)
}
