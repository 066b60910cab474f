// Opening a new game with the passage of a finished one.
part of gathering

// Opens a new game with the passage of the finished game `earlier`, and returns its code.
export mutation carve_again(
  _user: User,
  earlier: Text,
  pace: Pace,
  kind: Kind,
) -> After<Recarving, Text> {
  place = chance.new_place()
  spare_place = chance.place_other_than(place)
  After(Recarving { code: chance.new_code(), place, spare_place, earlier, pace, kind })
}

// `spare_place` is used if the earlier game happens to have the name `place`.
pub data Recarving {
  code: Text,
  place: Text,
  spare_place: Text,
  earlier: Text,
  pace: Pace,
  kind: Kind,
}

pub Recarving is backend.Change {
  fn save(self, _user: User, edit db: State, edit tx: Tx) -> Text {
    // Anyone who was in a finished game can carve its passage again, within their hundred.
    // `State.rules` sees to it that nobody else does, and that such a game has six words left.
    claim if (old db).games.row(@earlier) is some(row)
        and row.stage is :finished(_, _)
        and (row.players.has(tx.user_id) or row.traveler_id == tx.user_id)
        and (old db).stone(@earlier)?.words_left() == 6 {
      succeeds
        == ((old db).carved_today(tx.user_id, tx.now) < 100 and not (old db).games.has(@code))
    }

    // It looks only at a finished game, and only as the user, who was in it.
    claim before access.sight(_, viewer_id, read_code) {
      viewer_id == old tx.user_id
        and (old db).games.row(read_code) is some(row)
        and row.stage is :finished(_, _)
        and (row.players.has(viewer_id) or row.traveler_id == viewer_id)
    }

    // The stone has exactly the earlier one's words, in their order, with none worn away.
    claim if succeeds {
      (old db).stone(@earlier) is some(first)
        and db.stone(result) is some(stone)
        and stone.words.map(word => word.text) == first.words.map(word => word.text)
        and every word in stone.words { word.removal is none }
    }

    // The user is alone in a lobby of the pace and kind that they chose, and nobody is invited.
    claim if succeeds {
      db.games.row(result) is some(row)
        and row.stage is :gathering
        and row.host_id == tx.user_id
        and row.everyone() == [tx.user_id]
        and row.follows is none
        and row.pace == @pace
        and row.kind() == @kind
    }

    // The game is a new one, and no other game, stone, deal or expedition changes.
    claim if succeeds {
      not (old db).games.has(result)
        and db.games.differs_only_at((old db).games, result)
        and db.stones.differs_only_at((old db).stones, result)
        and identical(db.deals, (old db).deals)
        and identical(db.expeditions, (old db).expeditions)
    }

    source = access.game_for(db, tx.user_id, @earlier, :carve_again)
    new_games.check_can_add(db, tx.user_id, @code, tx.now)
    stone = access.whole_stone(db, tx.user_id, @earlier).unweathered()
    if stone.words_left() <= remnant_size {
      panic("a finished game began with more than six words")
    }

    place = if @place == source.place { @spare_place } else { @place }
    game = new_lobby(@code, place, @pace, @kind, tx.user_id, tx.now)
    db.games.insert(@code, Game {
      ..game,
      carved_from: @earlier,
      origin: source.passage_origin(@earlier),
    })

    db.stones.put(@code, Private(@code, stone))
    @code
  }
}
