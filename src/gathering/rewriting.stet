// Changing the passage while friends gather.
part of gathering

// The change is to a Text, since only the new words have to make a Passage.
export mutation rewrite(edit db: State, edit tx: Tx, code: Text, change: Edit<Text>) -> Text {
  // What's saved is a fresh stone that meets today's count, whatever it replaces.
  claim if succeeds {
    db.stone(code) is some(stone)
      and 30 <= stone.words_left() <= 50
      and every word in stone.words { word.removal is none }
  }

  // It looks at the stone only for the host, so nobody else can use it to try a guess. Its only
  // other look is at the finished game that this one was carved from, which the host was in.
  claim before access.sight(_, _, read_code) {
    (old db).games.row(code) is some(row)
      and row.host_id == old tx.user_id
      and (read_code == code
        or (row.carved_from == read_code
          and (old db).games.row(read_code) is some(source)
          and source.stage is :finished(_, _)
          and source.includes(row.host_id)))
  }

  var game = access.game_for(db, tx.user_id, code, :arrange)
  text = change.over(access.whole_stone(db, tx.user_id, code).as_text())
  stone = Inscription(Passage.of(text) else fail calls.invalid(passage.explain_refusal(text)))
  if game.carved_from is some(earlier) {
    source = access.game_for(db, tx.user_id, earlier, :carve_again)
    is_same_passage = stone.is_same_passage(access.whole_stone(db, tx.user_id, earlier))
    game.origin = if is_same_passage { source.passage_origin(earlier) } else { none }
    db.games.put(code, game)
  }

  db.stones.put(code, Private(code, stone))
  stone.as_text()
}
