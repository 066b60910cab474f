// The moves of a game.
import calls
import server/backend { Tx }
import server/private_rows { Private }
import ./access
import ./game { Game, Turn }
import ./inscription { Refusal }
import ./rules/ending_rules
import ./state { State }
import ../share/mood { Mood }

// Removes the word at `position`, which counts the passage's words from 0, including any that are
// gone.
export mutation weather(edit db: State, edit tx: Tx, code: Text, turn_number: Int, position: Int) {
  // The player whose turn it is can take any surviving word, until six remain.
  claim succeeds
    == ((old db).games.row(code) is some(row)
      and row.players.has(tx.user_id)
      and row.stage is :weathering(current)
      and current.player_id == tx.user_id
      and current.number == turn_number
      and (old db).stone(code) is some(was)
      and was.words_left() > 6
      and was.words.get(position) is some(word)
      and word.removal is none)

  // The chosen word is marked as gone and no other changes, even one that's spelled the same.
  claim if succeeds {
    (old db).stone(code) is some(was)
      and db.stone(code) is some(saved)
      and saved.words.size == was.words.size
      and saved.words[position].text == was.words[position].text
      and saved.words[position].removal is some(mark)
      and mark.player_id == tx.user_id
      and mark.step == was.words.size - was.words_left() + 1
      and every i in 0..was.words.size { i == position or saved.words[i] == was.words[i] }
  }

  claim db.stones.differs_only_at((old db).stones, code)

  // It looks at the stone only for a player, so a refusal can't tell anyone else what's on it.
  claim before access.sight(_, _, read_code) {
    (old db).games.row(read_code) is some(row)
      and row.stage is :weathering(_)
      and row.players.has(old tx.user_id)
  }

  var game = access.game_for(db, tx.user_id, code, :weather)
  turn = current_turn(game, turn_number)
  var stone = access.whole_stone(db, tx.user_id, code)
  stone.weather(position, tx.user_id) catch refusal { fail calls.invalid(explain(refusal)) }

  if stone.is_worn_down() {
    game.stage = :reading
    game.worn_down_at = tx.now
  } else {
    game.stage = :weathering(game.turn_after(turn, tx.now))
  }

  db.stones.put(code, Private(code, stone))
  db.games.put(code, game)
}

table explain(refusal: Refusal) -> Str {
  :no_such_word => "There's no word there."
  :already_gone => "That word has already weathered away."
  :worn_down    => "Only six words remain, so the weathering is over."
}

export mutation skip_turn(edit db: State, edit tx: Tx, code: Text, turn_number: Int) {
  // Once a turn's time is up, anyone else in the game can skip it, and that removes no word.
  claim succeeds
    == ((old db).games.row(code) is some(row)
      and (row.players.has(tx.user_id) or row.traveler_id == tx.user_id)
      and row.stage is :weathering(current)
      and current.player_id != tx.user_id
      and current.number == turn_number
      and tx.now >= current.began_at + row.pace.limit)
  claim identical(db.stones, (old db).stones)

  var game = access.game_for(db, tx.user_id, code, :skip)
  turn = current_turn(game, turn_number)
  if tx.now < game.deadline(turn) { fail calls.invalid("They still have time to choose.") }
  game.stage = :weathering(game.turn_after(turn, tx.now))
  db.games.put(code, game)
}

export mutation pick_mood(edit db: State, edit tx: Tx, code: Text, mood: Mood) {
  // The traveler can pick any mood on the list, and that's the one that's saved.
  claim succeeds
    == ((old db).games.row(code) is some(row)
      and row.stage is :reading
      and row.traveler_id == tx.user_id)
  claim if succeeds {
    db.games.row(code)?.stage is some(:finished(picked, _)) and picked == mood
  }

  finish(edit db, code, access.game_for(db, tx.user_id, code, :pick), mood, tx.now)
}

export mutation end_unread(edit db: State, edit tx: Tx, code: Text) {
  // Once the traveler's time is up, any player can end the game, and it then has no pick.
  claim succeeds
    == ((old db).games.row(code) is some(row)
      and row.stage is :reading
      and row.players.has(tx.user_id)
      and ending_rules.has_had_time_to_pick(row, tx.now))
  claim if succeeds { db.games.row(code)?.stage is some(:finished(none, _)) }

  game = access.game_for(db, tx.user_id, code, :end_unread)
  if not game.is_pick_overdue(tx.now) {
    fail calls.forbidden("The traveler still has time to pick.")
  }

  finish(edit db, code, game, none, tx.now)
}

fn finish(edit db: State, code: Text, game: Game, picked: Mood?, now: Moment) {
  if game.leg is some(leg) {
    var expedition = db.expedition_during(code, leg)
    expedition.finish_leg(game.traveler_id else panic("a game begins with a traveler"), now)
    db.expeditions.put(leg.expedition, expedition)
  }

  db.games.put(code, Game { ..game, stage: :finished(picked, now) })
}

// A move that was meant for an earlier turn mustn't use up this one.
fn current_turn(game: Game, seen_number: Int) -> Turn {
  if game.stage is :weathering(turn) and turn.number == seen_number { return turn }
  fail calls.invalid("The game has moved on since you chose. Have another look.")
}
