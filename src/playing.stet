// The moves of a game.
import calls
import server/backend { Tx }
import server/private_rows { Private }
import ./access
import ./game { Game, Turn }
import ./inscription { Refusal }
import ./state { State }
import ../share/mood { Mood }

// Removes the word at `position`, which counts the passage's words from 0, including any that are
// gone.
export mutation weather(edit db: State, edit tx: Tx, code: Text, turn_number: Int, position: Int) {
  var game = access.game_for(db, tx.user_id, code, :weather)
  turn = current_turn(game, turn_number)
  var stone = access.whole_stone(db, tx.user_id, code)
  stone.weather(position, tx.user_id) catch refusal { fail calls.invalid(explain(refusal)) }

  game.stage = if stone.is_worn_down() {
    :reading
  } else {
    :weathering(game.turn_after(turn, tx.now))
  }

  db.stones.put(code, Private(code, stone))
  db.games.put(code, game)
}

table explain(refusal: Refusal) -> Str {
  :no_such_word => "There's no word there."
  :already_gone => "That word has already weathered away."
  :worn_down    => "Only six words remain, so the weathering is over."
}

export mutation skip_turn(edit db: State, edit tx: Tx, code: Text, turn_number: Int) {
  var game = access.game_for(db, tx.user_id, code, :skip)
  turn = current_turn(game, turn_number)
  if tx.now < game.deadline(turn) { fail calls.invalid("They still have time to choose.") }
  game.stage = :weathering(game.turn_after(turn, tx.now))
  db.games.put(code, game)
}

export mutation pick_mood(edit db: State, edit tx: Tx, code: Text, mood: Mood) {
  var game = access.game_for(db, tx.user_id, code, :pick)
  game.stage = :finished(mood, tx.now)
  db.games.put(code, game)
}

// A move that was meant for an earlier turn mustn't use up this one.
fn current_turn(game: Game, seen_number: Int) -> Turn {
  if game.stage is :weathering(turn) and turn.number == seen_number { return turn }
  fail calls.invalid("The game has moved on since you chose. Have another look.")
}
