// What a turn may do to the stone, and how it passes on.
import server/saved_state { Tx }
import ../game { Game }
import ../inscription { Inscription, Removal }
import ../state { State, unsealed }

pub fn check(before: State, after: State, edit tx: Tx) {
  takes_one_word = after.stones.all_changes(before.stones, (code, was, stone) => {
    is_weathered_in_turn(
      before.games.get(code),
      after.games.get(code),
      unsealed(was),
      unsealed(stone),
      tx.user_id,
    )
  })

  kept_one_word = tx.keeps_rule(
    "a player takes one word in their turn, and leaves the rest alone",
    takes_one_word,
  )
  proved require kept_one_word

  keeps_turn_order = after.games.all_changes(before.games, (code, was, game) => {
    has_moved = after.stones.get(code) != before.stones.get(code)
    passes_in_order(was, game, has_moved, tx.user_id, tx.now)
  })

  kept_turn_order = tx.keeps_rule(
    "a turn passes to the next player, after a move or when time is up",
    keeps_turn_order,
  )
  proved require kept_turn_order
}

// This covers a stone that changes once its game has begun.
fn is_weathered_in_turn(
  before: Game?,
  after: Game?,
  old_stone: Inscription?,
  new_stone: Inscription?,
  user_id: Str,
) -> Bool {
  (some(game), some(game_after)) = (before, after) else return true
  if game.stage is :gathering { return true }
  (:weathering(turn), some(was), some(stone)) = (game.stage, old_stone, new_stone) else return false
  turn.player_id == user_id
    and has_lost_one_word(was, stone, user_id)
    and game_after.stage != game.stage
}

// The marks are the replay, so the word that goes has to say truly when it went and who took it.
fn has_lost_one_word(was: Inscription, stone: Inscription, player_id: Str) -> Bool {
  if stone.words.size != was.words.size { return false }
  mark = Removal { step: was.words.size - was.words_left() + 1, player_id }
  for i, word in stone.words {
    if word == was.words[i] { continue }
    if was.words[i].removal is not none { return false }
    if word.text != was.words[i].text or word.removal != mark { return false }
  }

  stone.words_left() == was.words_left() - 1
}

fn passes_in_order(
  before: Game?,
  after: Game?,
  has_moved: Bool,
  user_id: Str,
  now: Moment,
) -> Bool {
  (some(was), some(game)) = (before, after) else return true
  (:weathering(last), :weathering(next)) = (was.stage, game.stage) else return true
  if next == last { return true }

  seat = was.players.find(last.player_id) else return false
  next_in_line = was.players.get(seat + 1) else was.players[0]
  may_skip =
    now >= last.began_at + was.pace.limit and was.includes(user_id) and user_id != last.player_id
  next.player_id == next_in_line
    and next.number > last.number
    and next.began_at == now
    and (has_moved or may_skip)
}
