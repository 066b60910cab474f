// How the weathering stops at six words, and how a game is then finished and kept.
import server/saved_state { Tx }
import ../game { Game }
import ../inscription { Inscription }
import ../state { State, unsealed }

pub fn check(before: State, after: State, edit tx: Tx) {
  stays_finished = after.games.all_old_rows(before.games, game => game.stage is not :finished(_, _))
  kept_finished = tx.keeps_rule("a finished game never changes", stays_finished)
  proved require kept_finished

  stays_once_worn_down =
    after.games.all_changes(before.games, (_, was, game) => is_deleted_only_before_six(was, game))
  kept_once_worn_down =
    tx.keeps_rule("once six words remain, a game is never deleted", stays_once_worn_down)
  proved require kept_once_worn_down

  ends_fairly = after.games.all_changes(before.games, (_, was, game) => {
    is_finished_fairly(was, game, tx.user_id, tx.now)
  })

  kept_fair_ending = tx.keeps_rule(
    "at six words the traveler picks, or a player ends the game when time is up",
    ends_fairly,
  )
  proved require kept_fair_ending

  stops_at_six = after.games.all_changes(
    before.games,
    (code, _, _) => still_fits_stone(before, after, code),
  )
    and after.stones.all_changes(
      before.stones,
      (code, _, _) => still_fits_stone(before, after, code),
    )
  kept_at_six = tx.keeps_rule("weathering stops at six words", stops_at_six)
  proved require kept_at_six

  keeps_travelers_time =
    after.games.all_changes(before.games, (_, was, game) => times_the_traveler(was, game, tx.now))
  kept_travelers_time =
    tx.keeps_rule("the traveler's time runs from the last move", keeps_travelers_time)
  proved require kept_travelers_time
}

fn is_deleted_only_before_six(before: Game?, after: Game?) -> Bool {
  after is not none or before?.stage is none | some(:gathering | :weathering(_))
}

fn is_finished_fairly(before: Game?, after: Game?, user_id: Str, now: Moment) -> Bool {
  some(:finished(picked, _)) = after?.stage else return true
  was = before else return false
  if was.stage is not :reading { return false }
  if picked is not none { return was.traveler_id == user_id }
  was.players.has(user_id) and has_had_time_to_pick(was, now)
}

// The times are written out again here, so that a slip in Pace's table can't pass for the rule.
pub fn has_had_time_to_pick(game: Game, now: Moment) -> Bool {
  start = game.worn_down_at else return true
  now >= start + if game.pace is :together { 10m } else { 72h }
}

// A game that doesn't exist yet counts as fitting its stone, so if no change spoils that, every
// game always does. A proof starts from any rows at all, which is why it's put this way.
fn still_fits_stone(before: State, after: State, code: Str) -> Bool {
  stage_fits_stone(after.games.get(code), unsealed(after.stones.get(code)))
    or not stage_fits_stone(before.games.get(code), unsealed(before.stones.get(code)))
}

fn stage_fits_stone(game: Game?, stone: Inscription?) -> Bool {
  stage = game?.stage else return true
  left = stone?.words_left() else return false
  if stage is :gathering | :weathering(_) { left > 6 } else { left == 6 }
}

fn times_the_traveler(before: Game?, after: Game?, now: Moment) -> Bool {
  game = after else return true
  is_last_move = before?.stage is some(:weathering(_)) and game.stage is :reading
  if is_last_move { game.worn_down_at == now } else { game.worn_down_at == before?.worn_down_at }
}
