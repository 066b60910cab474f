// What a game needs as it begins, and what's settled from then on.
import server/saved_state { Tx }
import ../../share/mood { Mood }
import ../game { Game }
import ../state { State, unsealed }

pub fn check(before: State, after: State, edit tx: Tx) {
  has_same_sides = after.games.all_changes(before.games, (_, was, game) => keeps_sides(was, game))
  kept_sides = tx.keeps_rule("nobody changes sides once a game has begun", has_same_sides)
  proved require kept_sides

  deals_only_as_it_begins = after.deals.all_changes(before.deals, (code, _, moods) => {
    is_dealt_fairly(before.games.get(code), after.games.get(code), unsealed(moods))
  })

  begins_with_deal = after.games.all_changes(before.games, (code, was, game) => {
    not is_beginning(was, game) or is_dealt_fairly(was, game, unsealed(after.deals.get(code)))
  })

  kept_deal = tx.keeps_rule(
    "each player is dealt a different mood, once",
    deals_only_as_it_begins and begins_with_deal,
  )
  proved require kept_deal

  is_ready_to_begin =
    after.games.all_changes(before.games, (_, was, game) => begins_ready(was, game, tx.now))
  kept_ready = tx.keeps_rule(
    "a game begins with a traveler, two players or more, and a player's turn",
    is_ready_to_begin,
  )
  proved require kept_ready
}

pub fn is_beginning(before: Game?, after: Game?) -> Bool {
  before?.stage is none | some(:gathering) and after is some(game) and game.stage is not :gathering
}

fn keeps_sides(before: Game?, after: Game?) -> Bool {
  (some(was), some(game)) = (before, after) else return true
  was.stage is :gathering
    or (game.stage is not :gathering
      and game.players == was.players
      and game.traveler_id == was.traveler_id)
}

// Either this game has just begun, or `moods` has just been saved for it.
fn is_dealt_fairly(before: Game?, after: Game?, moods: List<Mood>?) -> Bool {
  game = after else return moods is none
  dealt = moods else return false
  is_beginning(before, after) and dealt.size == game.players.size and mood.are_all_different(dealt)
}

fn begins_ready(before: Game?, after: Game?, now: Moment) -> Bool {
  game = after else return true
  if not is_beginning(before, after) { return true }
  :weathering(first) = game.stage else return false
  game.traveler_id is not none
    and game.players.size >= 2
    and game.players.has(first.player_id)
    and first.began_at == now
}
