// Who may open a game, arrange it and join it.
import server/saved_state { Tx }
import ../game { Game }
import ../inscription { Inscription }
import ../state { State, unsealed }

pub fn check(before: State, after: State, edit tx: Tx) {
  only_host_runs =
    after.games.all_changes(before.games, (_, was, game) => is_run_by_host(was, game, tx.user_id))
  kept_running = tx.keeps_rule("only the host runs a game", only_host_runs)
  proved require kept_running

  only_host_carves = after.stones.all_changes(before.stones, (code, _, stone) => {
    is_carved_by_host(before.games.get(code), after.games.get(code), unsealed(stone), tx.user_id)
  })

  kept_carving = tx.keeps_rule("only the host carves the passage", only_host_carves)
  proved require kept_carving

  all_join_freely =
    after.games.all_changes(before.games, (_, was, game) => is_joined_freely(was, game, tx.user_id))
  kept_joining =
    tx.keeps_rule("people join by themselves, unless they were sent away", all_join_freely)
  proved require kept_joining

  only_host_sends_away = after.games.all_changes(before.games, (_, was, game) => {
    is_sent_away_by_host(was, game, tx.user_id)
  })

  kept_sending_away = tx.keeps_rule("only the host sends someone away", only_host_sends_away)
  proved require kept_sending_away

  keeps_room_for_all = after.games.all_changes(before.games, (_, was, game) => {
    has_room_for_all(game) or not has_room_for_all(was)
  })

  kept_room = tx.keeps_rule("a game has up to nine people, with one place each", keeps_room_for_all)
  proved require kept_room

  invites_fairly = after.games.all_changes(before.games, (_, was, game) => {
    follows_own_finished_game(before, was, game, tx.user_id)
  })

  kept_inviting =
    tx.keeps_rule("only someone in a finished game invites its people to the next", invites_fairly)
  proved require kept_inviting

  keeps_daily_limit = after.games.all_changes(before.games, (_, was, game) => {
    is_within_daily_hundred(after, was, game, tx.user_id, tx.now)
  })

  kept_daily_limit = tx.keeps_rule("someone adds up to a hundred games in a day", keeps_daily_limit)
  proved require kept_daily_limit
}

fn is_run_by_host(before: Game?, after: Game?, user_id: Str) -> Bool {
  was = before
    else return after is none
      or (after is some(game)
        and game.host_id == user_id
        and game.has_begun() == game.is_later_leg())
  game = after else return was.host_id == user_id
  if game.host_id != was.host_id { return false }

  has_traveler_left = was.traveler_id == user_id and game.traveler_id is none
  was.host_id == user_id
    or ((game.stage is :gathering) == (was.stage is :gathering)
      and game.pace == was.pace
      and (game.traveler_id == was.traveler_id or has_traveler_left))
}

// This covers a stone that changes before its game has begun.
fn is_carved_by_host(before: Game?, after: Game?, stone: Inscription?, user_id: Str) -> Bool {
  game = after else return stone is none
  if before is some(was) and was.stage is not :gathering { return true }
  game.host_id == user_id
    and stone is some(carved)
    and carved.words.all(word => word.removal is none)
}

// A later leg's people joined its expedition, which `expedition_rules` sees to.
fn is_joined_freely(before: Game?, after: Game?, user_id: Str) -> Bool {
  game = after else return true
  was = before else return game.is_later_leg() or game.everyone().all(id => id == user_id)
  game.everyone().all(id => was.includes(id) or (id == user_id and not was.sent_away.has(id)))
}

fn is_sent_away_by_host(before: Game?, after: Game?, user_id: Str) -> Bool {
  (some(was), some(game)) = (before, after) else return true
  if was.host_id == user_id { return true }
  game.sent_away == was.sent_away and was.everyone().all(id => game.includes(id) or id == user_id)
}

// Someone with two places would be dealt two moods.
pub fn has_room_for_all(row: Game?) -> Bool {
  game = row else return true
  game.headcount() <= 9 and game.everyone().all(id => game.places_of(id) == 1)
}

// A game that follows another puts its invitation on that one's last screen.
fn follows_own_finished_game(db: State, before: Game?, after: Game?, user_id: Str) -> Bool {
  code = after?.follows else return true
  if before?.follows == code { return true }
  earlier = db.games.get(code) else return false
  earlier.stage is :finished(_, _)
    and earlier.includes(user_id)
    and db.expedition_of(earlier)?.is_over() != false
}

// Anyone may make an account, and games are kept for good. Here `db` is as the change leaves it.
fn is_within_daily_hundred(
  db: State,
  before: Game?,
  after: Game?,
  user_id: Str,
  now: Moment,
) -> Bool {
  (none, some(added)) = (before, after) else return true
  added.carved_at == now and db.carved_today(user_id, now) <= 100
}
