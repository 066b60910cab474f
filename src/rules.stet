// How a game's rows may change. `State.rules` asks these about every change, whichever mutation
// made it. A row is none before it's added, and after it's removed.
import server/private_rows { Private }
import ../share/mood { Mood }
import ./expedition { Expedition }
import ./game { Game }
import ./inscription { Inscription, Removal }

// Rules see everything, but all that they can say is yes or no.
pub fn unsealed<T: Copy + Owned>(stored: read Private<T>?) -> T? {
  row = try stored
  copy try row.read(private_rows.read_as(row.owner))
}

pub fn is_run_by_host(before: Game?, after: Game?, user_id: Str) -> Bool {
  was = before
    else return after is none
      or (after is some(game)
        and game.host_id == user_id
        and game.has_begun() == game.is_later_leg())
  game = after else return was.host_id == user_id
  if game.host_id != was.host_id { return false }

  has_traveler_left = was.traveler_id == user_id and game.traveler_id is none
  was.host_id == user_id
    or ((game.stage is :gathering) == (was.stage is :gathering)
      and game.pace == was.pace
      and (game.traveler_id == was.traveler_id or has_traveler_left))
}

// A later leg's people joined its expedition, which `expedition_rules` sees to.
pub fn is_joined_freely(before: Game?, after: Game?, user_id: Str) -> Bool {
  game = after else return true
  was = before else return game.is_later_leg() or game.everyone().all(id => id == user_id)
  game.everyone().all(id => was.includes(id) or (id == user_id and not was.sent_away.has(id)))
}

pub fn is_sent_away_by_host(before: Game?, after: Game?, user_id: Str) -> Bool {
  (some(was), some(game)) = (before, after) else return true
  if was.host_id == user_id { return true }
  game.sent_away == was.sent_away and was.everyone().all(id => game.includes(id) or id == user_id)
}

// Someone with two places would be dealt two moods.
pub fn has_room_for_all(row: Game?) -> Bool {
  game = row else return true
  game.headcount() <= 9 and game.everyone().all(id => game.places_of(id) == 1)
}

// A game that follows another puts its invitation on that one's last screen.
pub fn may_follow(earlier: Game, its_expedition: Expedition?, user_id: Str) -> Bool {
  earlier.stage is :finished(_, _)
    and earlier.includes(user_id)
    and its_expedition?.is_over() != false
}

pub fn keeps_sides(before: Game?, after: Game?) -> Bool {
  (some(was), some(game)) = (before, after) else return true
  was.stage is :gathering
    or (game.stage is not :gathering
      and game.players == was.players
      and game.traveler_id == was.traveler_id)
}

// This covers a stone that changes before its game has begun.
pub fn is_carved_by_host(before: Game?, after: Game?, stone: Inscription?, user_id: Str) -> Bool {
  game = after else return stone is none
  if before is some(was) and was.stage is not :gathering { return true }
  game.host_id == user_id
    and stone is some(carved)
    and carved.words.all(word => word.removal is none)
}

pub fn is_beginning(before: Game?, after: Game?) -> Bool {
  before?.stage is none | some(:gathering) and after is some(game) and game.stage is not :gathering
}

pub fn begins_ready(before: Game?, after: Game?, now: Moment) -> Bool {
  game = after else return true
  if not is_beginning(before, after) { return true }
  :weathering(first) = game.stage else return false
  game.traveler_id is not none
    and game.players.size >= 2
    and game.players.has(first.player_id)
    and first.began_at == now
}

// Either this game has just begun, or `moods` has just been saved for it.
pub fn is_dealt_fairly(before: Game?, after: Game?, moods: List<Mood>?) -> Bool {
  game = after else return moods is none
  dealt = moods else return false
  is_beginning(before, after) and dealt.size == game.players.size and mood.are_all_different(dealt)
}
