// What the server saves, and the rules that it follows. Rows are held in memory, and each change is
// synced to a log on disk before the reply is sent.
import server/members
import server/private_rows { Private }
import server/saved_state
import server/store
import ./encounters { Encounter }
import ./expedition { Expedition }
import ./game { Game, Leg }
import ./roles { Role }
import ./inscription { Inscription }
import ./rules { unsealed }
import ./rules/bookkeeping_rules
import ./rules/ending_rules
import ./rules/expedition_rules
import ./rules/shared_passage_rules
import ./rules/turn_rules
import ../share/mood { Mood }

// A form shows the message that follows each `where`.
pub type UserName = Text
  where not it.is_blank() and it.char_count() <= 100, "Enter a name of up to 100 characters."

pub data GameIndexes {
  person: store.Index<Text>,
  follows: store.Index<Text>,
  host_and_day: store.Index<(Text, Int)>,
}

pub GameIndexes is store.Indexes<Text, Game> {
  fn add_keys(edit self, _code: Text, game: Game) {
    for id in game.everyone() { @person.add(id) }
    if game.follows is some(earlier) and not game.has_begun() { @follows.add(earlier) }
    @host_and_day.add((game.host_id, day_of(game.carved_at)))
  }
}

fn day_of(moment: Moment) -> Int { moment.ms() / 86_400_000 }

pub type State {
  // By user id. Show these to others, and not email addresses.
  pub names: store.Table<Text, UserName> = store.Table(),
  pub games: store.Table<Text, Game, store.InMemory, GameIndexes> = store.Table(),  // by code

  // By the game's code, which is also each row's owner. access.sight says who sees how much.
  pub stones: store.Table<Text, Private<Inscription>> = store.Table(),

  // The players' moods, in the order of `Game.players`. These are keyed and owned as stones are.
  pub deals: store.Table<Text, Private<List<Mood>>> = store.Table(),

  // By the first leg's code, from when that begins.
  pub expeditions: store.Table<Text, Expedition> = store.Table(),

  // The expedition's code, by that of each later leg that was called off. The party may still have
  // that leg's page open.
  pub called_off_legs: store.Table<Text, Text> = store.Table(),

  // By a passage's origin and a user id, for each game that has begun with it since. These outlast
  // a game that's called off, since its players still know the words.
  pub encounters: store.Table<(Text, Text), Encounter> = store.Table(),
}

pub State is store.Tables

// How many games someone has that were carved on the same day as `now`, in UTC.
pub fn State.carved_today(self, host_id: Text, now: Moment) -> Int {
  @games.count_by(it => it.host_and_day, (host_id, day_of(now)))
}

// There's none for a single game, or while a first leg gathers.
pub fn State.expedition_of(self, game: Game) -> Expedition? {
  @expeditions.get(try game.leg?.expedition)
}

// The expedition of a leg that has begun and isn't finished.
pub fn State.expedition_during(self, code: Text, leg: Leg) -> Expedition {
  found = @expeditions.get(leg.expedition) else panic("a leg that has begun has an expedition")
  if found.phase != :in_play(code) { panic("an expedition knows which leg is in play") }
  found
}

// What's really saved, whoever is asking. Only a claim can call these.
pub spec fn State.stone(self, code: Text) -> Inscription? {
  if @stones.row(code)?.owner == code { unsealed(@stones.row(code)) } else { none }
}

pub spec fn State.deal(self, code: Text) -> List<Mood>? {
  if @deals.row(code)?.owner == code { unsealed(@deals.row(code)) } else { none }
}

// Whoever holds the picked mood, in a game that's finished.
pub spec fn State.winner(self, code: Text) -> Text? {
  if @games.row(code) is some(game)
      and game.stage is :finished(some(picked), _)
      and @deal(code)?.find(picked) is some(seat) {
    game.players.get(seat)
  } else {
    none
  }
}

pub const database = saved_state.Database<State>.new()

// Users sign in with an email address that they've shown is theirs. Their session is in a cookie.
pub const store_options: saved_state.Options = saved_state.Options {
  members: members.Options {
    token_transport: :cookie,
    names: :confirmed_emails,
    // So that an admin who leaves can be removed by another. Any admin can then demote or disable
    // the rest, so say that in your README.
    top_role: Role.admin.rank(),
  },
}

pub State is saved_state.Stored {
  keeps_members = true
  keeps_jobs = true
  staff_role = Role.staff.rank()  // The lowest rank for an export that takes `Staff`.

  // This runs after every change, whichever mutation, job or sign-up made it. If a rule is broken,
  // nothing is saved.
  fn rules(before: State, after: State, edit tx: saved_state.Tx) {
    // A new table won't compile until it's listed here, so that its rules aren't forgotten.
    State { names, games, stones, deals, expeditions: _, called_off_legs: _, encounters: _ } = after

    only_own_name = names.all_changes(before.names, (member_id, _, _) => member_id == tx.user_id)
    tx.guard_rule(
      "only staff can set someone else's name",
      only_own_name or tx.role >= Role.staff.rank(),
    )

    is_hosted =
      games.all_changes(before.games, (_, was, game) => rules.is_run_by_host(was, game, tx.user_id))
    kept_is_hosted = tx.keeps_rule("only the host runs a game", is_hosted)
    proved require kept_is_hosted

    same_sides = games.all_changes(before.games, (_, was, game) => rules.keeps_sides(was, game))
    kept_same_sides = tx.keeps_rule("nobody changes sides once a game has begun", same_sides)
    proved require kept_same_sides

    is_carved = stones.all_changes(before.stones, (code, _, stone) => {
      rules.is_carved_by_host(before.games.get(code), games.get(code), unsealed(stone), tx.user_id)
    })

    kept_is_carved = tx.keeps_rule("only the host carves the passage", is_carved)
    proved require kept_is_carved

    is_dealt = deals.all_changes(before.deals, (code, _, moods) => {
      rules.is_dealt_fairly(before.games.get(code), games.get(code), unsealed(moods))
    })

    begins_with_deal = games.all_changes(before.games, (code, was, game) => {
      not rules.is_beginning(was, game)
        or rules.is_dealt_fairly(was, game, unsealed(deals.get(code)))
    })

    kept_is_dealt =
      tx.keeps_rule("each player is dealt a different mood, once", is_dealt and begins_with_deal)
    proved require kept_is_dealt

    is_ready =
      games.all_changes(before.games, (_, was, game) => rules.begins_ready(was, game, tx.now))
    kept_is_ready = tx.keeps_rule(
      "a game begins with a traveler, two players or more, and a player's turn",
      is_ready,
    )
    proved require kept_is_ready

    is_joined = games.all_changes(
      before.games,
      (_, was, game) => rules.is_joined_freely(was, game, tx.user_id),
    )
    kept_is_joined =
      tx.keeps_rule("people join by themselves, unless they were sent away", is_joined)
    proved require kept_is_joined

    is_left = games.all_changes(
      before.games,
      (_, was, game) => rules.is_sent_away_by_host(was, game, tx.user_id),
    )
    kept_is_left = tx.keeps_rule("only the host sends someone away", is_left)
    proved require kept_is_left

    has_room = games.all_changes(
      before.games,
      (_, was, game) => rules.has_room_for_all(game) or not rules.has_room_for_all(was),
    )
    kept_has_room = tx.keeps_rule("a game has up to nine people, with one place each", has_room)
    proved require kept_has_room

    is_sequel = games.all_changes(before.games, (_, was, game) => {
      earlier = game?.follows else return true
      if was?.follows == earlier { return true }
      last = before.games.get(earlier) else return false
      rules.may_follow(last, before.expedition_of(last), tx.user_id)
    })

    kept_is_sequel =
      tx.keeps_rule("only someone in a finished game invites its people to the next", is_sequel)
    proved require kept_is_sequel

    // Anyone may make an account, and games are kept for good.
    is_few = games.all_changes(before.games, (_, was, game) => {
      was is not none
        or game is none
        or (game?.carved_at == tx.now and after.carved_today(tx.user_id, tx.now) <= 100)
    })

    kept_is_few = tx.keeps_rule("someone adds up to a hundred games in a day", is_few)
    proved require kept_is_few

    turn_rules.check(before, after, edit tx)
    ending_rules.check(before, after, edit tx)
    bookkeeping_rules.check(before, after, edit tx)
    shared_passage_rules.check(before, after, edit tx)
    expedition_rules.check(before, after, edit tx)
  }
}
