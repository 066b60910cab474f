// What the server saves, and the rules that it follows. Rows are held in memory, and each change is
// synced to a log on disk before the reply is sent.
import server/members
import server/private_rows { Private }
import server/saved_state
import server/store
import ./encounters { Encounter }
import ./expedition { Expedition }
import ./game { Game, Leg }
import ./roles { Role }
import ./inscription { Inscription }
import ./rules/beginning_rules
import ./rules/ending_rules
import ./rules/expedition_rules
import ./rules/lobby_rules
import ./rules/shared_passage_rules
import ./rules/terms_rules
import ./rules/turn_rules
import ../share/mood { Mood }

// A form shows the message that follows each `where`.
pub type UserName = Text
  where not it.is_blank() and it.char_count() <= 100, "Enter a name of up to 100 characters."

pub data GameIndexes {
  person: store.Index<Text>,
  follows: store.Index<Text>,
  host_and_day: store.Index<(Text, Int)>,
}

pub GameIndexes is store.Indexes<Text, Game> {
  fn add_keys(edit self, _code: Text, game: Game) {
    for id in game.everyone() { @person.add(id) }
    if game.follows is some(earlier) and not game.has_begun() { @follows.add(earlier) }
    @host_and_day.add((game.host_id, day_of(game.carved_at)))
  }
}

fn day_of(moment: Moment) -> Int { moment.ms() / 86_400_000 }

pub type State {
  // By user id. Show these to others, and not email addresses.
  pub names: store.Table<Text, UserName> = store.Table(),
  pub games: store.Table<Text, Game, store.InMemory, GameIndexes> = store.Table(),  // by code

  // By the game's code, which is also each row's owner. access.sight says who sees how much.
  pub stones: store.Table<Text, Private<Inscription>> = store.Table(),

  // The players' moods, in the order of `Game.players`. These are keyed and owned as stones are.
  pub deals: store.Table<Text, Private<List<Mood>>> = store.Table(),

  // By the first leg's code, from when that begins.
  pub expeditions: store.Table<Text, Expedition> = store.Table(),

  // The expedition's code, by that of each later leg that was called off. The party may still have
  // that leg's page open.
  pub called_off_legs: store.Table<Text, Text> = store.Table(),

  // By a passage's origin and a user id, for each game that has begun with it since. These outlast
  // a game that's called off, since its players still know the words.
  pub encounters: store.Table<(Text, Text), Encounter> = store.Table(),
}

pub State is store.Tables

// How many games someone has that were carved on the same day as `now`, in UTC.
pub fn State.carved_today(self, host_id: Text, now: Moment) -> Int {
  @games.count_by(it => it.host_and_day, (host_id, day_of(now)))
}

// There's none for a single game, or while a first leg gathers.
pub fn State.expedition_of(self, game: Game) -> Expedition? {
  @expeditions.get(try game.leg?.expedition)
}

// The expedition of a leg that has begun and isn't finished.
pub fn State.expedition_during(self, code: Text, leg: Leg) -> Expedition {
  found = @expeditions.get(leg.expedition) else panic("a leg that has begun has an expedition")
  if found.phase != :in_play(code) { panic("an expedition knows which leg is in play") }
  found
}

// Rules see everything, but all that they can say is yes or no.
pub fn unsealed<T: Copy + Owned>(stored: read Private<T>?) -> T? {
  row = try stored
  copy try row.read(private_rows.read_as(row.owner))
}

// What's really saved, whoever is asking. Only a claim can call these.
pub spec fn State.stone(self, code: Text) -> Inscription? {
  if @stones.row(code)?.owner == code { unsealed(@stones.row(code)) } else { none }
}

pub spec fn State.deal(self, code: Text) -> List<Mood>? {
  if @deals.row(code)?.owner == code { unsealed(@deals.row(code)) } else { none }
}

// Whoever holds the picked mood, in a game that's finished.
pub spec fn State.winner(self, code: Text) -> Text? {
  if @games.row(code) is some(game)
      and game.stage is :finished(some(picked), _)
      and @deal(code)?.find(picked) is some(seat) {
    game.players.get(seat)
  } else {
    none
  }
}

pub const database = saved_state.Database<State>.new()

// Users sign in with an email address that they've shown is theirs. Their session is in a cookie.
pub const store_options: saved_state.Options = saved_state.Options {
  members: members.Options {
    token_transport: :cookie,
    names: :confirmed_emails,
    // So that an admin who leaves can be removed by another. Any admin can then demote or disable
    // the rest, so say that in your README.
    top_role: Role.admin.rank(),
  },
}

pub State is saved_state.Stored {
  keeps_members = true
  keeps_jobs = true
  staff_role = Role.staff.rank()  // The lowest rank for an export that takes `Staff`.

  // This runs after every change, whichever mutation, job or sign-up made it. If a rule is broken,
  // nothing is saved.
  fn rules(before: State, after: State, edit tx: saved_state.Tx) {
    // A new table won't compile until it's listed here, so that its rules aren't forgotten.
    State { names, games, stones, deals, expeditions: _, called_off_legs: _, encounters: _ } = after

    only_own_name = names.all_changes(before.names, (member_id, _, _) => member_id == tx.user_id)
    tx.guard_rule(
      "only staff can set someone else's name",
      only_own_name or tx.role >= Role.staff.rank(),
    )

    // Each of these files states one subject's rules, in a `check` that's followed by the
    // conditions that it uses. There, a row is none before it's added and after it's removed. If a
    // change breaks several rules, the log names the first.
    lobby_rules.check(before, after, edit tx)
    beginning_rules.check(before, after, edit tx)
    turn_rules.check(before, after, edit tx)
    ending_rules.check(before, after, edit tx)
    terms_rules.check(before, after, edit tx)
    shared_passage_rules.check(before, after, edit tx)
    expedition_rules.check(before, after, edit tx)

    // Nobody could read a row that had another owner.
    stones_belong =
      stones.all_changes(before.stones, (code, _, row) => row is none or row?.owner == code)
    deals_belong =
      deals.all_changes(before.deals, (code, _, row) => row is none or row?.owner == code)
    both_go_with_game = games.all_changes(before.games, (code, _, game) => {
      game is not none or not (stones.has(code) or deals.has(code))
    })

    kept_with_game = tx.keeps_rule(
      "a stone and a deal belong to their game, and go when it does",
      stones_belong and deals_belong and both_go_with_game,
    )

    // This function needs one such line of its own, or it wouldn't hand those in the files above on
    // to the routes to prove (stet doc SPEC.18.2).
    proved require kept_with_game
  }
}
