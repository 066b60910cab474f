// Someone's games and their record, for the first screen.
import server/backend { User }
import ../share/mood { Mood }
import ./access
import ./account
import ./game { Game }
import ./state { State }

// An expedition that's between legs is listed by its last leg's code, and its next leg's number.
pub data OpenGame {
  key code: Text,
  place: Text,
  leg_number: Int?,
  names: List<Text>,
  status: Text,
  needs_you: Bool,
}

// Those that are waiting for the user come first, and then the newest.
export query open_games(user: User, db: State) -> List<OpenGame> {
  var listed = access.games_of(db, user.id)
    .filter_map(((code, game)) => { (try open_game(db, user.id, code, game), game.carved_at) })

  listed.sort_by(((open, carved_at)) => (open.needs_you, carved_at))
  listed.reversed().map(((open, _)) => open)
}

fn open_game(db: State, user_id: Str, code: Str, game: Game) -> OpenGame? {
  if not game.is_finished() {
    return OpenGame {
      code,
      place: game.place,
      leg_number: game.leg?.number,
      names: game.everyone().map(id => account.name_of(db, id)),
      status: status(db, game, user_id),
      needs_you: game.is_waiting_for(user_id),
    }
  }

  next = try access.leg_after(db, user_id, game)
  needs_you = next.carver_id == user_id
  OpenGame {
    code,
    place: "After {game.place}",
    leg_number: next.number,
    names: next.party.map(id => account.name_of(db, id)),
    status: if needs_you {
      "Your turn to carve"
    } else {
      "{account.name_of(db, next.carver_id)}'s turn to carve"
    },
    needs_you,
  }
}

fn status(db: State, game: Game, user_id: Str) -> Text {
  match game.stage {
    :gathering => "Gathering friends"
    :weathering(turn) if turn.player_id == user_id => "Your turn"
    :weathering(turn) => "{account.name_of(db, turn.player_id)}'s turn"
    :reading if game.traveler_id == user_id => "Ready for you to read"
    :reading => "The traveler is reading"
    :finished(_, _) => "Finished"
  }
}

pub data Remnant {
  key code: Text,
  place: Text,
  leg_number: Int?,
  words: Text,    // All six, as one line.
  picked: Mood?,  // A game that ended unread has none.
  winner: Text?,
  finished_at: Moment,
}

// `readings` counts the games in which the user was the traveler, and `true_readings` those in
// which they picked a mood that someone held.
pub data Record { played: Int = 0, won: Int = 0, readings: Int = 0, true_readings: Int = 0 }

pub data History { record: Record, remnants: List<Remnant>, has_more: Bool }

// Gives the newest `count` remnants. The record covers every game that has a pick.
export query history(user: User, db: State, count: Size) -> History {
  // It looks only at finished games, and only as the user, so it can't spoil one that's being
  // played.
  claim before access.sight(_, viewer_id, read_code) {
    viewer_id == user.id and db.games.row(read_code)?.stage is some(:finished(_, _))
  }

  claim before access.mood_of(_, viewer_id, _, _) { viewer_id == user.id }

  var (record, remnants) = look_back(db, user.id, access.games_of(db, user.id))
  remnants.sort_by(remnant => remnant.finished_at)
  remnants.reverse()
  has_more = remnants.size > count
  if has_more { remnants.truncate(count) }
  History { record, remnants, has_more }
}

// Once an expedition is over, this gives the legs that the user was in, from the first.
export query legs(user: User, db: State, code: Text) -> List<Remnant> {
  // Like history, it looks only at finished games, and only as the user.
  claim before access.sight(_, viewer_id, read_code) {
    viewer_id == user.id and db.games.row(read_code)?.stage is some(:finished(_, _))
  }

  claim before access.mood_of(_, viewer_id, _, _) { viewer_id == user.id }

  look_back(db, user.id, access.legs_at_the_end(db, user.id, code)).1
}

fn look_back(db: State, user_id: Str, games: [(Text, Game)]) -> (Record, List<Remnant>) {
  var record = Record {}, remnants = List<Remnant>()
  for (code, game) in games {
    :finished(picked, finished_at) = game.stage else continue
    var winner_id: Text? = none
    if picked is some(mood) {
      winner_id = game.players.first_where(id => access.mood_of(db, user_id, code, id) == mood)
      record.add(user_id, game, winner_id)
    }

    words = access.whole_stone(db, user_id, code).remnant().join(" ")
    winner = winner_id.map(id => account.name_of(db, id))
    remnants.push(Remnant {
      code,
      place: game.place,
      leg_number: game.leg?.number,
      words,
      picked,
      winner,
      finished_at,
    })
  }

  (record, remnants)
}

fn Record.add(edit self, user_id: Str, game: Game, winner_id: Text?) {
  if game.traveler_id == user_id {
    @readings += 1
    if winner_id is not none { @true_readings += 1 }
  } else {
    @played += 1
    if winner_id == user_id { @won += 1 }
  }
}
