// A game as one of its people sees it.
import server/backend { User }
import ./access
import ./account
import ./game { Game, Leg, Turn }
import ./state { State }
import ../share/mood { Mood }
import ./inscription { Inscription, Progress }
import ../share/passage
import ../share/pace { Pace }

// `mood` is none while it's a secret from the viewer.
pub data Person { key id: Text, name: Text, is_you: Bool, is_host: Bool, mood: Mood? }

// A word that's gone has the step at which it went, from 1, and the id of the player who took it.
pub data ShownWord { text: Text, gone_at: Int?, taken_by: Text? }

pub data ShownTurn { number: Int, player_id: Text, words_gone: Int, words_to_go: Int }

// What's on the screen. Each case has only what its viewer may know.
pub type Scene =
  | gathering(passage: Text?)
  | weathering(turn: ShownTurn, words: List<ShownWord>)
  | approaching(turn: ShownTurn)
  | being_read(words: List<ShownWord>)
  | reading(remnant: List<Text>)
  | finished(words: List<ShownWord>, picked: Mood?)

pub data GameView {
  code: Text,
  place: Text,
  pace: Pace,
  you: Person,
  players: List<Person>,
  traveler: Person?,
  scene: Scene,
  pick_deadline: Moment?,
  leg: Leg?,
}

pub type Destination = game(GameView) | called_off_leg(expedition: Text)

// What's at a game's address. It's one query, so that an open page goes straight from one to the
// other.
export query at_address(user: User, db: State, code: Text) -> Destination {
  // A called-off leg leads its party to their expedition. Anyone else is answered as by `show`.
  spec led_to = if not db.games.has(code)
      and db.called_off_legs.row(code) is some(expedition)
      and db.expeditions.row(expedition) is some(row)
      and row.rota.has(user.id) {
    some(expedition)
  } else {
    none
  }

  claim if led_to is some(expedition) {
    succeeds and result == :called_off_leg(expedition)
  } else {
    if succeeds { result == :game(show(user, db, code)) }
  }

  expedition =
    access.expedition_of_called_off(db, user.id, code) else return :game(show(user, db, code))
  :called_off_leg(expedition)
}

// The page no longer asks this. It asks `at_address`, which calls it. It's still served, for the
// tests and for a page that's been open since an earlier release.
export query show(user: User, db: State, code: Text) -> GameView {
  // It looks only at this game, and only as the user.
  claim before access.sight(_, viewer_id, read_code) { viewer_id == user.id and read_code == code }
  claim before access.mood_of(_, viewer_id, read_code, _) {
    viewer_id == user.id and read_code == code
  }

  // While friends gather, the host is sent the saved words, however they'd be counted today.
  claim if db.games.row(code) is some(row)
      and row.stage is :gathering
      and row.host_id == user.id
      and db.stone(code) is some(stone) {
    succeeds
      and result.scene is :gathering(some(text))
      and text == stone.words.map(word => word.text).join(" ")
  }

  // The traveler reads the six survivors, in the order that they were carved.
  claim if db.games.row(code) is some(row)
      and row.stage is :reading
      and row.traveler_id == user.id {
    succeeds
      and result.scene is :reading(remnant)
      and db.stone(code) is some(stone)
      and remnant.size == 6
      and remnant
        == stone.words.filter(word => word.removal is none).map(word => passage.bare(word.text))
  }

  // Players see the stone as it's saved, and so does the traveler once the game is finished. A
  // word's position here is the one that `playing.weather` takes, and its marks are the replay.
  claim if db.games.row(code) is some(row)
      and row.stage is not :gathering
      and (row.players.has(user.id)
        or (row.traveler_id == user.id and row.stage is :finished(_, _))) {
    succeeds
      and result.scene is :weathering(_, words) | :being_read(words) | :finished(words, _)
      and db.stone(code) is some(stone)
      and is_true_to(words, stone)
  }

  // Each mood is shown beside the person who holds it.
  claim if succeeds {
    result.you.mood == access.mood_of(db, user.id, code, user.id)
      and every player in result.players {
        player.mood == access.mood_of(db, user.id, code, player.id)
      }
  }

  game = access.game(db, user.id, code)
  GameView {
    code,
    place: game.place,
    pace: game.pace,
    you: person(db, user.id, code, game, user.id),
    players: game.players.map(id => person(db, user.id, code, game, id)),
    traveler: game.traveler_id.map(id => person(db, user.id, code, game, id)),
    scene: scene(game, access.sight(db, user.id, code)),
    pick_deadline: game.pick_deadline(),
    leg: game.leg,
  }
}

spec fn is_true_to(shown: [ShownWord], stone: Inscription) -> Bool {
  shown.size == stone.words.size and every i in 0..shown.size {
    shown[i].text == stone.words[i].text
      and shown[i].gone_at == stone.words[i].removal?.step
      and shown[i].taken_by == stone.words[i].removal?.player_id
  }
}

fn person(db: State, viewer_id: Str, code: Str, game: Game, id: Str) -> Person {
  Person {
    id,
    name: account.name_of(db, id),
    is_you: id == viewer_id,
    is_host: id == game.host_id,
    mood: access.mood_of(db, viewer_id, code, id),
  }
}

fn scene(game: Game, sight: access.Sight) -> Scene {
  match (game.stage, sight) {
    (:gathering, :whole(stone)) => :gathering(stone.as_text())
    (:gathering, _) => :gathering(none)
    (:weathering(turn), :whole(stone)) =>
      :weathering(shown_turn(turn, stone.progress()), shown_words(stone))
    (:weathering(turn), :from_afar(progress)) => :approaching(shown_turn(turn, progress))
    (:reading, :whole(stone)) => :being_read(shown_words(stone))
    (:reading, :remnant(words)) => :reading(words)
    (:finished(picked, _), :whole(stone)) => :finished(shown_words(stone), picked)
    else => panic("a game's stage agrees with its stone")
  }
}

fn shown_turn(turn: Turn, progress: Progress) -> ShownTurn {
  ShownTurn {
    number: turn.number,
    player_id: turn.player_id,
    words_gone: progress.gone,
    words_to_go: progress.to_go,
  }
}

fn shown_words(stone: Inscription) -> List<ShownWord> {
  stone.words.map(word => ShownWord {
    text: word.text,
    gone_at: word.removal?.step,
    taken_by: word.removal?.player_id,
  })
}
