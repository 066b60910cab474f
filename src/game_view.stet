// A game as one of its people sees it.
import server/backend { User }
import ./access
import ./account
import ./game { Game }
import ./state { State }

pub data Person { key id: Text, name: Text, is_you: Bool, is_host: Bool }

// What's on the screen. Each case has only what its viewer may know.
pub type Scene = | gathering(passage: Text?)

pub data GameView { code: Text, place: Text, you: Person, players: List<Person>, scene: Scene }

export query show(user: User, db: State, code: Text) -> GameView {
  game = access.game(db, user.id, code)
  GameView {
    code,
    place: game.place,
    you: person(db, user.id, game, user.id),
    players: game.players.map(id => person(db, user.id, game, id)),
    scene: scene(access.sight(db, user.id, code)),
  }
}

fn person(db: State, viewer_id: Str, game: Game, id: Str) -> Person {
  Person { id, name: account.name_of(db, id), is_you: id == viewer_id, is_host: id == game.host_id }
}

fn scene(sight: access.Sight) -> Scene {
  match sight {
    :nothing => :gathering(none)
    :whole(stone) => :gathering(stone.survivors().join(" "))
  }
}
