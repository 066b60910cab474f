// The list of someone's games, for the first screen.
import server/backend { User }
import ./access
import ./state { State }

pub data OpenGame { key code: Text, place: Text }

export query open_games(user: User, db: State) -> List<OpenGame> {
  access.games_of(db, user.id).map(((code, game)) => OpenGame { code, place: game.place })
}
