// Who may see and do what. Queries and mutations get their rows from these functions, and don't
// test the user themselves.
import ./game { Game }
import ./state { State }

// The games that someone is in, with their codes.
pub fn games_of(db: State, user_id: Str) -> List<(Text, Game)> {
  db.games.all_with_key(it => it.person, user_id).to_list()
}
