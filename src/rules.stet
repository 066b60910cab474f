// How a game's rows may change. `State.rules` asks these about every change, whichever mutation
// made it. A row is none before it's added, and after it's removed.
import server/private_rows { Private }
import ./game { Game }
import ./inscription { Inscription }

// Rules see everything, but all that they can say is yes or no.
pub fn unsealed<T: Copy + Owned>(stored: read Private<T>?) -> T? {
  row = try stored
  copy try row.read(private_rows.read_as(row.owner))
}

pub fn is_carved_by_host(game: Game?, stone: Inscription?, user_id: Str) -> Bool {
  game?.host_id == user_id and stone is some(carved) and carved.words.all(word => word.survives())
}
