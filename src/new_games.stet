// What every new game has to pass, whether it's carved, carved again or an expedition's next leg.
import calls
import ./state { State }

// A host plays in every game that they carve, so nobody who's playing comes near this.
const most_games_a_day = 100

// `code` was drawn at random, so there's a tiny chance that it's taken.
pub fn check_can_add(db: State, host_id: Text, code: Text, now: Moment) {
  if db.carved_today(host_id, now) >= most_games_a_day {
    fail calls.invalid("You've carved {most_games_a_day} passages today. Rest your chisel.")
  }

  if db.games.has(code) { fail calls.invalid("The chisel slipped. Please try again.") }
}
